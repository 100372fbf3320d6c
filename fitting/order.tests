import random

fn in_order(measurements: [Measurement]) -> List<Measurement> {
  var sorted: List<Measurement> = [Measurement { day: 9.0, height: 9.0 }]
  sort(measurements, edit sorted)
  sorted
}

test "sorting puts the days in order, and leaves ties as they were" {
  given = [(2.0, 1.0), (0.0, 2.0), (-0.0, 3.0), (2.0, 0.5), (1.0, 4.0)].map(
    ((day, height)) => Measurement { day, height }
  )

  expect in_order(given).map(m => m.height) == [2.0, 3.0, 4.0, 1.0, 0.5]
}

test "it agrees with the library's stable sort, at each size where its method changes" {
  size = each(0, 1, 7, 8, 9, 15, 16, 40, most_to_count, most_to_count + 1)
  different_days = each(1, 3, 1000)

  var rng = random.new(size)
  given = List.filled_by(size, i => {
    sign = if rng.chance(0.5) { -1.0 } else { 1.0 }
    Measurement { day: sign * F64(rng.below(different_days)), height: F64(i) }
  })

  expect in_order(given) == given.sorted_by(m => m.day)
}
