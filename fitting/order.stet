// Sorts a seedling's measurements by day.

import ../seedlings { Measurement }
import ./model { are_numbers, by_day, is_earlier, longest_list }
import ./rows { width, zeros }

part proofs/order

// Counting compares every pair of days, so beyond about this many it can be slower than merging.
const most_to_count = 128

// Replaces `sorted` with the measurements in order. Those of the same day keep their order, as they
// do in a list that needs no sorting. The days have to be numbers.
pub fn sort(measurements: [Measurement], edit sorted: List<Measurement>) {
  proved require are_numbers(measurements)
  claim identical(sorted, by_day(measurements))

  sorted.clear()
  sorted.extend(measurements)
  if width <= measurements.size <= most_to_count {
    sort_by_counting(measurements, edit sorted)
  } else {
    sorted.sort_with((a, b) => a.day < b.day)
  }

  proof only_one_order(sorted, measurements)
}

pub proof fn needs_no_sorting(measurements: [Measurement]) {
  require measurements.size <= longest_list,
    are_numbers(measurements),
    model.is_in_order(measurements)
  claim identical(by_day(measurements), measurements)

  prove every i in 0..measurements.size {
    every j in 0..i { measurements[j].day <= measurements[i].day }
  }

  keeps_ties_by_indexes(measurements, measurements, range_list(0, measurements.size), is_earlier)
  only_one_order(measurements, measurements)
}

// A measurement's place is the number of earlier days. Counting them takes no branches, and a
// vector counts for eight measurements at once.
simd fn sort_by_counting(measurements: [Measurement], edit sorted: [Measurement]) {
  require width <= measurements.size <= most_to_count, sorted.size == measurements.size
  proved require are_numbers(measurements)
  claim sorted.sorted(is_earlier) and keeps_ties(sorted, measurements, is_earlier)
  claim never panics

  var places = [u8(0); most_to_count]
  for next in 0..measurements.size by width {
    invariant every i in 0..min(next, measurements.size) {
      places[i] == count_before(measurements, measurements[i].day)
    }

    first = min(next, measurements.size - width)  // The last eight may overlap those before.
    var days = zeros, earlier = [0; width]
    for k in 0..width { days[k] = measurements[first + k].day }
    for i, m in measurements {
      invariant every k in 0..width { earlier[k] == count_before(measurements[..i], days[k]) }

      for k in 0..width {
        earlier[k] = if m.day < days[k] { earlier[k] + 1 } else { earlier[k] }
      }
    }

    for k in 0..width { places[first + k] = u8(earlier[k]) }
  }

  prove every i, m in measurements { places[i] == count_before(measurements, m.day) }

  // Measurements of the same day have the same count, and take its places in turn.
  var taken = [u8(0); most_to_count]
  for i, m in measurements {
    invariant every j, other in measurements {
      places[j] < most_to_count and taken[places[j]] == count_on(measurements[..i], other.day)
    }

    invariant every j in 0..i { identical(sorted[place(measurements, j)], measurements[j]) }

    prove every j, other in measurements { (places[j] == places[i]) == (other.day == m.day) } by {
      places_rise(measurements, i, j)
      places_rise(measurements, j, i)
    }

    prove every j in 0..i { place(measurements, j) != place(measurements, i) } by {
      places_rise(measurements, i, j)
      places_rise(measurements, j, i)
    }

    prove places[i] + taken[places[i]] == place(measurements, i)

    sorted[places[i] + taken[places[i]]] = m
    taken[places[i]] += 1
  }

  proof places_sort(measurements, sorted)
}
