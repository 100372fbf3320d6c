// Sorts a seedling's measurements by day.

import ../seedlings { Measurement }
import ./rows { width, zeros }

// Counting compares every pair of days, so beyond about this many it can be slower than merging.
const most_to_count = 128

// Replaces `sorted` with the measurements in order. Those of the same day keep their order, as they
// do in a list that needs no sorting. The days have to be numbers.
pub fn sort(measurements: [Measurement], edit sorted: List<Measurement>) {
  sorted.clear()
  sorted.extend(measurements)
  if width <= measurements.size <= most_to_count {
    sort_by_counting(measurements, edit sorted)
  } else {
    sorted.sort_with((a, b) => a.day < b.day)
  }
}

// A measurement's place is the number of earlier days. Counting them takes no branches, and a
// vector counts for eight measurements at once.
simd fn sort_by_counting(measurements: [Measurement], edit sorted: [Measurement]) {
  require width <= measurements.size <= most_to_count, sorted.size == measurements.size

  var places = [u8(0); most_to_count]
  for next in 0..measurements.size by width {
    first = min(next, measurements.size - width)  // The last eight may overlap those before.
    var days = zeros, earlier = [0; width]
    for k in 0..width { days[k] = measurements[first + k].day }
    for m in measurements {
      for k in 0..width {
        earlier[k] = if m.day < days[k] { earlier[k] + 1 } else { earlier[k] }
      }
    }

    for k in 0..width { places[first + k] = u8(earlier[k]) }
  }

  // Measurements of the same day have the same count, and take its places in turn.
  var taken = [u8(0); most_to_count]
  for i, m in measurements {
    sorted[places[i] + taken[places[i]]] = m
    taken[places[i]] += 1
  }
}
