// Screens a seedling before its search.

import ../seedlings { Fit, Measurement }
import ./rows { LaneSet, Row, width, zeros }

// Error bars need at least four measurements, on at least three different days.
spec fn is_enough(measurements: [Measurement]) -> Bool {
  measurements.size >= 4 and any first in measurements {
    any second in measurements {
      any third in measurements {
        first.day != second.day and first.day != third.day and second.day != third.day
      }
    }
  }
}

// What one quick pass shows. A seedling that isn't `doubtful` has no `refusal`.
pub type Glance = in_order | out_of_order | doubtful

pub simd fn glance(measurements: [Measurement]) -> Glance {
  claim result is :doubtful or is_enough(measurements)
  claim result is :doubtful or any m in measurements { m.height > 0.0 }

  if measurements.size < 5 { return :doubtful }

  // Three measurements are usually enough to show three days, and a height above zero.
  first = measurements[0]
  middle = measurements[measurements.size / 2]
  last = measurements[measurements.size - 1]
  has_three_days = first.day != middle.day and middle.day != last.day and first.day != last.day
  has_emerged = last.height > 0.0 or middle.height > 0.0 or first.height > 0.0
  if not (has_three_days and has_emerged) { return :doubtful }

  // These are of the changes from each measurement to the next. Any NaN or infinity spoils a total.
  var least = zeros, totals = zeros
  for next in 0..measurements.size - 1 by 4 {
    at = min(next, measurements.size - 5)  // The last four may overlap those before.
    (before, after) = (rows.four_at(measurements, at), rows.four_at(measurements, at + 1))
    for k in 0..width {
      change = after[k] - before[k]
      least[k] = if change < least[k] { change } else { least[k] }
      totals[k] += change
    }
  }

  if rows.lanes_where(k => not totals[k].is_finite()) != 0 { return :doubtful }

  day_lanes: LaneSet = 0b0101_0101
  if (rows.lanes_where(k => least[k] < 0.0) & day_lanes) == 0 { :in_order } else { :out_of_order }
}

// The mark for a seedling that isn't worth a search, or none if it is.
pub fn refusal(measurements: [Measurement]) -> Fit? {
  spec are_numbers = every m in measurements { m.day.is_finite() and m.height.is_finite() }
  spec are_enough = is_enough(measurements)

  claim (result is some(:not_finite(_))) == not are_numbers
  claim (result is some(:too_little_data)) == (are_numbers and not are_enough)
  claim (result is none)
    == (are_numbers and are_enough and any m in measurements { m.height > 0.0 })

  if count_not_finite(measurements) > 0 {
    return :not_finite(measurements.find_where(m => not is_finite(m)) else panic("one was counted"))
  }

  if measurements.size < 4 { return :too_little_data }
  one = measurements[0].day
  another = measurements.first_where(m => m.day != one) else return :too_little_data
  if measurements.all(m => m.day == one or m.day == another.day) { return :too_little_data }

  if measurements.any(m => m.height > 0.0) { none } else { :never_emerged }
}

inline fn is_finite(m: Measurement) -> Bool { m.day.is_finite() & m.height.is_finite() }

// This and `is_in_order` count, where they could stop early, so that their loops are vectorized.
simd fn count_not_finite(measurements: [Measurement]) -> Int {
  var count = 0
  for m in measurements { count += Int(not is_finite(m)) }
  count
}

// The days have to be numbers.
pub simd fn is_in_order(measurements: [Measurement]) -> Bool {
  var drops = 0
  for i in 1..measurements.size { drops += Int(measurements[i].day < measurements[i - 1].day) }
  drops == 0
}
