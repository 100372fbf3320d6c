// Screens a seedling before its search.

import ../seedlings { Fit, Measurement }
import ./model { are_numbers, is_enough, is_number }
import ./rows { LaneSet, Row, width, zeros }

// What one quick pass shows. A seedling that isn't `doubtful` has no `refusal`.
pub type Glance = in_order | out_of_order | doubtful

pub simd fn glance(measurements: [Measurement]) -> Glance {
  claim result is :doubtful or is_enough(measurements)
  claim result is :doubtful or any m in measurements { m.height > 0.0 }
  claim result is :doubtful or are_numbers(measurements)
  claim result is :doubtful or model.refusal(measurements) is none
  claim if result is :in_order { model.is_in_order(measurements) }

  if measurements.size < 5 { return :doubtful }

  // Three measurements are usually enough to show three days, and a height above zero.
  first = measurements[0]
  middle = measurements[measurements.size / 2]
  last = measurements[measurements.size - 1]
  has_three_days = first.day != middle.day and middle.day != last.day and first.day != last.day
  has_emerged = last.height > 0.0 or middle.height > 0.0 or first.height > 0.0
  if not (has_three_days and has_emerged) { return :doubtful }

  // These are of the changes from each measurement to the next. Any NaN or infinity spoils a total.
  var least = zeros, totals = zeros
  for next in 0..measurements.size - 1 by 4 {
    invariant is_summary(measurements, min(next, measurements.size - 1), least, totals)

    at = min(next, measurements.size - 5)  // The last four may overlap those before.
    add_changes(measurements, at, edit least, edit totals)
  }

  if rows.lanes_where(k => not totals[k].is_finite()) != 0 { return :doubtful }

  day_lanes: LaneSet = 0b0101_0101
  if (rows.lanes_where(k => least[k] < 0.0) & day_lanes) == 0 { :in_order } else { :out_of_order }
}

// Whether the rows would show any bad number or drop in the days, among the first `count` changes.
spec fn is_summary(measurements: [Measurement], count: Int, least: Row, totals: Row) -> Bool {
  count < measurements.size
    and (every k in 0..width { least[k] <= 0.0 })
    and every i in 0..count { shows(measurements[i], measurements[i + 1], least, totals) }
}

spec fn shows(before: Measurement, after: Measurement, least: Row, totals: Row) -> Bool {
  is_spoiled = any k in 0..width { not totals[k].is_finite() }
  has_drop = least[0] < 0.0 or least[2] < 0.0 or least[4] < 0.0 or least[6] < 0.0
  (is_spoiled or (is_number(before) and is_number(after)))
    and (has_drop or not (after.day < before.day))
}

// Takes in the four changes that follow a measurement.
inline fn add_changes(measurements: [Measurement], at: Size, edit least: Row, edit totals: Row) {
  require at + 5 <= measurements.size
  proved require is_summary(measurements, at, least, totals)
  claim is_summary(measurements, at + 4, least, totals)

  (before, after) = (rows.four_at(measurements, at), rows.four_at(measurements, at + 1))
  for k in 0..width {
    invariant every j in 0..k {
      least[j] <= (old least)[j] and (least[j] < 0.0 or not (after[j] < before[j]))
    }

    invariant every j in 0..k {
      if totals[j].is_finite() {
        (old totals)[j].is_finite() and after[j].is_finite() and before[j].is_finite()
      }
    }

    change = after[k] - before[k]

    // No drop is lost to rounding, however small it is.
    prove (change < 0.0) == (after[k] < before[k])
    least[k] = if change < least[k] { change } else { least[k] }
    totals[k] += change
  }

  prove every i in 0..at { shows(measurements[i], measurements[i + 1], least, totals) }
}

// The mark for a seedling that isn't worth a search, or none if it is.
pub fn refusal(measurements: [Measurement]) -> Fit? {
  spec are_finite = are_numbers(measurements)
  spec are_enough = is_enough(measurements)

  claim (result is some(:not_finite(_))) == not are_finite
  claim (result is some(:too_little_data)) == (are_finite and not are_enough)
  claim (result is none) == (are_finite and are_enough and any m in measurements { m.height > 0.0 })

  // It's the first bad measurement that's named.
  claim if result is some(:not_finite(index)) {
    0 <= index < measurements.size
      and not is_number(measurements[index])
      and are_numbers(measurements[..index])
  }

  claim identical(result, model.refusal(measurements))

  if count_not_finite(measurements) > 0
      and measurements.find_where(m => not is_finite(m)) is some(index) {
    return :not_finite(index)
  }

  if measurements.size < 4 { return :too_little_data }
  one = measurements[0].day
  another = measurements.first_where(m => m.day != one) else return :too_little_data
  if measurements.all(m => m.day == one or m.day == another.day) { return :too_little_data }

  if measurements.any(m => m.height > 0.0) { none } else { :never_emerged }
}

pub inline fn is_finite(m: Measurement) -> Bool { m.day.is_finite() & m.height.is_finite() }

// This and `is_in_order` count, where they could stop early, so that their loops are vectorized.
simd fn count_not_finite(measurements: [Measurement]) -> Int {
  var count = 0
  for m in measurements { count += Int(not is_finite(m)) }
  count
}

// The days have to be numbers.
pub simd fn is_in_order(measurements: [Measurement]) -> Bool {
  claim result == model.is_in_order(measurements)

  var drops = 0
  for i in 1..measurements.size { drops += Int(measurements[i].day < measurements[i - 1].day) }
  drops == 0
}
