// What happens to a seedling before its search: it's screened and given a first guess.

import ../seedlings { Curve, Fit, Measurement }
import ./rows { LaneSet, Row, width, zeros }

// What one quick pass shows. A seedling that isn't `doubtful` has no `refusal`.
pub type Glance = in_order | out_of_order | doubtful

pub simd fn glance(measurements: [Measurement]) -> Glance {
  if measurements.size < 5 { return :doubtful }

  // Three measurements are usually enough to show three days, and a height above zero.
  first = measurements[0]
  middle = measurements[measurements.size / 2]
  last = measurements[measurements.size - 1]
  has_three_days = first.day != middle.day and middle.day != last.day and first.day != last.day
  has_emerged = last.height > 0.0 or middle.height > 0.0 or first.height > 0.0
  if not (has_three_days and has_emerged) { return :doubtful }

  // These are of the changes from each measurement to the next. Any NaN or infinity spoils a total.
  var least = zeros, totals = zeros
  for next in 0..measurements.size - 1 by 4 {
    at = min(next, measurements.size - 5)  // The last four may overlap those before.
    (before, after) = (rows.four_at(measurements, at), rows.four_at(measurements, at + 1))
    for k in 0..width {
      change = after[k] - before[k]
      least[k] = if change < least[k] { change } else { least[k] }
      totals[k] += change
    }
  }

  if rows.lanes_where(k => not totals[k].is_finite()) != 0 { return :doubtful }

  day_lanes: LaneSet = 0b0101_0101
  if (rows.lanes_where(k => least[k] < 0.0) & day_lanes) == 0 { :in_order } else { :out_of_order }
}

// The mark for a seedling that isn't worth a search, or none if it is.
pub fn refusal(measurements: [Measurement]) -> Fit? {
  spec are_numbers = every m in measurements { m.day.is_finite() and m.height.is_finite() }
  spec are_enough = measurements.size >= 4 and any first in measurements {
    any second in measurements {
      any third in measurements {
        first.day != second.day and first.day != third.day and second.day != third.day
      }
    }
  }

  claim (result is some(:not_finite(_))) == not are_numbers
  claim (result is some(:too_little_data)) == (are_numbers and not are_enough)
  claim (result is none)
    == (are_numbers and are_enough and any m in measurements { m.height > 0.0 })

  if count_not_finite(measurements) > 0 {
    return :not_finite(measurements.find_where(m => not is_finite(m)) else panic("one was counted"))
  }

  if measurements.size < 4 { return :too_little_data }
  one = measurements[0].day
  another = measurements.first_where(m => m.day != one) else return :too_little_data
  if measurements.all(m => m.day == one or m.day == another.day) { return :too_little_data }

  if measurements.any(m => m.height > 0.0) { none } else { :never_emerged }
}

inline fn is_finite(m: Measurement) -> Bool { m.day.is_finite() & m.height.is_finite() }

// This and `is_in_order` count, where they could stop early, so that their loops are vectorized.
simd fn count_not_finite(measurements: [Measurement]) -> Int {
  var count = 0
  for m in measurements { count += Int(not is_finite(m)) }
  count
}

// The days have to be numbers.
pub simd fn is_in_order(measurements: [Measurement]) -> Bool {
  var drops = 0
  for i in 1..measurements.size { drops += Int(measurements[i].day < measurements[i - 1].day) }
  drops == 0
}

// Guesses a curve for measurements that are in order, and weren't refused.
//
// If p is the share that's grown, the area under p is the time since the midpoint, and the area
// under p * (1 - p) is 1 / rate. We count both in ranks, as if the measurements were a day apart,
// and only then look up the real days. So a measurement that's far from the others doesn't spoil
// the guess.
pub fn guess(measurements: [Measurement]) -> Curve {
  require measurements.size >= 2

  var peak = 0.0, total = 0.0, squares = 0.0, moment = 0.0
  for rank, m in measurements {
    peak = if m.height > peak { m.height } else { peak }
    total += m.height
    squares += m.height * m.height
    moment += m.height * F64(rank)
  }

  last = measurements.size - 1
  count = F64(measurements.size)
  grown = total / peak
  is_falling = moment < total * F64(last) / 2.0
  middle = if is_falling { grown - 0.5 } else { count - 0.5 - grown }

  // A jump has no area and noise can give it less, but the search needs a slope to start from.
  span = (grown - squares / (peak * peak)).clamp(0.5, count / 4.0)
  rate = 1.0 / (span * days_per_rank(measurements, middle - span, middle + span + 1.0))

  Curve {
    final_height: peak,
    rate: if is_falling { -rate } else { rate },
    midpoint: day_at(measurements, middle),
  }
}

// The mean gap between two ranks, or over the whole season if those fall on one day.
inline fn days_per_rank(measurements: [Measurement], from: F64, to: F64) -> F64 {
  require measurements.size >= 2

  last = measurements.size - 1
  early = from.to_int_clamped(0, last - 1)
  late = to.to_int_clamped(early + 1, last)
  days = measurements[late].day - measurements[early].day
  if days > 0.0 { return days / F64(late - early) }

  (measurements[last].day - measurements[0].day) / F64(last)
}

// The day at a rank that may fall between two measurements. It stays within the season.
inline fn day_at(measurements: [Measurement], rank: F64) -> F64 {
  require measurements.size >= 2

  before = rank.to_int_clamped(0, measurements.size - 2)
  gap = measurements[before + 1].day - measurements[before].day
  measurements[before].day + gap * (rank - F64(before)).clamp(0.0, 1.0)
}
