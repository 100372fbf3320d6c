// What becomes of one seedling, in terms that claims can use. None of this is compiled.

import ../seedlings { Curve, Fit, Measurement }
import ./equations { Equations }
import ./logistic
import ./search { Search, begin }

// The most items that a list can hold when the program runs. A list in a proof may be longer.
pub const longest_list = 1 << 48

pub spec fn is_number(m: Measurement) -> Bool { m.day.is_finite() and m.height.is_finite() }

pub spec fn are_numbers(measurements: [Measurement]) -> Bool {
  every m in measurements { is_number(m) }
}

// Error bars need at least four measurements, on at least three different days.
pub spec fn is_enough(measurements: [Measurement]) -> Bool {
  measurements.size >= 4 and any first in measurements {
    any second in measurements {
      any third in measurements {
        first.day != second.day and first.day != third.day and second.day != third.day
      }
    }
  }
}

pub spec fn has_emerged(measurements: [Measurement]) -> Bool {
  any m in measurements { m.height > 0.0 }
}

// The mark for a seedling that isn't worth a search, or none if it is.
pub spec fn refusal(measurements: [Measurement]) -> Fit? {
  opaque

  require measurements.size <= longest_list

  claim if result is none { measurements.size >= 4 and are_numbers(measurements) }

  if measurements.find_where(m => not is_number(m)) is some(index) { return :not_finite(index) }
  if not is_enough(measurements) { return :too_little_data }
  if has_emerged(measurements) { none } else { :never_emerged }
}

pub spec fn is_in_order(measurements: [Measurement]) -> Bool {
  every i in 1..measurements.size { not (measurements[i].day < measurements[i - 1].day) }
}

pub spec fn is_earlier(a: Measurement, b: Measurement) -> Bool { a.day < b.day }

pub spec fn is_tidy(measurements: [Measurement]) -> Bool {
  opaque

  are_numbers(measurements) and measurements.sorted(is_earlier)
}

// The measurements in order of day. Those of the same day keep their order.
pub spec fn by_day(measurements: [Measurement]) -> [Measurement] {
  opaque

  require measurements.size <= longest_list
  claim result.size == measurements.size
  claim if are_numbers(measurements) { is_tidy(result) }

  measurements.sorted_by(m => m.day)
}

// Sums over a seedling's heights. The moment weighs each height by its rank.
pub spec data Totals { peak: F64, total: F64, squares: F64, moment: F64 }

// The totals of the first `count` heights.
pub spec fn totals(measurements: [Measurement], count: Int) -> Totals {
  require 0 <= count <= measurements.size <= longest_list

  // So adding a zero changes none of their bits.
  claim result.peak >= 0.0
  claim not identical(result.total, -0.0)
  claim not identical(result.squares, -0.0)
  claim not identical(result.moment, -0.0)

  if count == 0 {
    return Totals { peak: 0.0, total: 0.0, squares: 0.0, moment: 0.0 }
  }

  totals(measurements, count - 1).plus(measurements[count - 1].height, F64(count - 1))
}

pub spec fn Totals.plus(self, height: F64, rank: F64) -> Totals {
  claim if identical(result.total, -0.0) { identical(@total, -0.0) }
  claim if identical(result.squares, -0.0) { identical(@squares, -0.0) }
  claim if identical(result.moment, -0.0) { identical(@moment, -0.0) }

  Totals {
    peak: if height > @peak { height } else { @peak },
    total: @total + height,
    squares: @squares + height * height,
    moment: @moment + height * rank,
  }
}

// The curve that a search starts from, which guess.stet explains.
pub spec fn guess(measurements: [Measurement]) -> Curve {
  opaque

  require 4 <= measurements.size <= longest_list

  Totals { peak, total, squares, moment } = totals(measurements, measurements.size)
  (count, last) = (F64(measurements.size), measurements.size - 1)
  grown = total / peak
  span = (grown - squares / (peak * peak)).clamp(0.5, count / 4.0)
  is_falling = moment < total * F64(last) / 2.0
  middle = if is_falling { grown - 0.5 } else { count - 0.5 - grown }

  Curve {
    final_height: peak,
    rate: (if is_falling { -1.0 } else { 1.0 })
      / (span * spacing(measurements, middle, 2.0 * span)),
    midpoint: day_at(measurements, middle),
  }
}

// The days from one measurement to the next, within `reach` ranks of `middle`.
pub spec fn spacing(measurements: [Measurement], middle: F64, reach: F64) -> F64 {
  require 4 <= measurements.size <= longest_list

  last = measurements.size - 1
  early = (middle - reach).to_int_clamped(0, last - 1)
  late = (middle + reach + 1.0).to_int_clamped(early + 1, last)
  (from, to) = if measurements[early].day < measurements[late].day {
    (early, late)
  } else {
    (0, last)
  }

  (measurements[to].day - measurements[from].day) / F64(to - from)
}

// The day at a rank that needn't be whole.
pub spec fn day_at(measurements: [Measurement], rank: F64) -> F64 {
  require 4 <= measurements.size <= longest_list

  before = rank.to_int_clamped(0, measurements.size - 2)
  gap = measurements[before + 1].day - measurements[before].day
  measurements[before].day + gap * (rank - F64(before)).clamp(0.0, 1.0)
}

// The equations at a curve, over the first `count` measurements.
pub spec fn sums_at(curve: Curve, measurements: [Measurement], count: Int) -> Equations<F64> {
  require 0 <= count <= measurements.size

  if count == 0 { return equations.empty(0.0, 0.0) }
  with_one_more(sums_at(curve, measurements, count - 1), curve, measurements[count - 1])
}

pub spec fn with_one_more(sums: Equations<F64>, curve: Curve, m: Measurement) -> Equations<F64> {
  added_at(sums, curve.final_height, logistic.position(m.day, curve.rate, curve.midpoint), m.height)
}

// Adds a height that was measured at position `x` on the curve.
pub spec fn added_at(
  sums: Equations<F64>,
  final_height: F64,
  x: F64,
  height: F64,
) -> Equations<F64> {
  opaque

  share = logistic.share(x)
  equations.add(sums, x, share, (-final_height).mul_add(share, height))
}

// A search after it has accepted or rejected its trial.
pub spec fn stepped(before: Search, measurements: [Measurement]) -> Search {
  opaque

  before.advance(sums_at(before.trial, measurements, measurements.size))
}

pub spec fn is_over(current: Search, steps: Size, max_steps: Size) -> Bool {
  current.has_settled() or current.is_stuck() or steps >= max_steps
}

// The day of the last measurement, which is the latest if they're in order.
pub spec fn last_day(measurements: [Measurement]) -> F64 {
  require measurements.size > 0

  measurements[measurements.size - 1].day
}

// The fit that a search gives if it stops now.
pub spec fn verdict(last: Search, steps: Size, count: Size, latest: F64) -> Fit {
  opaque

  require count >= 4

  last.verdict(steps, count, latest, last.review(count))
}

// The fit that a search comes to in the end, if it has taken `steps` so far.
pub spec fn outcome(
  before: Search,
  measurements: [Measurement],
  steps: Size,
  max_steps: Size,
) -> Fit {
  opaque

  require 4 <= measurements.size <= longest_list
  decreases max(max_steps - steps, 0)

  after = stepped(before, measurements)
  if is_over(after, steps, max_steps) {
    return verdict(after, steps, measurements.size, last_day(measurements))
  }

  outcome(after, measurements, steps + 1, max_steps)
}

pub spec fn fit_one(given: [Measurement], max_steps: Size) -> Fit {
  opaque

  require given.size <= longest_list

  if refusal(given) is some(mark) { return mark }
  outcome(begin(guess(by_day(given))), by_day(given), 0, max_steps)
}

// The seedlings that one core is to fit.
pub spec data Job { seedlings: List<List<Measurement>>, max_steps: Size }

// Whether a fit is the right one for the seedling at an index.
pub spec fn Job.expects(self, index: Int, fit: Fit) -> Bool {
  0 <= index < @seedlings.size
    and @seedlings[index].size <= longest_list
    and identical(fit, fit_one(@seedlings[index], @max_steps))
}
