// Decides which of one seedling's readings are set aside.

import ../seedlings { Curve, Fit, Measurement, RobustFit }
import ./schedule { fit_alone }
import ./start { is_finite }

// What `fit_robustly` gives a seedling, where `whole` is the fit of all its readings.
pub fn revise(given: [Measurement], whole: Fit, tolerance: F64, max_steps: Size) -> RobustFit {
  if whole is not :not_finite(_) {
    return RobustFit { fit: judge(given, whole, tolerance), set_aside: [] }
  }

  usable = given.filter(is_finite)
  fit = judge(usable, fit_alone(usable, max_steps), tolerance)
  RobustFit { fit, set_aside: positions_where(given, m => not is_finite(m)) }
}

fn judge(usable: [Measurement], first: Fit, tolerance: F64) -> Fit {
  found = first.attempt() else return first
  if count_far(usable, found.curve, tolerance) == 0 { return first }
  if first is :settled(_, _) | :inconclusive(_) { :erratic(found) } else { first }
}

inline fn is_within(m: Measurement, curve: Curve, tolerance: F64) -> Bool {
  (m.height - curve.height_at(m.day)).abs() <= tolerance
}

// This counts, where it could stop early, so that its loop is vectorized.
simd fn count_far(readings: [Measurement], curve: Curve, tolerance: F64) -> Int {
  var count = 0
  for m in readings { count += Int(not is_within(m, curve, tolerance)) }
  count
}

fn positions_where(given: [Measurement], is_chosen: fn(Measurement) -> Bool) -> List<Int> {
  var positions = List<Int>()
  for position, m in given {
    if is_chosen(m) { positions.push(position) }
  }

  positions
}
