// The rules for setting readings aside, in terms that claims can use. None of this is compiled.

import ../seedlings { Curve, Fit, Measurement }
import ./model { is_number, longest_list }

pub spec fn is_within(m: Measurement, curve: Curve, tolerance: F64) -> Bool {
  opaque

  (m.height - curve.height_at(m.day)).abs() <= tolerance
}

pub spec fn is_listed(day: F64, days: [F64]) -> Bool {
  any listed in days { listed == day }
}

pub spec fn usable(given: [Measurement]) -> [Measurement] { given.filter(m => is_number(m)) }

// The readings that are left once those at some positions are deleted.
pub spec fn without(given: [Measurement], positions: [Int]) -> [Measurement] {
  claim result.size <= given.size

  last = given.last() else return []
  earlier = without(given[..given.size - 1], positions)
  if positions.has(given.size - 1) { earlier } else { earlier + [last] }
}

// Whether a fit has no curve, or has every reading within tolerance.
pub spec fn stands(fit: Fit, readings: [Measurement], tolerance: F64) -> Bool {
  found = fit.attempt() else return true
  every m in readings { is_within(m, found.curve, tolerance) }
}

// Whether a fit is the settled one of just the readings that are within tolerance of it, and few
// enough aren't.
pub spec fn qualifies(fit: Fit, readings: [Measurement], tolerance: F64, max_steps: Size) -> Bool {
  require readings.size <= longest_list

  :settled(found, _) = fit else return false
  near = readings.filter(m => is_within(m, found.curve, tolerance))
  readings.size >= 8
    and 5 * readings.count(m => not is_within(m, found.curve, tolerance)) <= readings.size
    and identical(fit, model.fit_one(near, max_steps))
}

// Whether a fit is the same as the first, except that settled or inconclusive has become erratic.
pub spec fn is_demoted(fit: Fit, first: Fit) -> Bool {
  if first is :settled(found, _) | :inconclusive(found) {
    fit is :erratic(same) and identical(same, found)
  } else {
    identical(fit, first)
  }
}

// Whether the rules let a seedling with these usable readings end with this fit.
pub spec fn is_allowed(fit: Fit, readings: [Measurement], tolerance: F64, max_steps: Size) -> Bool {
  require readings.size <= longest_list

  first = model.fit_one(readings, max_steps)
  if stands(first, readings, tolerance) { return identical(fit, first) }
  qualifies(fit, readings, tolerance, max_steps) or is_demoted(fit, first)
}

// Whether a seedling that ends with this fit keeps a reading.
pub spec fn keeps(fit: Fit, m: Measurement, tolerance: F64) -> Bool {
  :settled(found, _) = fit else return is_number(m)
  is_number(m) and is_within(m, found.curve, tolerance)
}

// Whether a seedling that ends with this fit keeps every usable reading of these days.
pub spec fn keeps_days(fit: Fit, readings: [Measurement], tolerance: F64, days: [F64]) -> Bool {
  every m in readings {
    if is_number(m) and is_listed(m.day, days) { keeps(fit, m, tolerance) }
  }
}

// Whether these are the positions of the readings that aren't kept, in ascending order.
pub spec fn are_set_aside(
  positions: [Int],
  given: [Measurement],
  fit: Fit,
  tolerance: F64,
) -> Bool {
  (every k in 1..positions.size { positions[k - 1] < positions[k] })
    and (every position in positions { 0 <= position < given.size })
    and every position, m in given { positions.has(position) == not keeps(fit, m, tolerance) }
}
