// The rules for setting readings aside, in terms that claims can use. None of this is compiled.

import ../seedlings { Curve, Fit, Measurement }
import ./model { is_number, longest_list }

pub spec fn is_within(m: Measurement, curve: Curve, tolerance: F64) -> Bool {
  opaque

  (m.height - curve.height_at(m.day)).abs() <= tolerance
}

pub spec fn is_listed(day: F64, days: [F64]) -> Bool {
  any listed in days { listed == day }
}

pub spec fn usable(given: [Measurement]) -> [Measurement] { given.filter(m => is_number(m)) }

// The readings that are left once those at some positions are deleted.
pub spec fn without(given: [Measurement], positions: [Int]) -> [Measurement] {
  claim result.size <= given.size

  last = given.last() else return []
  earlier = without(given[..given.size - 1], positions)
  if positions.has(given.size - 1) { earlier } else { earlier + [last] }
}

// Whether a fit has no curve, or has every reading within tolerance.
pub spec fn stands(fit: Fit, readings: [Measurement], tolerance: F64) -> Bool {
  found = fit.attempt() else return true
  every m in readings { is_within(m, found.curve, tolerance) }
}

// Whether a fit is the settled one of just the readings that are within tolerance of it, and few
// enough aren't.
pub spec fn qualifies(fit: Fit, readings: [Measurement], tolerance: F64, max_steps: Size) -> Bool {
  require readings.size <= longest_list

  :settled(found, _) = fit else return false
  near = readings.filter(m => is_within(m, found.curve, tolerance))
  readings.size >= 8
    and 5 * readings.count(m => not is_within(m, found.curve, tolerance)) <= readings.size
    and identical(fit, model.fit_one(near, max_steps))
}

// Whether a fit is the same as the first, except that settled or inconclusive has become erratic.
pub spec fn is_demoted(fit: Fit, first: Fit) -> Bool {
  if first is :settled(found, _) | :inconclusive(found) {
    fit is :erratic(same) and identical(same, found)
  } else {
    identical(fit, first)
  }
}

// Whether the rules let a seedling with these usable readings end with this fit.
pub spec fn is_allowed(fit: Fit, readings: [Measurement], tolerance: F64, max_steps: Size) -> Bool {
  require readings.size <= longest_list

  first = model.fit_one(readings, max_steps)
  if stands(first, readings, tolerance) { return identical(fit, first) }
  qualifies(fit, readings, tolerance, max_steps) or is_demoted(fit, first)
}

pub spec fn all_but(readings: [Measurement], k: Int) -> [Measurement] {
  require 0 <= k < readings.size

  readings[..k] + readings[k + 1..]
}

// Whether just the reading at position `k` is out of tolerance.
pub spec fn misses_only(curve: Curve, readings: [Measurement], k: Int, tolerance: F64) -> Bool {
  every j, m in readings { is_within(m, curve, tolerance) == (j != k) }
}

// Whether a reading's day isn't trusted, and deleting just that one gives a settled or inconclusive
// fit that has it out of tolerance and all the others within.
pub spec fn is_lone_culprit(
  readings: [Measurement],
  k: Int,
  tolerance: F64,
  max_steps: Size,
  days: [F64],
) -> Bool {
  require 0 <= k < readings.size <= longest_list

  rest = model.fit_one(all_but(readings, k), max_steps)
  rest is :settled(found, _) | :inconclusive(found)
    and not is_listed(readings[k].day, days)
    and misses_only(found.curve, readings, k, tolerance)
}

// Whether a fit is the one that some lone culprit gives.
pub spec fn is_culprits_fit(
  fit: Fit,
  readings: [Measurement],
  tolerance: F64,
  max_steps: Size,
  days: [F64],
) -> Bool {
  require readings.size <= longest_list

  any k in 0..readings.size {
    is_lone_culprit(readings, k, tolerance, max_steps, days)
      and identical(fit, model.fit_one(all_but(readings, k), max_steps))
  }
}

// Whether the rule on lone culprits applies to a seedling with these usable readings.
pub spec fn may_have_culprit(readings: [Measurement], tolerance: F64, max_steps: Size) -> Bool {
  8 <= readings.size <= 200 and not stands(model.fit_one(readings, max_steps), readings, tolerance)
}

// Whether the rule on lone culprits lets a seedling with these usable readings end with this fit.
pub spec fn heeds_culprits(
  fit: Fit,
  readings: [Measurement],
  tolerance: F64,
  max_steps: Size,
  days: [F64],
) -> Bool {
  if not may_have_culprit(readings, tolerance, max_steps) { return true }

  every k in 0..readings.size {
    if is_lone_culprit(readings, k, tolerance, max_steps, days) {
      if fit is :settled(_, _) {
        is_culprits_fit(fit, readings, tolerance, max_steps, days)
      } else {
        model.fit_one(all_but(readings, k), max_steps) is :inconclusive(_)
          and is_demoted(fit, model.fit_one(readings, max_steps))
      }
    }
  }
}

// Whether a seedling that ends with this fit keeps a reading.
pub spec fn keeps(fit: Fit, m: Measurement, tolerance: F64) -> Bool {
  :settled(found, _) = fit else return is_number(m)
  is_number(m) and is_within(m, found.curve, tolerance)
}

// Whether a seedling that ends with this fit keeps every usable reading of these days.
pub spec fn keeps_days(fit: Fit, readings: [Measurement], tolerance: F64, days: [F64]) -> Bool {
  every m in readings {
    if is_number(m) and is_listed(m.day, days) { keeps(fit, m, tolerance) }
  }
}

// Whether these are the positions of the readings that aren't kept, in ascending order.
pub spec fn are_set_aside(
  positions: [Int],
  given: [Measurement],
  fit: Fit,
  tolerance: F64,
) -> Bool {
  (every k in 1..positions.size { positions[k - 1] < positions[k] })
    and (every position in positions { 0 <= position < given.size })
    and every position, m in given { positions.has(position) == not keeps(fit, m, tolerance) }
}
