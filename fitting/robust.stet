// Decides which of one seedling's readings are set aside.

import ../seedlings { Curve, Fit, Measurement, RobustFit }
import ./blame { Band }
import ./culprits
import ./model
import ./outliers
import ./rules
import ./schedule { fit_alone }
import ./screening { is_finite }
import ./trusted { TrustedDays }

part proofs/robust

// What `fit_robustly` gives a seedling, where `whole` is the fit of all its readings.
pub fn revise(
  given: [Measurement],
  whole: Fit,
  tolerance: F64,
  max_steps: Size,
  trusted: TrustedDays,
) -> RobustFit {
  proved require identical(whole, model.fit_one(given, max_steps))
  claim rules.is_allowed(result.fit, rules.usable(given), tolerance, max_steps)
  claim rules.are_set_aside(result.set_aside, given, result.fit, tolerance)
  claim rules.keeps_days(result.fit, given, tolerance, trusted.days)
  claim rules.heeds_culprits(result.fit, rules.usable(given), tolerance, max_steps, trusted.days)

  // Most seedlings need no copy, and no other fit.
  if whole is not :not_finite(_) and not leaves_some_out(whole, given, tolerance) {
    return RobustFit { fit: whole, set_aside: [] }
  }

  usable = given.filter(is_finite)
  first = if whole is :not_finite(_) { fit_alone(usable, max_steps) } else { whole }
  fit = if leaves_some_out(first, usable, tolerance) {
    // Days that match none of its readings never reach the search, so they can't sway it.
    own = if trusted.has_any(usable) { trusted } else { TrustedDays([]) }
    rescue(usable, first, tolerance, max_steps, own)
  } else {
    first
  }

  RobustFit { fit, set_aside: set_aside(given, fit, tolerance) }
}

// The final fit of a seedling whose `first` fit, of all its usable readings, leaves some out of
// tolerance. It's a settled fit without a few of them, or else they all stay and it's marked.
fn rescue(
  usable: [Measurement],
  first: Fit,
  tolerance: F64,
  max_steps: Size,
  trusted: TrustedDays,
) -> Fit {
  proved require model.are_numbers(usable), identical(first, model.fit_one(usable, max_steps))
  proved require not rules.stands(first, usable, tolerance)
  claim rules.is_allowed(result, usable, tolerance, max_steps)
  claim rules.keeps_days(result, usable, tolerance, trusted.days)
  claim rules.heeds_culprits(result, usable, tolerance, max_steps, trusted.days)

  searched = outliers.find_set(usable, tolerance, max_steps, trusted)
  if not culprits.is_covered(usable.size) { return searched else as_erratic(first) }

  // If the search blames just one reading, that's a lone culprit, and no other need be tried.
  if searched is some(fit) and count_outside(fit, usable, tolerance) == 1 {
    proof one_blamed_is_culprit(fit, usable, tolerance, max_steps, trusted.days)
    return fit
  }

  match culprits.try_each(usable, tolerance, max_steps, trusted) {
    :rescued(fit) => {
      proof culprits_fit_qualifies(fit, usable, tolerance, max_steps, trusted.days)
      fit
    }
    // One reading explains the poor fit, so no larger set may be blamed for it.
    :only_inconclusive => as_erratic(first)
    :no_culprit => searched else as_erratic(first)
  }
}

// Whether a fit has a curve, and some reading isn't within tolerance of it.
fn leaves_some_out(fit: Fit, readings: [Measurement], tolerance: F64) -> Bool {
  claim result == not rules.stands(fit, readings, tolerance)

  count_outside(fit, readings, tolerance) > 0
}

// A fit that has no curve has no readings out of tolerance.
inline fn count_outside(fit: Fit, readings: [Measurement], tolerance: F64) -> Int {
  band = blame.band_around(fit, tolerance) else return 0
  band.count_outside(readings)
}

fn as_erratic(fit: Fit) -> Fit {
  if fit is :settled(found, _) | :inconclusive(found) { :erratic(found) } else { fit }
}

// The positions of the readings that a seedling's final fit wasn't made from.
fn set_aside(given: [Measurement], fit: Fit, tolerance: F64) -> List<Int> {
  claim rules.are_set_aside(result, given, fit, tolerance)

  var positions = List<Int>()
  for position, m in given {
    if not is_kept(m, fit, tolerance) { positions.push(position) }
  }

  positions
}

// Only a fit that settled can have left out a usable reading.
fn is_kept(m: Measurement, fit: Fit, tolerance: F64) -> Bool {
  claim result == rules.keeps(fit, m, tolerance)

  :settled(found, _) = fit else return is_finite(m)
  is_finite(m) and Band { curve: found.curve, tolerance }.has(m)
}
