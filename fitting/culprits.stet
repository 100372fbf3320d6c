// Looks for one reading that explains a seedling's poor fit by itself.
//
// A reading is a lone culprit if its day isn't trusted, and the others give a settled or
// inconclusive fit that has only that one out of tolerance. No quick test is sure to find it, since
// a good reading can lie further from a spoiled curve than the bad one. So each is deleted in turn.

import ../seedlings { Attempt, Fit, Measurement }
import ./blame { Band, fewest_readings }
import ./model
import ./rules
import ./schedule
import ./trusted { TrustedDays }

// The work grows with the square of the number of readings, so longer seedlings aren't tried.
const most_readings = 200

// What deleting each reading in turn shows.
pub type Finding =
  | no_culprit
  // There's at least one lone culprit, but each gives an inconclusive fit.
  | only_inconclusive
  // This is the closest of the settled fits that lone culprits give.
  | rescued(Fit)

// Whether the rule on lone culprits covers a seedling with this many usable readings.
pub fn is_covered(count: Size) -> Bool { fewest_readings <= count <= most_readings }

pub fn try_each(
  usable: [Measurement],
  tolerance: F64,
  max_steps: Size,
  trusted: TrustedDays,
) -> Finding {
  claim if result is :rescued(fit) {
    fit is :settled(_, _) and rules.is_culprits_fit(fit, usable, tolerance, max_steps, trusted.days)
  }

  claim if result is :only_inconclusive {
    any k in 0..usable.size {
      rules.is_lone_culprit(usable, k, tolerance, max_steps, trusted.days)
    }
  }

  claim every k in 0..usable.size {
    if rules.is_lone_culprit(usable, k, tolerance, max_steps, trusted.days) {
      result.accounts_for(model.fit_one(rules.all_but(usable, k), max_steps))
    }
  }

  // These fits share the lanes, as a batch of seedlings would.
  suspects = List.filled_by(usable.size, k => k).filter(k => not trusted.has(usable[k].day))
  var fits = List.filled(suspects.size, schedule.blank)
  schedule.fit(suspects.map(k => usable[..k] + usable[k + 1..]), max_steps, edit fits)

  var best = Finding.no_culprit
  for i, fit in fits {
    invariant every j in 0..i {
      if rules.is_lone_culprit(usable, suspects[j], tolerance, max_steps, trusted.days) {
        best.accounts_for(fits[j])
      }
    }

    :settled(found, _) | :inconclusive(found) = fit else continue
    band = Band { curve: found.curve, tolerance }
    if not misses_only(band, usable, suspects[i]) { continue }

    if fit is :settled(_, _) {
      if is_closer(found, best) { best = :rescued(fit) }
    } else if best is :no_culprit {
      best = :only_inconclusive
    }
  }

  best
}

fn misses_only(band: Band, readings: [Measurement], k: Size) -> Bool {
  require k < readings.size
  claim result == rules.misses_only(band.curve, readings, k, band.tolerance)

  not band.has(readings[k])
    and band.count_outside(readings[..k]) == 0
    and band.count_outside(readings[k + 1..]) == 0
}

// Whether a finding is at least as good as the fit that some lone culprit gives.
pub spec fn Finding.accounts_for(self, fit: Fit) -> Bool {
  if fit is :settled(_, _) { self is :rescued(_) } else { self is not :no_culprit }
}

// Of two settled fits, the closer wins, so that the readings' order doesn't decide.
fn is_closer(found: Attempt, best: Finding) -> Bool {
  :rescued(:settled(earlier, _)) = best else return true
  found.squared_error < earlier.squared_error
}
