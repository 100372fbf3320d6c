// Looks for one reading that explains a seedling's poor fit by itself.
//
// A reading is a lone culprit if its day isn't trusted, and the others give a settled or
// inconclusive fit that has only that one out of tolerance. No quick test is sure to find it, since
// a good reading can lie further from a spoiled curve than the bad one. So each is deleted in turn.

import ../seedlings { Fit, Measurement }
import ./blame { Band }
import ./model
import ./rules
import ./schedule
import ./trusted { TrustedDays }

// The work grows with the square of the number of readings, so longer seedlings aren't tried.
pub const most_readings = 200

// The best fit that a lone culprit gives, or none if there's no such reading.
pub fn fit_without(
  usable: [Measurement],
  tolerance: F64,
  max_steps: Size,
  trusted: TrustedDays,
) -> Fit? {
  claim if result is some(fit) {
    rules.is_culprits_fit(fit, usable, tolerance, max_steps, trusted.days)
  }

  claim every k in 0..usable.size {
    if rules.is_lone_culprit(usable, k, tolerance, max_steps, trusted.days) {
      is_as_good(result, model.fit_one(rules.all_but(usable, k), max_steps))
    }
  }

  // These fits share the lanes, as a batch of seedlings would.
  suspects = List.filled_by(usable.size, k => k).filter(k => not trusted.has(usable[k].day))
  var fits = List.filled(suspects.size, Fit.too_little_data)
  schedule.fit(suspects.map(k => usable[..k] + usable[k + 1..]), max_steps, edit fits)

  var best: Fit? = none
  for i, fit in fits {
    invariant every j in 0..i {
      if rules.is_lone_culprit(usable, suspects[j], tolerance, max_steps, trusted.days) {
        is_as_good(best, fits[j])
      }
    }

    :settled(found, _) | :inconclusive(found) = fit else continue
    band = Band { curve: found.curve, tolerance }
    if misses_only(band, usable, suspects[i]) and is_better(fit, best) { best = fit }
  }

  best
}

fn misses_only(band: Band, readings: [Measurement], k: Size) -> Bool {
  require k < readings.size
  claim result == rules.misses_only(band.curve, readings, k, band.tolerance)

  not band.has(readings[k])
    and band.count_outside(readings[..k]) == 0
    and band.count_outside(readings[k + 1..]) == 0
}

spec fn is_as_good(best: Fit?, fit: Fit) -> Bool {
  best is some(found) and if fit is :settled(_, _) { found is :settled(_, _) }
}

// A settled fit beats any other. Of two, the closer wins, so that the readings' order doesn't
// decide.
fn is_better(fit: Fit, best: Fit?) -> Bool {
  some(:settled(earlier, _)) = best else return true
  fit is :settled(found, _) and found.squared_error < earlier.squared_error
}
