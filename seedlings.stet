// Fits S-shaped growth curves to many seedlings at once.

pub module

// One bad seedling must never crash the batch.
must not panic

import parallel
import ./fitting/logistic
import ./fitting/model
import ./fitting/plain
import ./fitting/robust
import ./fitting/rules
import ./fitting/schedule
import ./fitting/trusted { TrustedDays }

// Any units will do, and the results are in the same ones.
pub data Measurement { day: F64, height: F64 }

// The curve `final_height / (1 + exp(-rate * (day - midpoint)))`.
pub data Curve {
  final_height: F64,
  rate: F64,      // The relative growth per day, while the seedling is still small.
  midpoint: F64,  // The day on which it's half grown, and is growing fastest.
}

pub fn Curve.height_at(self, day: F64) -> F64 {
  @final_height * logistic.share(logistic.position(day, @rate, @midpoint))
}

// One standard error for each of a curve's parameters, in that parameter's units.
pub data StandardErrors { final_height: F64, rate: F64, midpoint: F64 }

// The best curve that a search found.
pub data Attempt {
  curve: Curve,
  squared_error: F64,  // The sum of the squared distances from the curve to the heights.
  steps: Int,          // How many steps were tried, whether or not they were accepted.
}

// What became of one seedling. Only a settled fit has error bars.
pub type Fit =
  | settled(Attempt, StandardErrors)
  // The search ran out of steps, or got stuck short of a minimum.
  | unsettled(Attempt)
  // Very different curves fit just as well as this one, as when the heights never change.
  | undetermined(Attempt)
  // The search settled on a curve that falls, or that lies below zero.
  | not_growing(Attempt)
  // The measurements don't show the growth. They end less than two standard errors past the
  // midpoint, or leave the rate with a standard error of over a quarter of it.
  | inconclusive(Attempt)
  // It would be settled or inconclusive, but some readings are out of tolerance, and no way was
  // found to set them aside. Only `fit_robustly` gives this.
  | erratic(Attempt)
  // No height is above zero.
  | never_emerged
  // Error bars need at least four measurements, on at least three different days.
  | too_little_data
  // The measurement at this index holds a NaN or an infinity.
  | not_finite(Int)

// The best curve that was found, whether or not it can be trusted, or none if there was no search.
pub fn Fit.attempt(self) -> Attempt? {
  match self {
    :settled(found, _) => found
    :unsettled(found) | :undetermined(found) | :not_growing(found) => found
    :inconclusive(found) | :erratic(found) => found
    :never_emerged | :too_little_data | :not_finite(_) => none
  }
}

// Most lanes idle while a job's last few seedlings finish, so the fewer jobs the better, as long as
// they divide evenly among the cores. Past the largest size, there's little idling left to save.
const preferred_jobs = 24
const smallest_job = 512
const largest_job = 4096

// Fits a curve to each seedling's measurements by least squares, and returns the fits in the same
// order. Seedlings needn't share their days, and the days needn't be sorted.
pub fn fit(seedlings: [List<Measurement>], max_steps: Size = 100) -> List<Fit> {
  claim same as plain.fit
  claim never panics
  claim terminates

  // Each seedling gets one result, in order, and nothing else in the batch has a say in it.
  claim result.size == seedlings.size
  claim every i, given in seedlings { identical(result[i], model.fit_one(given, max_steps)) }

  var fits = List.filled(seedlings.size, schedule.blank)
  job_size = seedlings.size.ceil_div(preferred_jobs).clamp(smallest_job, largest_job)
  fits.parallel_chunks(job_size, (first, edit chunk) => {
    // No blank is left in a chunk that's done.
    invariant every i in 0..min(first, fits.size) {
      identical(fits[i], model.fit_one(seedlings[i], max_steps))
    }

    schedule.fit(seedlings[first..first + chunk.size], max_steps, edit chunk)
  })

  fits
}

// The fit of the readings that were kept, and where the others are in the seedling's list.
pub data RobustFit {
  fit: Fit,
  set_aside: List<Int>,  // These count from 0, and ascend.
}

// A tolerance that isn't above zero, or is a NaN.
pub data BadTolerance { tolerance: F64 }

BadTolerance is Shown {
  fn text(self) -> Text { "the tolerance has to be above zero, but it's {@tolerance}" }
}

// Like `fit`, but it sets aside bad readings, and says which they were. Those that hold a NaN or an
// infinity always go. Up to one in five of eight or more others go too, if the rest then settle on
// a curve that's within `tolerance` of all their heights, and of none of those that went.
//
// Among up to 200 finite readings, one that explains a poor fit by itself costs no others. If the
// rest settle without it, just one reading goes. If they're only inconclusive, they all stay.
//
// A finite reading whose day equals one of `trusted_days` never goes. It has the same weight as any
// other, and like any other, has to be within tolerance for the fit to have error bars.
pub fn fit_robustly(
  seedlings: [List<Measurement>],
  tolerance: F64,
  max_steps: Size = 100,
  trusted_days: [F64] = [],
) -> List<RobustFit> fails BadTolerance {
  claim never panics
  claim terminates
  claim fails == not (tolerance > 0.0)

  // Each seedling gets one result, in order, and nothing else in the batch has a say in it.
  claim if succeeds { result.size == seedlings.size }
  claim if succeeds {
    every i, given in seedlings {
      (whole, days) = (model.fit_one(given, max_steps), TrustedDays(trusted_days))
      robust.revise(given, whole, tolerance, max_steps, days) returns _
        and identical(result[i], robust.revise(given, whole, tolerance, max_steps, days))
    }
  }

  claim if succeeds {
    every i, given in seedlings {
      rules.is_allowed(result[i].fit, rules.usable(given), tolerance, max_steps)
        and rules.are_set_aside(result[i].set_aside, given, result[i].fit, tolerance)
    }
  }

  claim if succeeds {
    every i, given in seedlings {
      rules.keeps_days(result[i].fit, given, tolerance, trusted_days)
    }
  }

  claim if succeeds {
    every i, given in seedlings {
      rules.heeds_culprits(result[i].fit, rules.usable(given), tolerance, max_steps, trusted_days)
    }
  }

  if not (tolerance > 0.0) { fail BadTolerance { tolerance } }

  trusted = TrustedDays(trusted_days)
  fits = fit(seedlings, max_steps)
  results = parallel.filled_by(
    seedlings.size,
    i => robust.revise(seedlings[i], fits[i], tolerance, max_steps, trusted),
  )

  prove every i, given in seedlings {
    rules.heeds_culprits(results[i].fit, rules.usable(given), tolerance, max_steps, trusted_days)
  } by {
    robust.other_days_make_no_culprits(
      results[i].fit,
      rules.usable(given),
      tolerance,
      max_steps,
      trusted.days,
      trusted_days,
    )
  }

  results
}
