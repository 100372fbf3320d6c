// Counts how often error bars hold the truth, for the tests and the checks on whole seasons.

import seedlings { Curve, Fit }

pub data Coverage {
  settled: Int = 0,

  // How many of those have the true final height, rate and midpoint within one standard error.
  hits: [Int; 3] = [0; 3],
}

pub fn Coverage.new(fits: [Fit], truths: [Curve]) -> Coverage {
  require fits.size == truths.size

  var coverage = Coverage {}
  for i, truth in truths {
    :settled(found, errors) = fits[i] else continue
    curve = found.curve
    coverage.settled += 1
    coverage.hits[0] += Int(curve.final_height.is_near(truth.final_height, errors.final_height))
    coverage.hits[1] += Int(curve.rate.is_near(truth.rate, errors.rate))
    coverage.hits[2] += Int(curve.midpoint.is_near(truth.midpoint, errors.midpoint))
  }

  coverage
}
