// The package's two calls, on a batch of one seedling.

import seedlings { Fit, Measurement, RobustFit }

pub fn fit(take readings: List<Measurement>, max_steps: Size = 100) -> Fit {
  seedlings.fit([readings], max_steps)[0]
}

pub fn fit_robustly(
  take readings: List<Measurement>,
  tolerance: F64 = 10.0,
  max_steps: Size = 100,
  trusted_days: [F64] = [],
) -> RobustFit {
  seedlings.fit_robustly([readings], tolerance, max_steps, trusted_days)[0]
}
