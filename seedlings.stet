// Fits S-shaped growth curves to many seedlings at once.

pub module

import ./fitting/logistic

// The curve `final_height / (1 + exp(-rate * (day - midpoint)))`.
pub data Curve {
  final_height: F64,
  rate: F64,      // The relative growth per day, while the seedling is still small.
  midpoint: F64,  // The day on which it's half grown, and is growing fastest.
}

pub fn Curve.height_at(self, day: F64) -> F64 {
  @final_height * logistic.share(logistic.position(day, @rate, @midpoint))
}
