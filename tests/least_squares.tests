// What a fit should make least, with the library's exponential and none of the package's
// arithmetic.

import seedlings { Curve, Measurement }

pub fn squared_error(curve: Curve, measurements: [Measurement]) -> F64 {
  var total = 0.0
  for m in measurements {
    height = curve.final_height / (1.0 + (-curve.rate * (m.day - curve.midpoint)).exp())
    total += (m.height - height).powi(2)
  }

  total
}
