// Compares fits to the last bit, for the benchmark and the tests.

import seedlings { Attempt, Curve, Fit }

// Two fits have the same fingerprint only if they're identical. `==` wouldn't find a NaN equal to
// itself, and neither it nor a float's text tells 0 from -0.
pub fn fingerprint(fit: Fit) -> Text {
  var numbers = List<F64>()
  if fit.attempt() is some(Attempt { curve, squared_error, .. }) {
    numbers.extend([curve.final_height, curve.rate, curve.midpoint, squared_error])
  }

  if fit is :settled(_, errors) {
    numbers.extend([errors.final_height, errors.rate, errors.midpoint])
  }

  "{fit} {numbers.map(number => number.bits())}"
}

test "a fingerprint tells the two zeros apart, and matches a NaN" {
  prints = [0.0, -0.0, F64.nan(), -F64.nan()].map(midpoint => {
    curve = Curve { final_height: 1.0, rate: 1.0, midpoint }
    fingerprint(:unsettled(Attempt { curve, squared_error: 1.0, steps: 1 }))
  })

  expect prints[0] != prints[1] and prints[2] == prints[3]
}
