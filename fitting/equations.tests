import random
import ./logistic

const truth = Curve { final_height: 100.0, rate: 0.3, midpoint: 20.0 }
const days = [5.0, 12.0, 18.0, 23.0, 30.0, 38.0]

fn equations_at(curve: Curve) -> Equations<F64> {
  var sums = empty(0.0, 0.0)
  for day in days {
    x = logistic.position(day, curve.rate, curve.midpoint)
    sums = add(sums, x, logistic.share(x), truth.height_at(day) - curve.height_at(day))
  }

  sums
}

test "a solution satisfies the damped equations" (seed: u32) {
  var rng = random.new(seed)
  curve = Curve {
    final_height: 90.0,
    rate: 0.1 + 0.4 * rng.float(),
    midpoint: 12.0 + 16.0 * rng.float(),
  }

  sums = equations_at(curve)
  for damping in [0.0, 0.001, 50.0] {
    factors = factor(sums, damping)
    expect factors.is_positive_definite()

    Vector { a, b, c } = factors.solve(right_side(sums))
    boost = 1.0 + damping
    expect (sums.aa * boost * a + sums.ba * b + sums.ca * c).is_near(sums.a, 1e-10)
    expect (sums.ba * a + sums.bb * boost * b + sums.cb * c).is_near(sums.b, 1e-10)
    expect (sums.ca * a + sums.cb * b + sums.cc * boost * c).is_near(sums.c, 1e-10)
    expect factors.inverse_form(right_side(sums))
      .is_near(a * sums.a + b * sums.b + c * sums.c, 1e-8)
  }
}

// With a wrong derivative, a step would only remove some of the distance, and not nearly all.
test "an undamped step from close by lands on the truth" {
  near = Curve { final_height: 100.01, rate: 0.30003, midpoint: 19.998 }
  sums = equations_at(near)
  landed = moved(near, factor(sums, 0.0).solve(right_side(sums)))
  expect landed.final_height.is_near(truth.final_height, 1e-5)
  expect landed.rate.is_near(truth.rate, 1e-7)
  expect landed.midpoint.is_near(truth.midpoint, 2e-6)
}

test "a matrix that's singular or indefinite is noticed" {
  identity = Equations { ..empty(0.0, 0.0), aa: 1.0, bb: 1.0, cc: 1.0 }
  expect factor(identity, 0.0).is_positive_definite()

  bad = each(
    empty(0.0, 0.0),
    Equations { ..identity, ba: 1.0 },
    Equations { ..identity, cb: 2.0 },
    Equations { ..identity, ca: F64.nan() },
  )

  expect not factor(bad, 0.0).is_positive_definite()
}
