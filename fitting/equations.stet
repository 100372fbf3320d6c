// One seedling's normal equations, and the 3 by 3 Cholesky solve for a step.
//
// It's all straight-line code, so that a loop over lanes turns each line into vector instructions.
//
// The unknowns a, b and c stand for changes to the final height, the rate and the midpoint, each
// scaled to be a height (see `moved`). So the matrix doesn't depend on the caller's units.

import ../seedlings { Curve }
import ./rows { limited }

pub data Vector { a: F64, b: F64, c: F64 }

// Sums over a seedling's measurements, at some curve. T is an F64, or a row with one for each lane.
pub data Equations<T> {
  squared_error: T,

  // The right side: each derivative times the residual.
  a: T,
  b: T,
  c: T,

  // The matrix's lower half: each derivative times each other.
  aa: T,
  ba: T,
  bb: T,
  ca: T,
  cb: T,
  cc: T,
}

pub inline fn empty<T: Copy>(squared_error: T, zero: T) -> Equations<T> {
  Equations {
    squared_error,
    a: zero,
    b: zero,
    c: zero,
    aa: zero,
    ba: zero,
    bb: zero,
    ca: zero,
    cb: zero,
    cc: zero,
  }
}

// Adds a measurement, given its position on the curve and the share that's grown there.
pub inline fn add(sums: Equations<F64>, x: F64, share: F64, residual: F64) -> Equations<F64> {
  slope = (-share).mul_add(share, share)
  (a, b, c) = (share, slope * x, slope)
  Equations {
    squared_error: residual.mul_add(residual, sums.squared_error),
    a: a.mul_add(residual, sums.a),
    b: b.mul_add(residual, sums.b),
    c: c.mul_add(residual, sums.c),
    aa: a.mul_add(a, sums.aa),
    ba: b.mul_add(a, sums.ba),
    bb: b.mul_add(b, sums.bb),
    ca: c.mul_add(a, sums.ca),
    cb: c.mul_add(b, sums.cb),
    cc: c.mul_add(c, sums.cc),
  }
}

pub inline fn right_side(sums: Equations<F64>) -> Vector {
  Vector { a: sums.a, b: sums.b, c: sums.c }
}

// The curve that a solution of its equations leads to.
//
// The equations only hold nearby. A long leap can beat a poor guess and yet leave every measurement
// on a flat part of the curve, from where no step leads back. So a step may at most halve or double
// the rate, and move the midpoint by 2 / rate.
pub inline fn moved(curve: Curve, step: Vector) -> Curve {
  Curve {
    final_height: curve.final_height + step.a,
    rate: curve.rate + curve.rate * limited(step.b / curve.final_height, -0.5, 1.0),
    midpoint: curve.midpoint - limited(step.c / curve.final_height, -2.0, 2.0) / curve.rate,
  }
}

// The matrix as L * D * L', which is Cholesky's factorization without its square roots. It holds L
// below the diagonal, and the inverse of D.
pub type Factors { ba: F64, ca: F64, cb: F64, inverse: Vector }

// Factors the matrix, with its diagonal multiplied by 1 + damping, as Marquardt does.
pub inline fn factor(sums: Equations<F64>, damping: F64) -> Factors {
  boost = 1.0 + damping
  inverse_a = 1.0 / (sums.aa * boost)

  ba = sums.ba * inverse_a
  inverse_b = 1.0 / (sums.bb * boost - sums.ba * ba)

  ca = sums.ca * inverse_a
  remainder = sums.cb - sums.ca * ba
  cb = remainder * inverse_b
  inverse_c = 1.0 / (sums.cc * boost - sums.ca * ca - remainder * cb)

  Factors { ba, ca, cb, inverse: Vector { a: inverse_a, b: inverse_b, c: inverse_c } }
}

// If this is false, the other methods' answers mean nothing.
pub inline fn Factors.is_positive_definite(self) -> Bool {
  is_positive(@inverse.a) & is_positive(@inverse.b) & is_positive(@inverse.c)
}

inline fn is_positive(x: F64) -> Bool { (x > 0.0) & (x < F64.infinity()) }

// Solves matrix * result = right.
pub inline fn Factors.solve(self, right: Vector) -> Vector {
  half = @forward(right)
  c = half.c * @inverse.c
  b = half.b * @inverse.b - @cb * c
  Vector { a: half.a * @inverse.a - @ba * b - @ca * c, b, c }
}

// v' * inverse(matrix) * v
pub inline fn Factors.inverse_form(self, v: Vector) -> F64 {
  half = @forward(v)
  half.a * half.a * @inverse.a + half.b * half.b * @inverse.b + half.c * half.c * @inverse.c
}

// Solves L * result = right.
inline fn Factors.forward(self, right: Vector) -> Vector {
  b = right.b - @ba * right.a
  Vector { a: right.a, b, c: right.c - @ca * right.a - @cb * b }
}
