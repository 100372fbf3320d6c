// The logistic function in plain arithmetic, with no call, table or branch, so that a loop over
// lanes can hold it.

// Beyond this the curve is flat to within 1e-130. Stopping here keeps the exponential in range, and
// keeps its square clear of the subnormal numbers, which are very slow.
const farthest = 300.0

const ln_2 = 0.6931471805599453
const log2_e = 1.4426950408889634

// Adding 1.5 * 2^52 rounds a number to an integer, and leaves that in the sum's low bits. The 1023
// is the bias of a float's exponent.
const rounder = 6755399441055744.0 + 1023.0

// Where a day falls on the standard curve, which is half grown at 0. A NaN stays a NaN.
pub inline fn position(day: F64, rate: F64, midpoint: F64) -> F64 {
  x = unlimited_position(day, rate, midpoint)
  raised = if x < -farthest { -farthest } else { x }
  if raised > farthest { farthest } else { raised }
}

// Whether a day's position is `unlimited_position`. If two days' are, so are all those between.
pub inline fn is_in_range(day: F64, rate: F64, midpoint: F64) -> Bool {
  unlimited_position(day, rate, midpoint).abs() <= farthest
}

pub proof fn range_has_no_gaps(first: F64, day: F64, last: F64, rate: F64, midpoint: F64) {
  require first <= day <= last,
    is_in_range(first, rate, midpoint),
    is_in_range(last, rate, midpoint)
  claim identical(position(day, rate, midpoint), unlimited_position(day, rate, midpoint))

  prove is_in_range(day, rate, midpoint)
}

pub inline fn unlimited_position(day: F64, rate: F64, midpoint: F64) -> F64 {
  rate * (day - midpoint)
}

// The share of its final height that a seedling has at a `position`, which is 1 / (1 + e^-x).
pub inline fn share(x: F64) -> F64 {
  // e^-x is 2^n * e^-rest, where n is an integer and rest is at most ln(2) / 2 in size.
  rounded = x.mul_add(-log2_e, rounder)
  rest = (rounded - rounder).mul_add(ln_2, x)

  // Only a NaN fails this test, and `rest` passes that on. The test is cheaper than the one that
  // `bits` makes otherwise.
  number = if rounded > 0.0 { rounded } else { 0.0 }
  power_of_two = F64.from_bits(number.bits() <<% 52)

  // e^-rest is falling / rising, by the Padé approximation of degree 6. A ratio suits us, because
  // its division merges with the curve's own.
  square = rest * rest
  even = (square + 840.0).mul_add(square, 75600.0).mul_add(square, 665280.0)
  odd = square.mul_add(42.0, 10080.0).mul_add(square, 332640.0)
  rising = odd.mul_add(rest, even)
  falling = odd.mul_add(-rest, even)

  rising / falling.mul_add(power_of_two, rising)
}
