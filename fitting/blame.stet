// What both searches for bad readings share: when a reading is out of tolerance, and how many a
// seedling needs before any can be blamed.

import ../seedlings { Curve, Fit, Measurement }
import ./rules

// With fewer usable readings than this, none is blamed.
pub const fewest_readings = 8

// The heights that differ from a curve's by no more than the caller's tolerance.
pub data Band { curve: Curve, tolerance: F64 }

// The band around a fit's curve, or none if it has no curve.
pub inline fn band_around(fit: Fit, tolerance: F64) -> Band? {
  Band { curve: (try fit.attempt()).curve, tolerance }
}

pub inline fn Band.has(self, m: Measurement) -> Bool {
  claim result == rules.is_within(m, @curve, @tolerance)

  distance(m, @curve) <= @tolerance
}

// This counts, where it could stop early, so that its loop is vectorized.
pub simd fn Band.count_outside(self, readings: [Measurement]) -> Int {
  claim result == readings.count(m => not rules.is_within(m, @curve, @tolerance))

  var count = 0
  for m in readings { count += Int(not @has(m)) }
  count
}

pub inline fn distance(m: Measurement, curve: Curve) -> F64 {
  (m.height - curve.height_at(m.day)).abs()
}
