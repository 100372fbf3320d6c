// Builds one seedling's readings, for the tests.

import random
import seedlings { Curve, Measurement }
import ../demo/made_up

pub fn measured(days: [F64], heights: [F64]) -> List<Measurement> {
  require days.size == heights.size

  List.filled_by(days.size, i => Measurement { day: days[i], height: heights[i] })
}

// Days that start at 0, and are evenly spaced.
pub fn days_apart(apart: F64, count: Size) -> List<F64> {
  List.filled_by(count, i => apart * F64(i))
}

pub fn evenly(apart: F64, heights: [F64]) -> List<Measurement> {
  measured(days_apart(apart, heights.size), heights)
}

// Readings with no noise.
pub fn on_curve(curve: Curve, days: [F64]) -> List<Measurement> {
  days.map(day => Measurement { day, height: curve.height_at(day) })
}

// A healthy seedling, with no bad reading.
pub const bean = evenly(3.0, [1.4, 5.2, 9.1, 21.8, 37.9, 58.7, 72.6, 83.5, 86.4, 89.3])

// The bean, with other heights on some days.
pub fn misread_bean(changes: [(Int, F64)]) -> List<Measurement> {
  var readings = copy bean
  for (day, height) in changes { readings[day / 3].height = height }
  readings
}

// These two were measured by hand at harvest. The sunflower's frame on day 24 reads 0, and the
// pea's decimal point slipped on day 15.
pub const days_to_harvest = [0.0, 3.0, 6.0, 9.0, 12.0, 15.0, 18.0, 21.0, 24.0, 45.0]

pub const sunflower =
  measured(days_to_harvest, [1.3, 1.5, 0.6, 4.1, 12.1, 22.6, 37.2, 56.1, 0.0, 162.6])

pub const pea =
  measured(days_to_harvest, [3.0, 2.7, 5.2, 9.6, 27.9, 468.0, 74.2, 95.8, 112.6, 146.4])

// Any seedling at all, which may then have bad readings too.
pub fn any_misread(edit rng: random.Rng) -> List<Measurement> {
  var readings = made_up.any_seedling(edit rng)
  if rng.chance(0.5) { made_up.drop_frames(edit rng, edit readings) }
  if rng.chance(0.5) and readings.size > 0 { made_up.slip_decimal_point(edit rng, edit readings) }

  holes = [0.0, 0.0, 0.05, 0.4][rng.below(4)]
  for edit m in readings {
    if rng.chance(holes) { m.height = [F64.nan(), F64.infinity()][rng.below(2)] }
    if rng.chance(holes) {
      m.day = [F64.nan(), F64.infinity(), -F64.infinity()][rng.below(3)]
    }
  }

  readings
}

const tolerances = [5e-324, 1e-6, 3.0, 10.0, 10.0, 10.0, 60.0, 1e300, F64.infinity()]

pub fn any_tolerance(edit rng: random.Rng) -> F64 { tolerances[rng.below(tolerances.size)] }
