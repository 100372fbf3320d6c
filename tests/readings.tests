// Builds one seedling's readings, for the tests.

import seedlings { Curve, Measurement }

pub fn measured(days: [F64], heights: [F64]) -> List<Measurement> {
  require days.size == heights.size

  List.filled_by(days.size, i => Measurement { day: days[i], height: heights[i] })
}

// Days that start at 0, and are evenly spaced.
pub fn days_apart(apart: F64, count: Size) -> List<F64> {
  List.filled_by(count, i => apart * F64(i))
}

pub fn evenly(apart: F64, heights: [F64]) -> List<Measurement> {
  measured(days_apart(apart, heights.size), heights)
}

// Readings with no noise.
pub fn on_curve(curve: Curve, days: [F64]) -> List<Measurement> {
  days.map(day => Measurement { day, height: curve.height_at(day) })
}

// A healthy seedling, with no bad reading.
pub const bean = evenly(3.0, [1.4, 5.2, 9.1, 21.8, 37.9, 58.7, 72.6, 83.5, 86.4, 89.3])

// The bean, with other heights on some days.
pub fn misread_bean(changes: [(Int, F64)]) -> List<Measurement> {
  var readings = copy bean
  for (day, height) in changes { readings[day / 3].height = height }
  readings
}
