// Large batches with bad readings, which spoiled.stet times and check_spoiled.stet checks.

import random
import seedlings { Curve, Measurement }
import ../demo/made_up

pub const tolerance = 10.0

pub data Season {
  name: Text,
  truths: List<Curve>,
  batch: List<List<Measurement>>,
  trusted_days: List<F64> = [],  // A season that has these is fitted both with and without them.
}

// Healthy seedlings that are measured daily. Each season spoils them in another way.
pub fn daily() -> List<Season> {
  [
    spoiled("clean", (edit _rng, edit _readings) => {}),
    spoiled("slipped decimal points", (edit rng, edit readings) => {
      made_up.slip_decimal_point(edit rng, edit readings)
    }),
    spoiled("slipped on the last day", (edit _rng, edit readings) => {
      readings[readings.size - 1].height *= 10.0
    }),
    spoiled("dropped frames", (edit rng, edit readings) => {
      made_up.drop_frames(edit rng, edit readings)
    }),
  ]
}

fn spoiled(name: Str, spoil: fn(edit random.Rng, edit List<Measurement>)) -> Season {
  var rng = random.new(2027)
  truths = List.filled_by(50_000, _ => made_up.curve(edit rng))
  batch = truths.map(truth => {
    var readings = made_up.measure(edit rng, truth, 2.0)
    spoil(edit rng, edit readings)
    readings
  })

  Season { name, truths, batch }
}

// Each seedling has one slip. It may fall on a trusted day too, where it costs the search the most.
pub fn with_trusted_days() -> List<Season> {
  [
    slipped("twenty days and a harvest", [made_up.harvest_day], made_up.measure_to_harvest),
    slipped("forty days", [10.0, 20.0, 30.0], made_up.measure),
  ]
}

fn slipped(
  name: Str,
  trusted_days: [F64],
  measure: fn(edit random.Rng, Curve, F64) -> List<Measurement>,
) -> Season {
  var rng = random.new(2027), season = Season { name, truths: [], batch: [], trusted_days }
  for _ in 0..50_000 {
    truth = made_up.curve(edit rng)
    var readings = measure(edit rng, truth, 2.0)
    for edit m in readings { m.day = m.day.floor() }
    made_up.slip_decimal_point(edit rng, edit readings[..readings.size - 1])
    season.truths.push(truth)
    season.batch.push(readings)
  }

  season
}

pub const blip_position = 48

// These seedlings are the longest that the rule on lone culprits covers. A camera reads each 195
// times in its first week, with one blip, and then a ruler takes over.
pub fn with_blips() -> Season {
  var rng = random.new(2027)
  var season = Season { name: "200 readings with a blip", truths: [], batch: [] }
  days = List.filled_by(195, i => F64(i) / 28.0) + [14.0, 21.0, 28.0, 35.0, 42.0]
  for _ in 0..2000 {
    truth = made_up.curve(edit rng)
    var readings = days.map(day => {
      Measurement { day, height: truth.height_at(day) + 2.0 * rng.normal() }
    })

    readings[blip_position].height += 20.0
    season.truths.push(truth)
    season.batch.push(readings)
  }

  season
}

// One reading in twenty is bad, and most of the good ones are on trusted days.
pub fn one_long_seedling() -> Season {
  var rng = random.new(1)
  truth = made_up.curve(edit rng)
  readings = List.filled_by(100_000, _ => {
    day = F64(made_up.days_in_season) * rng.float()
    height = truth.height_at(day) + 2.0 * rng.normal()
    bad_heights = [0.0, 10.0 * height, 1e300]
    Measurement { day, height: if rng.chance(0.05) { bad_heights[rng.below(3)] } else { height } }
  })

  trusted_days = readings.filter(m => m.height.is_near(truth.height_at(m.day), 4.0)).map(m => m.day)
  Season { name: "100,000 readings", truths: [truth], batch: [readings], trusted_days }
}
