// Made-up seedlings, for the demo, the benchmark and the tests.

import random
import seedlings { Curve, Measurement }

pub const days_in_season = 40

// A curve that does most of its growing within the season.
pub fn curve(edit rng: random.Rng) -> Curve {
  Curve {
    final_height: 60.0 + 140.0 * rng.float(),
    rate: 0.18 + 0.3 * rng.float(),
    midpoint: 12.0 + 14.0 * rng.float(),
  }
}

// One measurement a day, at any time in the morning, with normal errors of the given size.
pub fn measure(edit rng: random.Rng, truth: Curve, noise: F64) -> List<Measurement> {
  List.filled_by(days_in_season, number => {
    day = F64(number) + 0.25 * rng.float()
    height = truth.final_height / (1.0 + (-truth.rate * (day - truth.midpoint)).exp())
    Measurement { day, height: height + noise * rng.normal() }
  })
}

pub const camera_days = 20
pub const harvest_day = 45.0

// One measurement a day while a camera follows it, and a last one at harvest.
pub fn measure_to_harvest(edit rng: random.Rng, truth: Curve, noise: F64) -> List<Measurement> {
  List.filled_by(camera_days + 1, number => {
    day = if number < camera_days { F64(number) } else { harvest_day }
    Measurement { day, height: truth.height_at(day) + noise * rng.normal() }
  })
}

// A season as a laboratory might record it, in which one seedling in twenty has a mishap.
pub fn season(seed: Int, count: Size) -> List<List<Measurement>> {
  var rng = random.new(seed)
  List.filled_by(count, _ => {
    truth = curve(edit rng)
    var measurements = measure(edit rng, truth, 2.0)
    if rng.chance(0.05) { spoil(edit rng, edit measurements) }
    measurements
  })
}

// A season that's less tidy. One seedling in five has missed a few measurements, one in ten has
// them out of order, and one in twenty has had a mishap.
pub fn untidy_season(seed: Int, count: Size) -> List<List<Measurement>> {
  var rng = random.new(seed)
  List.filled_by(count, _ => {
    truth = curve(edit rng)
    var measurements = measure(edit rng, truth, 2.0)
    if rng.chance(0.2) {
      for _ in 0..2 + rng.below(4) { _ = measurements.remove(rng.below(measurements.size)) }
    }

    if rng.chance(0.05) {
      mishaps = [Mishap.dead, :stunted, :cut_short, :camera_failed]
      mishap = mishaps[rng.below(mishaps.size)]
      suffer(edit rng, edit measurements, mishap)
    }

    if rng.chance(0.1) { rng.shuffle(edit measurements) }
    measurements
  })
}

type Mishap = cut_short | overlooked | dead | stunted | ruler_upside_down | camera_failed

pub fn spoil(edit rng: random.Rng, edit measurements: List<Measurement>) {
  mishap = Mishap.all[rng.below(Mishap.all.size)]
  suffer(edit rng, edit measurements, mishap)
}

fn suffer(edit rng: random.Rng, edit measurements: List<Measurement>, mishap: Mishap) {
  match mishap {
    :cut_short => measurements.truncate(rng.below(measurements.size))
    :overlooked => measurements.retain(_ => rng.chance(0.5))
    :dead => for edit m in measurements { m.height = 0.0 }
    :stunted => for edit m in measurements { m.height = 3.0 + rng.normal() }
    :ruler_upside_down => for edit m in measurements { m.height = 200.0 - m.height }
    :camera_failed => measurements[rng.below(measurements.size)].height = F64.nan()
  }
}

// One height is ten times too large.
pub fn slip_decimal_point(edit rng: random.Rng, edit measurements: [Measurement]) {
  measurements[rng.below(measurements.size)].height *= 10.0
}

// Each frame has one chance in twenty of reading 0.
pub fn drop_frames(edit rng: random.Rng, edit measurements: [Measurement]) {
  for edit m in measurements {
    if rng.chance(0.05) { m.height = 0.0 }
  }
}

const odd_numbers = [
  0.0,
  -0.0,
  1.0,
  -1.0,
  5e-324,
  1e-160,
  1e155,
  1e300,
  F64.max_value(),
  F64.min_value(),
]

// A seedling of up to 140 measurements, which may be healthy, spoiled, shuffled or absurd.
pub fn any_seedling(edit rng: random.Rng) -> List<Measurement> {
  // The way of sorting changes after 128.
  if rng.chance(0.05) {
    size = 117 + rng.below(24)
    return any_of_size(edit rng, size)
  }

  truth = curve(edit rng)
  var measurements = measure(edit rng, truth, [0.0, 2.0, 30.0][rng.below(3)])
  if rng.chance(0.3) { spoil(edit rng, edit measurements) }
  if rng.chance(0.2) { measurements.append(measure(edit rng, truth, 2.0)) }
  if rng.chance(0.3) { rng.shuffle(edit measurements) }
  if rng.chance(0.3) { measurements.truncate(rng.below(12)) }
  add_oddities(edit rng, edit measurements)
  measurements
}

// A seedling that was measured many times a day. It may be in order, shuffled or absurd, and its
// days may be whole numbers, so that many of them tie.
pub fn any_of_size(edit rng: random.Rng, size: Size) -> List<Measurement> {
  truth = curve(edit rng)
  has_whole_days = rng.chance(0.3)
  var measurements = List.filled_by(size, number => {
    time = F64(days_in_season) * F64(number) / F64(size)
    day = if has_whole_days { time.floor() } else { time }
    Measurement { day, height: truth.height_at(day) + 2.0 * rng.normal() }
  })

  if rng.chance(0.6) { rng.shuffle(edit measurements) }
  add_oddities(edit rng, edit measurements)
  measurements
}

// Replaces none, a few or all of the numbers with odd ones.
fn add_oddities(edit rng: random.Rng, edit measurements: [Measurement]) {
  oddness = [0.0, 0.0, 0.05, 1.0][rng.below(4)]
  for edit m in measurements {
    if rng.chance(oddness) { m.day = odd_numbers[rng.below(odd_numbers.size)] }
    if rng.chance(oddness) { m.height = odd_numbers[rng.below(odd_numbers.size)] }
  }
}
