// Checks that healthy seedlings get their least-squares fits, whenever they were measured.

import random
import seedlings { Curve, Measurement }
import ../demo/made_up
import ./least_squares { squared_error }

// Gives each of many seedlings a schedule of its own. The true curve is one of those that a search
// could have found, so a fit that's worse than it isn't the least-squares one, whatever its mark.
fn expect_good_fits(schedule: fn(edit random.Rng) -> List<F64>) {
  var rng = random.new(1), truths = List<Curve>(), batch = List<List<Measurement>>()
  for _ in 0..1000 {
    truth = made_up.curve(edit rng)
    days = schedule(edit rng)
    batch.push(days.map(day => Measurement { day, height: truth.height_at(day) + rng.normal() }))
    truths.push(truth)
  }

  fits = seedlings.fit(batch)
  worse = List.filled_by(batch.size, i => i).filter(i => {
    found = fits[i].attempt() else panic("every healthy seedling should get a curve")
    not (squared_error(found.curve, batch[i]) <= squared_error(truths[i], batch[i]))
  })

  expect worse == []

  // A few schedules miss nearly all of a seedling's growth.
  expect fits.count(fit => fit is :settled(_, _)) >= 990
}

// Days a step apart, from 0 until `end`.
fn regular(step: F64, end: F64) -> List<F64> {
  var days = List<F64>(), day = 0.0
  while day < end {
    days.push(day)
    day += step
  }

  days
}

test "healthy seedlings get good fits, however long before or after the season they're measured" {
  expect_good_fits((edit rng) => {
    step = 0.5 + 1.5 * rng.float()
    var days = regular(step, 20.0 + 10.0 * rng.float())
    for _ in 0..1 + rng.below(2) { days.push(60.0 + 600.0 * rng.float()) }
    if rng.chance(0.3) { days.push(-200.0 * rng.float()) }
    days
  })
}

// Adds a visit's readings, which may be from a hundredth of a second to a quarter of an hour apart.
fn add_visit(edit rng: random.Rng, edit days: List<F64>, day: F64, readings: Int) {
  interval = if rng.chance(0.1) { 0.0 } else { (10.0).pow(-2.0 - 5.0 * rng.float()) }
  for i in 0..readings { days.push(day + F64(i) * interval) }
}

test "healthy seedlings get good fits, however many readings are bunched into a visit" {
  most_readings = each(3, 12)
  expect_good_fits((edit rng) => {
    var days = List<F64>()
    for day in regular(4.0 + 6.0 * rng.float(), 45.0) {
      readings = 1 + rng.below(most_readings)
      add_visit(edit rng, edit days, day, readings)
    }

    days
  })
}

test "healthy seedlings get good fits, though most of their readings are from one visit" {
  expect_good_fits((edit rng) => {
    var days = regular(3.0 + 4.0 * rng.float(), 45.0)
    (day, readings) = (40.0 * rng.float(), 20 + rng.below(20))
    add_visit(edit rng, edit days, day, readings)
    days
  })
}
