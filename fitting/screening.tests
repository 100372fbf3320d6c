import random
import ../seedlings { Curve }
import ../demo/made_up
import ../tests/readings { days_apart, on_curve }

test "days that tie are in order" {
  flat = Curve { final_height: 1.0, rate: 1.0, midpoint: 2.0 }
  expect is_in_order(on_curve(flat, [0.0, -0.0, 1.0, 2.0, 2.0]))
  expect not is_in_order(on_curve(flat, [2.0, 0.0, -0.0, 2.0, 1.0]))
}

test "a seedling is refused for the first reason that applies" {
  flat = Curve { final_height: 0.0, rate: 1.0, midpoint: 2.0 }
  expect refusal(on_curve(flat, [1.0, F64.nan()])) == :not_finite(1)
  expect refusal(on_curve(flat, [1.0, 2.0, 3.0])) == :too_little_data
  expect refusal(on_curve(flat, [1.0, 2.0, 3.0, 3.0])) == :never_emerged
  expect refusal(on_curve(Curve { ..flat, final_height: 1.0 }, [1.0, 2.0, 3.0, 3.0])) is none
}

test "a glance never contradicts a full look" (seed: u32) {
  var rng = random.new(seed)
  for _ in 0..20 {
    measurements = made_up.any_seedling(edit rng)
    seen = glance(measurements)
    if seen is :doubtful { continue }
    expect refusal(measurements) is none and is_in_order(measurements) == (seen is :in_order)
  }
}

test "a glance misses no measurement, and is enough for a healthy seedling" {
  curve = Curve { final_height: 10.0, rate: each(1.0, -1.0), midpoint: 2.0 }
  healthy = on_curve(curve, days_apart(1.0, each(5..14)))
  expect glance(healthy) == :in_order

  for i in 0..healthy.size {
    for bad in [F64.nan(), F64.infinity(), -F64.infinity()] {
      var bad_day = copy healthy, bad_height = copy healthy
      bad_day[i].day = bad
      bad_height[i].height = bad
      expect glance(bad_day) == :doubtful and glance(bad_height) == :doubtful
    }
  }

  for i in 1..healthy.size {
    var swapped = copy healthy
    swapped.swap(i - 1, i)
    expect glance(swapped) == :out_of_order
  }
}
