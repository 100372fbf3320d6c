test "a curve rises from nothing, through half its height, to all of it" {
  curve = Curve { final_height: 80.0, rate: 0.25, midpoint: 20.0 }
  expect curve.height_at(-200.0).is_near(0.0, 1e-12)
  expect curve.height_at(20.0) == 40.0
  expect curve.height_at(24.0).is_near(58.48468629040039, 1e-12)
  expect curve.height_at(200.0) == 80.0
}
