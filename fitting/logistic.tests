expect share(0.0) == 0.5

test "it agrees with the library's exponential over its whole range" {
  for i in -30_000..=30_000 {
    x = F64(i) / 100.0
    expected = 1.0 / (1.0 + (-x).exp())

    // ln_2 is rounded, so the error grows with x, though by less than x's own rounding adds.
    expect (share(x) / expected - 1.0).abs() <= (3.0 + x.abs() / 4.0) * F64.epsilon()
  }
}

test "it's flat far from the midpoint" {
  far = each(301.0, 1e4, 1e300, F64.infinity())
  expect share(position(far, 1.0, 0.0)) == 1.0
  expect 0.0 < share(position(-far, 1.0, 0.0)) < 1e-130
}

test "it's a share, or else a NaN came in" (day: F64, rate: F64, midpoint: F64) {
  result = share(position(day, rate, midpoint))
  expect if (rate * (day - midpoint)).is_nan() { result.is_nan() } else { 0.0 < result <= 1.0 }
}

test "a day that's in range needs no limit" (day: F64, rate: F64, midpoint: F64) {
  is_unchanged = position(day, rate, midpoint) == unlimited_position(day, rate, midpoint)
  expect is_in_range(day, rate, midpoint) == is_unchanged
}
