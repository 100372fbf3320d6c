test "a day is trusted if it equals a finite entry" (picks: List<u8>) {
  days = [
    0.0,
    -0.0,
    5e-324,
    -3.0,
    45.0,
    45.00000000000001,
    F64.nan(),
    F64.infinity(),
    -F64.infinity(),
  ]
  given = picks.map(pick => days[pick % days.size])
  trusted = TrustedDays(given)
  for day in days {
    expect trusted.has(day) == (day.is_finite() and given.any(entry => entry == day))
  }
}

expect TrustedDays([-0.0]).has(0.0) and TrustedDays([0.0]).has(-0.0)
