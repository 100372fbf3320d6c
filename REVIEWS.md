# Reviews

## 2027-01-06, at 00febc9
I called the built library on seedlings made from the demo's known curves, mostly 10,000 at a time.
Below, the noise is 2 mm and the tolerance is 10.
- `fit`: some 35 schedules, units and kinds of noise, including Unix times, many readings on one day
  and a million readings, and `max_steps` up to 2^56. It matched the plain version bit for bit in
  600,000 fits of mixed and odd seedlings. I found no bug in it.
- `fit_robustly`: slipped decimal points, zeros, 9999, a stuck camera and mistyped days, with and without
  trusted days, and in reverse order. I compared its results with deleting just the bad readings. I also
  tried 100,000 readings with every day trusted. Nothing panicked or hung.

### Bugs
**1. A seedling that's still growing loses its latest good readings, and settles far too low.**
- Input: `fit_robustly` on days 0 to 19, where only day 14's frame is bad. The heights are 0, 3.3, -2.6,
  1.1, 1.7, 0.9, 2.5, 3.8, 6.1, 7.0, 8.4, 16.2, 20.6, 26.6, 0, 35.0, 42.5, 57.9, 67.1, 74.8.
- Right: a mark, with no error bars, and days 17 to 19 kept. The true final height is 135.8, and with
  day 14 deleted the fit is inconclusive, at 131.6.
- Seen: it sets aside [14, 17, 18, 19], and is **settled at 53.6 ± 6.4**. The plant had been measured
  taller than that on three days in a row, and was still rising.
- Likewise for 3.7, -0.8, -0.8, 1.8, -1.7, -1.7, 1.2, 0.2, 0.9, 3.1, 5.6, 6.6, 15.4, 21.1, 29.1, 36.4,
  52.6, 71.9, 86.1, 1012. It sets aside [16, 17, 18, 19], and settles at 48.1 ± 7.7. The truth is 148.4,
  and without the last reading it's inconclusive, at 152.9.
- README.md says that with one bad reading in twenty evenly spaced ones, a good one was blamed for "none
  of 10,000". That holds on days 0, 2, … 38. On days 0 to 19, with one slipped decimal point each, it's
  35 of 10,000, and 20 of those settle over ten standard errors from the truth. The warnings about a lone
  late reading and about seedlings that have barely emerged don't cover these.

**2. The order of one day's readings decides whether a seedling is rescued.** This is minor, since the
result is marked.
- Input: `fit_robustly` on three readings on each of days 7, 14, 21, 28 and 35. The heights are
  0, 1.4, -1.9; -1.7, -0.6, 3.9; 32.5, 334, 31.5; 152.5, 150.2, 150.8; 185.3, 182.9, 186.6.
- Right: the 334 is set aside, and it's settled at 187.0 ± 1.2. That's what it returns if the 334 is
  listed before the 32.5, and NOTES.md says that order matters as little as it does to `fit`.
- Seen: it's erratic, at 168.2, with nothing set aside. With three or four readings at each weekly visit
  and one slip, reversing the list gives or takes away the bars of 14 to 19 seedlings in 10,000.

### For the owner to decide
These keep to the written rules, or are gaps that README.md or NOTES.md names, but could hurt a user.
- **A wrong harvest usually settles, even if it isn't trusted.** With twenty daily readings and a harvest
  that's ten times too large, 59% settle at over five times their true height, and 72% if it's trusted.
  README.md warns only about trusted ones.
- **A slip in the last camera reading can pass for a spurt.** On days 0 to 19 and 45, take 1.4, -0.7, 1.5,
  -0.8, 1.3, -1, 1.1, -0.4, 1.1, -3.1, -0.4, 0.2, 2.3, 1.8, 2.6, 7.1, 5.1, 6.6, 11.6, 115, 124.1. Nothing
  is set aside, and the rate settles at 4.8 ± 0.5, where the truth is 0.31. Trusting day 45 doesn't help.
- **Weekly readings fare worse than README.md's figures suggest.** With twenty of them and one slip, a good
  reading is blamed for 1.5% of seedlings. With eight, and day 21's ten times too small, over a fifth
  settle with a parameter that's more than ten standard errors out.
- **One plain dropped frame can be missed.** Weekly from day 0, the heights 1, 2.9, 1.4, 25.8, 79.3, 0,
  104.1, 105.1, 103.7, 101.6, 103.6, 104.4 are erratic, though without the 0 they settle at 103.8 ± 0.6.
  With the 0 on that day, about one seedling in 22 is missed.
- **Trusting a good harvest can cost a rescue,** though I saw that at most 7 times in 10,000. On days 0, 3,
  … 24 and 45, the heights 3.4, 5.4, 0, 17.6, 32, 0, 72.6, 0, 91.7, 93.9 settle at 94.4 ± 2.9 without
  [5, 7]. With day 45 trusted they're erratic, though the ticket says that bad readings on other days
  are still set aside.
- **One guess isn't always enough.** Measured daily for a year from day 20, 156 of 10,000 healthy seedlings
  are `not_growing`. With ten readings during growth, and then one a minute for ten days from day 50,
  179 of 500 are unsettled, and `fit_robustly` takes 27 s over that batch, where `fit` takes 1 s.
- **Young batches and pot rims give wrong heights with no mark,** as README.md says. After ten days, 47 of
  the 52 that settle are over ten standard errors out. With a rim of 10 mm, 31% of a full season are.

### What's called proved
The rules in README.md match their claims, but it left out two gaps, which it now names. The claims
share `height_at` with the code, and none ties it to the curve that's fitted. They also take the test
for `undetermined` from the code.
