# Notes

## Rules that must always hold
1. I get one result for each seedling, in order, and one bad seedling can't crash or hang the batch.
   My seedling's result, with any positions that are set aside, is the same to the last bit whichever
   plants share its batch and wherever it comes in the list. From `fit`, it's the plain version's.
2. A step that is accepted never makes my seedling's fit worse.
3. A fit that didn't settle is marked, and never comes with error bars.
4. A seedling with too little data for error bars is marked, and gets no curve.
5. A settled fit is the least-squares fit near its one guess, and its error bars are standard errors.
   They hold the truth about two times in three with many measurements, and as often as Student's t
   says with few. README.md gives the limits.
6. If my seedling has error bars, it was measured at least two standard errors past its midpoint, and
   its rate is known to within a quarter. It's inconclusive only if it fails one of those two tests,
   and no earlier mark applies.

`fit_robustly` chooses which readings to fit. Rules 2 to 6 hold of the ones that it keeps, apart from
the mark `erratic`. It also has these:

7. If I delete the readings that were set aside and use `fit`, I get the same result to the last bit,
   apart from the mark `erratic`, which `fit` never gives.
8. If it gives error bars, every reading that it kept is within tolerance of that curve, even a
   trusted one. No usable reading that's within tolerance of the returned curve is set aside.
9. A reading that holds a NaN or an infinity is always set aside. Usable ones are set aside only if
   the fit of them all leaves one out of tolerance, there are at least eight, at most one in five
   goes, and the rest settle.
10. A usable reading on a trusted day is never set aside. It has the same weight as any other, and
    counts among the usable readings in rule 9. A seedling with no such reading gets the same result
    and positions, to the last bit, as when no day is trusted.
11. Suppose that my seedling has 8 to 200 usable readings, and the curve of them all leaves some out of
    tolerance. If a lone culprit (see README.md) gives a settled fit, I get error bars, and exactly one
    usable reading is set aside, which is such a culprit. If it has lone culprits and they all give
    inconclusive fits, none is set aside, and it's marked as when no set is found.

## Other rules that a user would notice
- A search has settled when an undamped step would remove less than 1e-8 of the squared error, or
  would move the curve by less than 1e-9 of its final height.
- `max_steps` counts rejected steps too. With 0, the curve is the starting guess. Where the growth
  falls in a gap between measurements, a few searches need more than 100, and come back unsettled.
- A step at most halves or doubles the rate, and moves the midpoint by at most 2 / rate. So the guess
  decides whether the rate is positive or negative.
- Rule 6's tests are `midpoint + 2 * error <= latest day` and `4 * error <= rate`, in floats, on the
  numbers that a settled fit returns. So a fit whose midpoint is on its latest day, to within
  rounding, may go either way.
- A fit is undetermined if noise of a millionth of its final height would give the final height or the
  rate a standard error as large as itself, or the midpoint one of 1 / rate. It's judged where the
  search stopped.
- Heights that are only noise around a constant are inconclusive up to about one time in four. They
  settle about one time in 100 with four measurements, and one in 10,000 with eight.
- Heights with no noise get error bars near zero, which leave out the stopping rule's own 1e-9.
- Negative heights are fitted like any others, since noise can put a small seedling below zero.
- Measurements are sorted by day first, so their order only matters among those of the same day, and
  then only through rounding and the starting guess.
- Heights whose squares overflow or vanish (beyond about 1e154, or under about 1e-158) come back
  undetermined or unsettled, and the curve that comes with such a mark may hold a NaN.
- Each core needs 128 to 256 bytes of scratch space for each measurement of its longest seedling, and
  up to 128 more if seedlings that long are out of order. Looking for a lone culprit takes up to
  0.7 MB more.
- `fit_robustly` makes several fits of a seedling that has bad readings, and may make one more for
  each reading. `max_steps` limits each one, and `steps` counts only those of the returned fit.
- Where several lone culprits give settled fits, the one that the search for a set blames by itself
  goes. If it blames none or several, the one whose fit has the least squared error goes.
- Where there's no lone culprit, or over 200 usable readings, that search has the last word. The set
  that it finds needn't be the smallest.
- Trusted readings steer that search. So trusting one that would have stayed anyway can change which
  lone culprit goes.
- No reading is within tolerance of a curve whose height on that day is a NaN.
- Days are compared with trusted days as numbers, so 0 and -0 are the same day.
