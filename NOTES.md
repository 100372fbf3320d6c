# Notes

## Open questions
- The spec doesn't say whether a seedling with too little data for error bars should still get a
  curve. It gets none, since a curve through three points fits them exactly and says nothing about
  how wrong it is.

## Rules that must always hold
1. My seedling gets the same result, to the last bit, as the plain version gives it alone, whichever
   plants share its batch and wherever it comes in the list.
2. A step that is accepted never makes my seedling's fit worse.
3. A fit that didn't settle is marked, and never comes with error bars.
4. A seedling with too little data for error bars is marked.
5. A settled fit is a least-squares fit, and its error bars are honest: the truth is within one
   standard error about two times in three.
6. I get one result for each seedling, in order, and one bad seedling can't crash or hang the batch.
