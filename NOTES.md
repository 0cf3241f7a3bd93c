# Notes

## Open questions for the owner
SPEC.md is silent on these. Each has been decided as it says here, and can be changed.

1. **How many rivals are too few?** Fewer than three. With one or two, a grower could come close to
   a named rival's price. One of the three may still have sold nearly all of the stems, and the
   benchmark is shown then too.
2. **Whose turnover weights a product?** Both weeks' equally (a chained Törnqvist index). With the
   earlier week's alone, the index creeps upward whenever a price dips in a glut and recovers.
3. **What is a product?** A variety, a stem length and a quality. The grower and the day aren't part
   of it, so its weekly price can move when a dearer grower supplies more of it.
4. **What if a family sold nothing for a week or a season?** Its next week is compared with the last
   one in which it did sell, so that a closed week loses no price change.
5. **May growers see the index?** No. In a thin market it would give away the price that a withheld
   benchmark hides.

## Rules that must always hold
1. Only products that were sold in both weeks affect the link between them.
2. A change of mix alone never moves the index.
3. The products that moved the index add up to exactly its change.
4. My own lots are never in my benchmark, and it's withheld when fewer than three rivals sold.
5. No other grower sees my lots.
6. Stem totals agree exactly at every level.
7. A batch of sales counts whole and once, or not at all, however often it's sent.
