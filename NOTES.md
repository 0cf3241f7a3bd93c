# Notes

## Open questions for the owner
SPEC.md is silent on these. Each has been decided as it says here, and can be changed.

1. **How many rivals are too few?** Fewer than three. With one or two, a grower could come close to
   a named rival's price. One of the three may still have sold nearly all of the stems, and the
   benchmark is then that rival's price: 20,000 stems at 0.437, beside two lots of 20, show as 0.4370.
   It could be withheld when one rival has more than a set share.
2. **Whose turnover weights a product?** Both weeks' equally (a chained Törnqvist index). With the
   earlier week's alone, the index creeps upward whenever a price dips in a glut and recovers.
3. **What is a product?** A variety, a stem length and a quality. The grower and the day aren't part
   of it, so its weekly price can move when a dearer grower supplies more of it. If two growers keep
   to 0.40 and 0.60, and the dearer goes from a tenth of the stems to nine tenths, the index rises
   38%. If that's a change of mix too, the grower could be matched as well, with fewer matches.
4. **What if a family sold nothing for a week or a season?** Its next week is compared with the last
   one in which it did sell, so that a closed week loses no price change. A nearly closed one can:
   if its only lot matches nothing, a doubling from the week before to the week after never shows.
   The chain could pass over such a week.
5. **May growers see the index?** No. In a thin market it would give away the price that a withheld
   benchmark hides.
6. **Should a benchmark be coarser, or wait for the day's last batch?** It does neither, and a grower
   can often work out a single rival's lot, though not whose it is, by reading the benchmark before
   and after the batch that adds it. With four rivals' lots of 50 to 1,000 stems, in fifties, that
   gave the fourth's exact price and stems on 68 days out of 100. Waiting until the day is closed
   would stop that, and fewer places in the price and the premium would make it harder.
7. **Should `/healthz` fail while the database is down?** It stays 200, while other routes give 503.
   If it failed, a load balancer would drop a copy that's cut off, but also every copy in an outage.

## Rules that must always hold
1. Only products that were sold in both weeks affect the link between them.
2. A change in the mix of products alone never moves the index.
3. The products that moved the index add up to exactly its change.
4. My own lots are never in my benchmark, and it's withheld when fewer than three rivals sold.
5. No other grower sees my lots, or any trace of them beyond a benchmark that's shown.
6. Stem totals agree exactly at every level.
7. A batch of sales counts whole and once, or not at all, however often it's sent.
8. A token that's ended or replaced starts nothing more, even by a request that was left open. Work
   that had already reached the database may finish.

## Other rules that a user would notice
- No week is final. A late batch, a withdrawal or moving a variety to another family revises the
  index, the totals and the benchmarks at once, and the current week is shown as far as it has gone.
- All loads wait while a variety is moved, which takes about 25 s for each million of its lots. A load
  that has waited 30 s gets a 503, and can be sent again. If 14 wait on one copy, they hold all of
  its connections and its reads wait too, unless SQL_POOL is raised.
- The index is 100 in the family's first week with sales, or the first from `base` on. That week is
  compared with none. Its own page of movers doesn't depend on `base`.
- A week in which the family sold nothing isn't listed, and its page of movers is a 404.
- If no product matches, the index stays level and `change_percent` is null.
- An index of over about 900 trillion is shown as null, and the chain goes on.
- Published figures have four places, and no later week is worked out from a rounded one. A
  contribution may be off by one in its last place, so that they add up.
- A rival is a grower, however many lots or accounts they have. The benchmark is weighted by stems,
  and doesn't say how many rivals there were or how much they sold.
- Asking for a rival's lots gets the same 404 as for a grower that doesn't exist.
- A lot's `id` is its batch, its grower and its number among that grower's lots in the batch, as in
  `monday/ann/2`. It never changes. Within a day, the lot that was loaded last is listed first.
- Growers see the references of the batches that their lots came in, so a clerk shouldn't put anything
  private in one.
- Lots that are alike in every field all count, in one batch or in several.
- A reference is used once. The same sales in the same order get the first reply. Other sales get 409
  `reference_taken`, and any get 409 `withdrawn` after a withdrawal. To correct a batch, withdraw it
  and load it under a new reference.
- A sale's grower and variety have to be in the catalog, and its day from 1900 to tomorrow in UTC. It
  has 1 to 1,000,000 stems of 1 to 1,000 cm, at 0.001 to 1,000 euros each.
- Families, varieties, growers and accounts are never deleted.
