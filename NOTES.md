# Notes

## Rules that must always hold
1. Only products that were sold in both weeks affect the link between them.
2. A change in the mix of products alone never moves the index.
3. The products that moved the index add up to exactly its change.
4. My own lots are never in my benchmark, and it's withheld when fewer than three rivals sold.
5. No other grower sees my lots, or any trace of them beyond a benchmark that's shown.
6. Stem totals agree exactly at every level.
7. A batch of sales counts whole and once, or not at all, however often it's sent.
8. A token that's ended or replaced starts nothing more, even by a request that was left open. Work
   that had already reached the database may finish, but a read that was waiting its turn gets a 401.
9. From each listed week to the next, the index moves by just the change that's reported, which comes
   only from products sold in both of the weeks compared.
10. Choosing a `base` never alters the change of any week after the first that's listed.
11. Until a day is over, nothing that a grower can read depends on a rival's sales of that day.
12. A comparison depends only on the sales in its two periods. If each product sold in both has the
    same price in both, the change is exactly zero, whatever happened between them.
13. A comparison's movers add up to exactly its change.
14. A week's `direct` agrees with its comparison, whatever `base` and `to` are. Where the chain
    compares the same two weeks, its change agrees too.
15. My summary's lots, stems and turnover are exactly those of my list of lots with the same filters.
16. If every compared lot sold at exactly its rivals' mean price, my premium is exactly zero, whatever
    mix I sold.
17. Once a withdrawal is answered with a 200 or a 204, no sale counts under that reference, ever.
18. Loads and withdrawals never make a variety's move fail.
19. Nobody's reading stops the clerks' work or the ending of a token.

## Other rules that a user would notice
- A product is a variety, a stem length and a quality. "Mix" means the mix of products, so a shift
  among growers may move the index.
- Both weeks' turnover weights a product, equally.
- Three rivals are enough for a benchmark, whatever their shares. If one sold nearly all of the
  stems, it's that rival's price.
- Growers don't see the index or a comparison. In a thin market either would give away a withheld
  benchmark.
- `/healthz` doesn't ask the database, so it stays 200 in an outage while other routes give 503.
- No week is final. A late batch, a withdrawal or moving a variety to another family revises the
  index, the comparisons, the totals, the benchmarks and the summaries at once, and the current week
  is shown as far as it has gone.
- Allow 3 minutes for each million lots of a variety that's moved. Moving 260,000 of an auction's 2.6
  million has taken 7 to 35 s.
- Loads and withdrawals wait while a variety is moved. One that has waited 30 s gets a 503, and can be
  sent again. Each holds a connection while it waits. If they, the move and any reads take all 14 that
  a copy has for transactions, its other requests wait too, unless SQL_POOL is raised.
- The index is 100 in the family's first week with sales, or the first from `base` on. That week is
  compared with none. Its own page of movers doesn't depend on `base`, and a later week may be
  compared with one before `base`.
- A week in which the family sold nothing isn't listed, and its page of movers is a 404.
- A week is compared with the last earlier week with sales. If they have no product in common, and
  that week matched nothing itself, the one before it is tried, and so on. A week that matched, even
  by passing over others, is tried but never passed over. The week that's found is `compared_with`,
  and the change, the matched figures, the movers, `entered` and `left` are all against it.
- If none is found, the week matched nothing. The index stays level, `change_percent` is null, and
  `compared_with` is the last earlier week with sales.
- A comparison's two periods are linked as two weeks are, and nothing is passed over. They may differ
  in length, overlap or be the same, and either may be the earlier. If they have no product in common,
  `change_percent` and `mix_percent` are null, and every product is under `entered` or `left`.
- `year-before` takes each end of a period to the same week number in the ISO year before, and W53 to
  W52. So the two runs may differ by a week. A run of one week is written back as that week.
- A missing or malformed `period`, a malformed `against` or a run that ends before it starts gets a 400
  that names the field. An empty `against` counts as left out, as an empty `base` does.
- A week that's sent has to be in the years 1900 to 2999, but `year-before` may reach into 1899.
- A comparison is a 404 if the family sold nothing in one of its periods. In the index, that week's
  `direct` is null. The period that a week is compared with may lie before `base` or after `to`.
- An index of over about 900 trillion is shown as null, and the chain goes on.
- Published figures have four places, and no later week is worked out from a rounded one. A
  contribution may be off by one in its last place, so that they add up.
- A lot is listed at once, but its `benchmark` is null until its day is over in UTC, whoever asks. It
  appears at midnight by the database's clock, with no step by a clerk.
- A rival is a grower, however many lots or accounts they have. The benchmark is weighted by stems.
  It names no rival, and doesn't say how many there were.
- A benchmark doesn't keep the rivals' total stems secret. With three rivals who each sold 50 to 1,000
  stems in fifties, a premium's digits gave their total on 43 days of 100. The owner accepts that.
- A summary compares just the lots that have a `benchmark` in the list, whoever asks. So it doesn't
  compare one with only one or two rivals, or one whose day isn't over (rules 4, 5 and 11).
- A summary's premium is rounded once, and a tie goes to the even digit, as a lot's does. It ignores
  `limit` and `after`.
- Asking for a rival's lots or summary gets the same 404 as for a grower that doesn't exist.
- A lot's `id` is its batch, its grower and its number among that grower's lots in the batch, as in
  `monday/ann/2`. It never changes. Within a day, the lot that was loaded last is listed first.
- Growers see the references of the batches that their lots came in, so a clerk shouldn't put anything
  private in one.
- Lots that are alike in every field all count, in one batch or in several.
- A reference is used once. The same sales in the same order get the first reply. Other sales get 409
  `reference_taken`, and any get 409 `withdrawn` after a withdrawal, even one that came before any
  load. To correct a batch, withdraw it and load it under a new reference. A load or a withdrawal that
  gets a 4xx leaves its reference as it was.
- A sale's grower and variety have to be in the catalog, and its day from 1900 to tomorrow in UTC. It
  has 1 to 1,000,000 stems of 1 to 1,000 cm, at 0.001 to 1,000 euros each.
- Families, varieties, growers and accounts are never deleted.
