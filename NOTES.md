# Notes

## Rules that must always hold
1. A change between two weeks or periods comes only from the products that were sold in both. If none
   of those has a new price, it's exactly zero, whatever happened to the mix or in between. From each
   listed week to the next, the index moves by just the change that's reported. A comparison depends
   only on the sales in its two periods.
2. The movers of a week or a comparison add up to exactly its change.
3. A change is the same however it's asked for. A `base` alters none after the first week that's
   listed. A week's `direct` agrees with its comparison, whatever `base` and `to` are, and with the
   index where that compares the same two weeks.
4. A grower sees no trace of a rival's lots beyond a benchmark that's shown. A benchmark never includes
   the grower's own lots, and is withheld until its day is over and at least three rivals have sold.
5. Stem totals agree exactly at every level. A summary's lots, stems and turnover are exactly those of
   the list of lots with the same filters.
6. If every compared lot sold at exactly its rivals' mean price, the summary's premium is exactly zero,
   whatever the mix.
7. A batch counts whole and once, or not at all, however often it's sent. Once a withdrawal is answered
   with a 200 or a 204, no sale ever counts under that reference.
8. A token that's ended or replaced starts nothing more, even by a request that was left open. Work
   that had already reached the database may finish, but a read that was waiting its turn gets a 401.
9. Nobody's reading stops the clerks' work or the ending of a token, and loads and withdrawals never
   make a variety's move fail.

## Other rules that a user would notice

### The index
- No week is final. A late batch, a withdrawal or a variety's move to another family revises every
  figure at once, and the current week is shown as far as it has gone.
- The index is 100 in the family's first week with sales, or the first from `base` on. That week is
  compared with none. Its own page of movers doesn't depend on `base`, and a later week may be
  compared with one before `base`.
- A week in which the family sold nothing isn't listed, and its page of movers is a 404.
- A week is compared with the last earlier week with sales. If they have no product in common, and
  that week matched nothing itself, the one before it is tried, and so on. A week that matched, even
  by passing over others, is tried but never passed over. The week that's found is `compared_with`,
  and the change, the matched figures, the movers, `entered` and `left` are all against it.
- If none is found, the week matched nothing. The index stays level, `change_percent` is null, and
  `compared_with` is the last earlier week with sales.
- Movers of the same size come in order of variety, stem length and quality.
- An index of over about 900 trillion is shown as null, and the chain goes on.
- Published figures have four places, and no later week is worked out from a rounded one. A
  contribution may be off by one in its last place, so that they add up.

### Comparisons
- The two periods may differ in length, overlap or be the same, and either may be the earlier. Nothing
  is passed over, so if they have no product in common, every product is under `entered` or `left`.
- `year-before` takes each end of a period to the same week number in the ISO year before, and W53 to
  W52. So the two runs may differ by a week, and may reach into 1899. A run of one week is written back
  as that week.
- A missing or malformed `period`, a malformed `against` or a run that ends before it starts gets a 400
  that names the field. An empty `against` or `base` counts as left out.
- A week's `direct` has its comparison's `against`, `change_percent` and `mix_percent`, and the week's
  own `matched_percent`.
- A comparison is a 404 if the family sold nothing in one of its periods. In the index, that week's
  `direct` is null. The period that a week is compared with may lie before `base` or after `to`.

### Lots and summaries
- A rival is a grower, however many lots or accounts they have. Three are enough, whatever their
  shares, so if one sold nearly all of the stems, the benchmark is that rival's price.
- A benchmark is weighted by stems. It names no rival, and doesn't say how many there were.
- A lot is listed at once. Its `benchmark` is null, whoever asks, until midnight in UTC by the
  database's clock.
- A premium is rounded once, and a tie goes to the even digit.
- A summary ignores `limit` and `after`. With no lots, its average price is null.
- Asking for a rival's lots or summary gets the same 404 as for a grower that doesn't exist.
- A lot's `id` is its batch, its grower and its number among that grower's lots in the batch, as in
  `monday/ann/2`. It never changes. Within a day, the lot that was loaded last is listed first.

### Batches and the catalog
- A sale's grower and variety have to be in the catalog.
- Lots that are alike in every field all count, in one batch or in several.
- A reference is used once. The same sales in the same order get the first reply. Other sales get 409
  `reference_taken`, and any get 409 `withdrawn` after a withdrawal. A load or a withdrawal that gets a
  4xx leaves its reference as it was.
- `GET /batches` doesn't list a reference that was withdrawn before any load.
- Growers see the references of the batches that their lots came in, so a clerk shouldn't put anything
  private in one.
- Families, varieties, growers and accounts are never deleted.
