# Reviews

## 2027-01-08, at 04c1d99
I found two bugs, and no wrong figure, lost sale or way to read a rival's lots. All of this was tried
on the running server, with its default settings, sharing four cores with Postgres 15.
- 150 random markets against a model of my own: the index from every base, movers, comparisons, totals,
  paged lots and summaries. They had thin weeks, W53, withdrawals, and sales of today and tomorrow.
- Odd names, codes, prices, days, weeks, filters and JSON, a stranger and each role, and repeated writes.
- Loads and withdrawals during a variety's move, and killing the server while batches were sent twice
  at once. Each batch counted whole and once after the restart and a retry.
- An auction of 3 million lots from 200 growers over 1,200 days, with up to 200 callers at once.

### Bugs
1. **One grower's summaries can shut everyone else out.** In that auction, the largest grower has
   300,000 lots, and her `GET /growers/:code/summary` takes 14 s. She sends 14 of them at once. A second
   or two later, a clerk loads a batch of one lot, and another grower asks for his own lots.
   - Right: both are served, as they are in 0.2 s if she sends 13. Reading by the lowest role shouldn't
     stop the auction's work. NOTES.md allows such a wait only while a clerk moves a variety.
   - Seen, in three runs of four: all 14 summaries got a 200, while after 30 s the load got a 503 and
     the list a 504. In the fourth, they waited 23 s. In one of the three, the admin tried to end her
     token and got a 503, so it went on working. `/healthz` stayed 200.
   - It needs no ill will. When all 200 growers each asked once for their summary of 2025, the load and
     the list failed in the same way. With 27,000 lots, one grower's 14 held everyone up for 8 s.
2. **A week of the year 3000 is accepted** (harmless). Send `GET /weeks/3000-W01/totals`, or
   `to=3000-W01` to an index.
   - Right: a 404 and a 400, as for 3000-W02. NOTES.md says that a week has to be in 1900 to 2999.
   - Seen: a 200 from both.

### Gaps for the owner to decide
Each follows the written rules. The lots are of one variety and quality, and the weeks are in 2026.
1. **A week that matches nothing can still hide a price change for good.** W23 has 1,000 stems of 50 cm
   at 0.40, and W24 only 20 of 80 cm at 0.90. W25 has 1,000 of 50 cm at 0.80, and 20 of 80 cm at 0.90.
   The index reads 100, 100, 100. Without W24's 20 stems, W25 is 200. README.md said that such a week
   hides nothing.
2. **One benchmark's digits often tell how much the rivals sold,** which NOTES.md says it doesn't. Three
   rivals each sold 50 to 1,000 stems, in fifties. The smallest total that fitted the grower's
   `premium_percent` was their true total on 52 days of 100. It names no rival.
3. **Withdrawals can wait for a variety's move too.** NOTES.md names just loads and reads. During a move
   that took 35 s, two of eight withdrawals and all three loads got a 503.

Earlier tickets accepted these, and each still happens:
- If W23 in gap 1 also has the 80 cm, W24 matches on it, and the doubling is hidden as well.
- A late batch of one lot took a benchmark from 0.4389 to 0.4794, which a grower can watch.
- With rivals' lots of 100,000, 10 and 10 stems, the benchmark was the large one's price exactly.
- Moving 800 of 1,000 stems from a grower or a weekday at 0.40 to one at 0.60 raised the index by
  38.0952%. The same shift between a run's weeks did that to a comparison.
- A length that halved in price, left and came back at its first price left the index at 74.9154.

## 2027-01-08, a second review, at 5a98fbf
I looked where the first review didn't, and found one more bug. The code hasn't changed, so that
review's two still stand. I saw no wrong figure, lost sale or way to read a rival's lots. All of this
was tried on the running server, with its default settings and Postgres 15.
- Upgrading the data of three earlier builds, with three copies starting at once, and running an old
  copy beside a new one. The figures, the order of lots and the repeated batches all agreed. The data,
  the tokens and the withdrawals also survived a dump and a restore.
- Cutting database connections at random during 300 loads, 100 withdrawals, moves and reads. After
  the retries, each batch counted whole and once. Also callers who hang up, and two moves at once.
- Cursors from another list, grower or build, idempotency keys across accounts, HEAD, and the largest
  batch as indented JSON.
- Two weeks of 700,000 lots, with 25,000 varieties and 4,000 growers. A link of 135,401 products agreed
  with my own sums, and each contribution was within its last place.
- An auction of 2.6 million lots in 60 families, and reads straight after a large import.
- Timing a lot whose benchmark is withheld. The median of 2,000 replies couldn't tell two rivals' lots
  from none. 200 of them added 0.2 ms, as README.md says.

### Bug
1. **Moving a variety can take minutes, or fail, while a clerk withdraws batches.** The auction has 524
   daily batches of 5,000 lots, and a tenth of the lots are of `v0`. One clerk sends
   `PUT /varieties/v0` with another family. From a second later until that's answered, another
   withdraws batches one at a time, newest first, and waits 3 s after each. A third loads a batch of
   one lot each second. Do that several times, moving `v0` back and forth.
   - Right: the move takes about 11 s, as it does alone. NOTES.md allows 25 s for each million of its
     lots, and has loads wait for just that long.
   - Seen: five moves in a row took 12, 12, 19 and 42 s, and then **a 503 after 299 s**, with `v0` still
     in its old family. During that one, loads stood still ten times, for 79 s in all. Postgres
     counted ten deadlocks. Every withdrawal and load succeeded, and the stems still added up. Sent
     again with no withdrawals, the move took 7 s.
   - In an earlier copy of that auction, where `v0` had been moved before, two such moves took 270 and
     179 s. It didn't happen on a variety's first move in a newly loaded auction, or with 200,000 lots
     that were all of one variety.

### Gap for the owner to decide
1. **A batch that's still loading can't be withdrawn, so its correction can count twice.** During a
   move, a clerk sent `monday` with 100 stems, and hung up after a second with no reply. She followed
   NOTES.md to correct it: `DELETE /batches/monday` gave a 404, and she loaded `monday-2`. When the move
   ended, both counted, and the week had 200 stems. With no move, a withdrawal sent 0.15 s after a load
   of 10,000 sales got a 404 ten times of ten, and the batch then counted. A test allows this, but
   nothing tells a clerk to repeat a load until it's answered, and only then withdraw it.

### Slower than README.md suggests, but not bugs
- A small family's index can take time for the whole auction's lots. With 1,447 of the 2.6 million, it
  took up to 0.5 s.
- Straight after 500,000 lots were imported into a nearly empty database, a summary of 75,000 took
  28 s. It took 1.5 s once Postgres had analyzed the table.
