stet 55 sha384:26ddffcae810c9e652173bd82c143449b901fbec22662ef3d37be99e9c436ea6b13803723d2f2c6d0cbd96cded67af8a

// All that this program may access. If its code needs more, stet check says what to add.
limits src/main.stet
  may listen on ($HOST or 127.0.0.1):($PORT or 8080)
  may connect to $DATABASE_URL

  // One file says which rows a statement can reach. Plain SQL can reach any (stet doc POSTGRES).
  only src/access may use server/tables
  only src/lots may use src/access.lots_for_benchmarks
  only src/lots, src/summary may use src/lots.supplies_beside
  nobody may use db.unchecked

  // This has the rivals' totals, which no reply may show.
  only src/benchmark, src/summary may use src/benchmark.sold_by_rivals

  // These callers don't look at a token again after sign-in. Use those in src/access.stet.
  nobody may use http.SignedIn.admit, http.Staff.admit, verbs.HasRole.admit

  // A query takes a connection without waiting for a turn, so it's only for a page of a small table.
  only src/accounts, src/batches, src/catalog may use verbs.Verbs.query
  only src/accounts, src/batches, src/catalog, src/turns, deps/server may use db.snapshot
  only src/family_lots, src/lots, src/totals may use src/access.all_lots, src/access.grower_lots
