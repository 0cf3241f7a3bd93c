import ./market { LotStems }
import ./scene { sale }

fn two_rivals() -> List<Sale> {
  [sale(100, 0.3, grower: "bo"), sale(100, 0.4, grower: "cas")]
}

test "the benchmark is the rivals' mean price by the stem, whatever my other lots fetched" (
  stems: LotStems,
  price: Price,
) {
  others = (two_rivals() + [sale(200, 0.65, grower: "dirk"), sale(stems, price)]).map(Supply.of)
  expect compare(sale(10, 0.6), others) == Benchmark { price: 0.5, premium_percent: 20 }
  expect compare(sale(10, 0.45), others) == Benchmark { price: 0.5, premium_percent: -10 }
}

test "none of these makes a third rival" {
  third = each(
    sale(1, 1),
    sale(1, 1, grower: "bo"),
    sale(1, 1, on: "2027-02-02", grower: "dirk"),
    sale(1, 1, grower: "dirk", variety: "naomi"),
    sale(1, 1, grower: "dirk", length_cm: 60),
    sale(1, 1, grower: "dirk", quality: :a2),
  )
  expect compare(sale(1, 1), (two_rivals() + [third]).map(Supply.of)) is none
}

expect compare(sale(1, 1), []) is none
