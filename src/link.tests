import ./market { Length, LotStems, Price }

pub fn rose(length_cm: Length) -> Product { Product { variety: "naomi", length_cm, quality: :a1 } }

// One lot of a rose. There are few lengths, so that generated weeks share some.
pub data Lot { length_cm: FewLengths, stems: LotStems, price: Price }
pub type FewLengths = Int where 50 <= it <= 55

// A later lot replaces an earlier one of the same length.
pub fn week_of(lots: [Lot]) -> SalesByProduct {
  Map.of(
    lots,
    lot => (rose(lot.length_cm), Sold { stems: lot.stems, turnover: lot.price * lot.stems }),
  )
}

pub fn lot(length_cm: FewLengths, stems: LotStems, price: Price) -> Lot {
  Lot { length_cm, stems, price }
}

fn ratio(before: [Lot], after: [Lot]) -> F64 {
  (F64(Link.between(week_of(before), week_of(after)).log_change) / F64(one)).exp()
}

fn is_close(a: F64, b: F64) -> Bool { (a / b - 1.0).abs() < 1e-9 }

test "a product counts by its turnover in both weeks, and not by its stems" {
  // The short rose doubles. It has a fifth of the turnover and then a half.
  before = [lot(50, 200, 0.1), lot(55, 80, 1)]
  after = [lot(50, 150, 0.2), lot(55, 30, 1)]
  expect is_close(ratio(before, after), F64(2).pow(0.35))
}

test "long roses coming into season don't move the index" {
  before = [lot(50, 1_000, 0.2), lot(54, 10, 0.8)]
  after = [lot(50, 10, 0.2), lot(54, 1_000, 0.8), lot(55, 5_000, 2)]
  expect ratio(before, after) == 1.0
}

expect ratio([lot(50, 1, 1)], [lot(51, 1, 9)]) == 1.0
expect ratio([], []) == 1.0

test "a glut that passes leaves the index exactly where it was" (
  usual: List<Lot>,
  glut: List<Lot>,
) {
  (a, b) = (week_of(usual), week_of(glut))
  expect Link.between(a, b).log_change + Link.between(b, a).log_change == 0
}

test "the link lies between the least and the greatest price change" (
  before: List<Lot>,
  after: List<Lot>,
) {
  changes = week_of(before).filter_map((product, earlier) => {
    later = try week_of(after).get(product)
    F64(later.turnover) / F64(later.stems) / (F64(earlier.turnover) / F64(earlier.stems))
  })

  (least, greatest) =
    (changes.min_by(change => change) else 1.0, changes.max_by(change => change) else 1.0)
  expect least * (1.0 - 1e-9) <= ratio(before, after) <= greatest * (1.0 + 1e-9)
}
