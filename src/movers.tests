import ./link { Lot, lot, week_of }

fn contributions(before: [Lot], after: [Lot]) -> List<(Int, Percent)> {
  step = Link.between(week_of(before), week_of(after))
  ranked(step).map(mover => (Int(mover.product.value.length_cm), mover.contribution))
}

test "moves that cancel out are still shown" {
  before = [lot(50, 10, 1), lot(51, 10, 1), lot(52, 10, 2)]
  after = [lot(50, 10, 1), lot(51, 10, 2), lot(52, 10, 1)]

  // Each has three eighths of the turnover, and ln 2 is 0.693147.
  expect contributions(before, after) == [(51, 25.9930), (52, -25.9930), (50, 0)]
}

test "a product pulls the way that its price went" (before: List<Lot>, after: List<Lot>) {
  for mover in ranked(Link.between(week_of(before), week_of(after))) {
    if mover.after.average_price > mover.before.average_price { expect mover.contribution >= 0 }
    if mover.after.average_price < mover.before.average_price { expect mover.contribution <= 0 }
  }
}
