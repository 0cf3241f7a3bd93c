import ./link { Lot, lot, rose, week_of }
import ./period { period_of }

fn sales_of(take products: SalesByProduct) -> PeriodSales {
  PeriodSales.of(period_of("2026-W23"), products) else panic("a test's period has sales")
}

fn compare_lots(before: [Lot], after: [Lot]) -> Comparison {
  compare(sales_of(week_of(before)), sales_of(week_of(after)))
}

expect PeriodSales.of(period_of("2026-W23"), week_of([])) is none

test "at the same prices, all of the change in the average price is mix" {
  found = compare_lots([lot(50, 900, 0.2), lot(55, 100, 0.6)], [lot(50, 1, 0.2), lot(54, 1, 1)])
  expect found.breakdown.value.change_percent == 0 and found.mix_percent == 150
  expect found.before.matched_percent == 75 and found.after.matched_percent == 16.6667
}

test "the mix comes from the exact averages, and not from those that are shown" {
  before = [lot(50, 2, 0.001), lot(51, 1, 0.002)]
  found = compare_lots(before, [lot(50, 1, 0.001), lot(51, 2, 0.002)])
  expect found.before.figures.value.average_price == 0.0013
  expect found.after.figures.value.average_price == 0.0017
  expect found.mix_percent == 25
}

// The average goes from 3.2 to 3.201, which is by 0.03125 percent.
expect compare_lots([lot(50, 1, 3.2)], [lot(50, 1, 3.2), lot(51, 1, 3.202)]).mix_percent == 0.0313

test "a family with one product has no mix" (before: Lot, after: Lot) {
  expect compare_lots([before], [Lot { ..after, length_cm: before.length_cm }]).mix_percent == 0
}

test "the largest mix can be written" {
  // The average rises almost a millionfold, while the one matched price falls as far.
  cheap = [lot(50, 1, 1_000), lot(51, 1_000_000, 0.001)]
  dear = [lot(50, 1, 0.001), lot(52, 1_000_000, 1_000)]
  expect compare_lots(cheap, dear).mix_percent is some(mix) and (F64(mix) / 5e13 - 1.0).abs() < 1e-9
  expect compare_lots(dear, cheap).mix_percent == -100
}

test "a period may hold millions of the largest lots" {
  vast = Sold { stems: 4_000_000_000_000, turnover: 4_000_000_000_000_000 }
  both = sales_of(Map.of_pairs([(rose(50), vast), (rose(51), vast)]))
  found = compare(both, sales_of(Map.of_pairs([(rose(50), vast)])))
  expect found.before.matched_percent == 50 and found.mix_percent == 0
}
