// Compares a lot with what rivals got for the same product on the same day.
import json { Json }
import sql { Row }
import time { Date }
import ./list_lemmas
import ./market { Code, MeanPrice, Percent, Price, Product, Sale, Sold }
import ./rounding { is_half_even, is_half_up }

const min_rivals = 3

// What one grower sold of one product on one day.
pub data Supply is Row { grower: Code, product: Product, day: Date, sold: Sold }

pub fn Supply.of(lot: Sale) -> Supply {
  claim result.grower == lot.grower and result.day == lot.day
  claim result.product.variety == lot.variety
    and result.product.length_cm == lot.length_cm
    and result.product.quality == lot.quality

  sold = Sold { stems: lot.stems, turnover: lot.price * lot.stems }
  Supply { grower: lot.grower, product: lot.product(), day: lot.day, sold }
}

// All that a grower is shown of their rivals. It has no count of them and no totals, though in a
// small market its digits can give away their total stems.
pub data Benchmark is Json { price: MeanPrice, premium_percent: Percent }

spec fn competes(other: Supply, own: Supply) -> Bool {
  other.grower != own.grower and other.day == own.day and other.product == own.product
}

pub spec fn has_three_rivals(own: Supply, supplies: [Supply]) -> Bool {
  any a in supplies {
    any b in supplies {
      any c in supplies {
        competes(a, own)
          and competes(b, own)
          and competes(c, own)
          and a.grower != b.grower
          and a.grower != c.grower
          and b.grower != c.grower
      }
    }
  }
}

pub spec fn rival_stems(own: Supply, supplies: [Supply]) -> Int {
  supplies.filter(other => competes(other, own)).sum(other => other.sold.stems)
}

pub spec fn rival_turnover(own: Supply, supplies: [Supply]) -> Int {
  supplies.filter(other => competes(other, own)).sum(other => other.sold.turnover.units)
}

// The lot's `price` and the rivals' `turnover` are in thousandths of a euro.
spec fn is_right(shown: Benchmark, price: Int, stems: Int, turnover: Int) -> Bool {
  stems >= 1
    and turnover >= 1
    and is_half_up(shown.price.units, 10 * turnover, stems)
    and is_half_even(shown.premium_percent.units, 1_000_000 * (price * stems - turnover), turnover)
}

// It's shown exactly when there are three rivals. Its figures come from their equivalent lots
// alone, and are right to their last digit.
pub spec fn is_benchmark(benchmark: Benchmark?, lot: Sale, supplies: [Supply]) -> Bool {
  own = Supply.of(lot)
  (benchmark is not none) == has_three_rivals(own, supplies)
    and if benchmark is some(shown) {
      is_right(shown, lot.price.units, rival_stems(own, supplies), rival_turnover(own, supplies))
    }
}

// None if the benchmark is withheld.
pub fn compare(lot: Sale, supplies: [Supply]) -> Benchmark? {
  claim is_benchmark(result, lot, supplies)

  sold = try sold_by_rivals(Supply.of(lot), supplies)
  Benchmark { price: sold.mean_price(), premium_percent: premium(lot.price, sold) }
}

// None if the benchmark is withheld. A reply may have the mean price of these totals, and a premium
// on it, but not the totals themselves.
pub fn sold_by_rivals(own: Supply, supplies: [Supply]) -> Sold? {
  claim (result is not none) == has_three_rivals(own, supplies)
  claim if result is some(sold) {
    sold.stems == rival_stems(own, supplies)
      and sold.turnover.units == rival_turnover(own, supplies)
  }

  rivals = supplies.filter(
    other => other.grower != own.grower and other.product == own.product and other.day == own.day
  )
  prove rivals == supplies.filter(other => competes(other, own))
  if not are_enough(rivals) { return none }

  market.total(rivals.map(rival => rival.sold))
}

// So the rivals needn't be looked for among other products or days.
pub proof fn only_equivalents_count(own: Supply, supplies: [Supply], same: [Supply]) {
  require same == supplies.filter(other => (other.product, other.day) == (own.product, own.day))

  claim has_three_rivals(own, same) == has_three_rivals(own, supplies)
  claim rival_stems(own, same) == rival_stems(own, supplies)
  claim rival_turnover(own, same) == rival_turnover(own, supplies)

  list_lemmas.filter_twice(
    supplies,
    other => (other.product, other.day) == (own.product, own.day),
    other => competes(other, own),
    other => competes(other, own),
  )
}

// Two markets look the same to a grower if both have too few rivals, or if both have enough and
// their mean price is the same. That doesn't hide their totals, since few may fit that price.
pub proof fn shows_only_the_mean_price(lot: Sale, own: Supply, a: [Supply], b: [Supply]) {
  require own == Supply.of(lot)
  require has_three_rivals(own, a) == has_three_rivals(own, b)
  require if has_three_rivals(own, a) {
    rival_turnover(own, a) * rival_stems(own, b) == rival_turnover(own, b) * rival_stems(own, a)
  }

  claim if compare(lot, a) returns in_a and compare(lot, b) returns in_b { in_a == in_b }

  if compare(lot, a) returns in_a and compare(lot, b) returns in_b {
    if in_a is some(x) and in_b is some(y) {
      (stems_a, stems_b) = (rival_stems(own, a), rival_stems(own, b))
      (turnover_a, turnover_b) = (rival_turnover(own, a), rival_turnover(own, b))
      same_mean_same_figures(lot.price.units, x, stems_a, turnover_a, y, stems_b, turnover_b)
    }
  }
}

proof fn same_mean_same_figures(
  price: Int,
  x: Benchmark,
  stems_x: Int,
  turnover_x: Int,
  y: Benchmark,
  stems_y: Int,
  turnover_y: Int,
) {
  require is_right(x, price, stems_x, turnover_x), is_right(y, price, stems_y, turnover_y)
  require turnover_x * stems_y == turnover_y * stems_x

  claim x == y

  rounding.equal_ratios_round_alike(
    x.price.units,
    10 * turnover_x,
    stems_x,
    y.price.units,
    10 * turnover_y,
    stems_y,
  )
  rounding.equal_ratios_round_alike(
    x.premium_percent.units,
    1_000_000 * (price * stems_x - turnover_x),
    turnover_x,
    y.premium_percent.units,
    1_000_000 * (price * stems_y - turnover_y),
    turnover_y,
  )
}

// A grower counts once, however many of the supplies are theirs.
fn are_enough(rivals: [Supply]) -> Bool {
  claim result == any a in rivals {
    any b in rivals {
      any c in rivals {
        a.grower != b.grower and a.grower != c.grower and b.grower != c.grower
      }
    }
  }

  var growers = List<Code>()
  for at, rival in rivals {
    invariant growers.size < min_rivals and growers.all_distinct(grower => grower)
    invariant every grower in growers {
      any each in rivals { each.grower == grower }
    }

    invariant every each in rivals[..at] { growers.has(each.grower) }

    growers.push_unique(rival.grower)
    if growers.size == min_rivals { return true }
  }

  false
}

// Negative for a discount.
fn premium(price: Price, rivals: Sold) -> Percent {
  claim is_half_even(
    result.units,
    1_000_000 * (price.units * rivals.stems - rivals.turnover.units),
    rivals.turnover.units,
  )

  ratio = (price.units * 1_000_000).mul_div(rivals.stems, rivals.turnover.units, :half_even)
    else panic("no price is more than a million times another")
  Percent.units(ratio) - 100
}
