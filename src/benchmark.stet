// Compares a lot with what rivals got for the same product on the same day.
import json { Json }
import sql { Row }
import time { Date }
import ./market { Code, MeanPrice, Percent, Price, Product, Sale, Sold }

const min_rivals = 3

// What one grower sold of one product on one day.
pub data Supply is Row { grower: Code, product: Product, day: Date, sold: Sold }

// All that a grower learns of their rivals. It leaves out how many there were and how much they
// sold, which would help to work out one of their prices.
pub data Comparison is Json { price: MeanPrice, premium_percent: Percent }

spec fn competes(other: Supply, lot: Sale) -> Bool {
  other.grower != lot.grower
    and other.day == lot.day
    and other.product.variety == lot.variety
    and other.product.length_cm == lot.length_cm
    and other.product.quality == lot.quality
}

spec fn has_three_rivals(lot: Sale, supplies: [Supply]) -> Bool {
  any a in supplies {
    any b in supplies {
      any c in supplies {
        competes(a, lot)
          and competes(b, lot)
          and competes(c, lot)
          and a.grower != b.grower
          and a.grower != c.grower
          and b.grower != c.grower
      }
    }
  }
}

// Whether `rounded` is a nearest whole number to `numerator / denominator`.
spec fn is_nearest(rounded: Int, numerator: Int, denominator: Int) -> Bool {
  -denominator <= 2 * (rounded * denominator - numerator) <= denominator
}

// None if the benchmark is withheld.
pub fn compare(lot: Sale, supplies: [Supply]) -> Comparison? {
  claim (result is not none) == has_three_rivals(lot, supplies)

  // The figures come from the rivals' equivalent lots alone, and are right to their last digit.
  claim if result is some(shown) {
    stems = supplies.filter(other => competes(other, lot)).sum(other => other.sold.stems)
    turnover =
      supplies.filter(other => competes(other, lot)).sum(other => other.sold.turnover.units)
    is_nearest(shown.price.units, 10 * turnover, stems)
      and is_nearest(
        shown.premium_percent.units,
        1_000_000 * (lot.price.units * stems - turnover),
        turnover,
      )
  }

  product = lot.product()
  rivals = supplies.filter(
    other => other.grower != lot.grower and other.product == product and other.day == lot.day
  )
  prove rivals == supplies.filter(other => competes(other, lot))
  if not are_enough(rivals) { return none }

  sold = market.total(rivals.map(rival => rival.sold)) else panic("there are rivals")
  Comparison { price: sold.mean_price(), premium_percent: premium(lot.price, sold) }
}

// A grower counts once, however many of the supplies are theirs.
fn are_enough(rivals: [Supply]) -> Bool {
  claim result == any a in rivals {
    any b in rivals {
      any c in rivals {
        a.grower != b.grower and a.grower != c.grower and b.grower != c.grower
      }
    }
  }

  var growers = List<Code>()
  for at, rival in rivals {
    invariant growers.size < min_rivals and growers.all_distinct(grower => grower)
    invariant every grower in growers {
      any each in rivals { each.grower == grower }
    }

    invariant every each in rivals[..at] { growers.has(each.grower) }

    growers.push_unique(rival.grower)
    if growers.size == min_rivals { return true }
  }

  false
}

// Negative for a discount.
fn premium(price: Price, rivals: Sold) -> Percent {
  ratio = (price.units * 1_000_000).mul_div(rivals.stems, rivals.turnover.units, :half_even)
    else panic("no price is more than a million times another")
  Percent.units(ratio) - 100
}
