// The link between two weeks of one family, by Törnqvist's formula: the mean of the logarithms of
// the matched products' price changes, each weighted by its share of their turnover in both weeks.
//
// Shares and logarithms are whole numbers of trillionths, so that adding them up is exact.
import ./market { Percent, Product, Sold }

pub const one = 1_000_000_000_000

// What a family sold in a week, or in a run of weeks, which is summed and linked as if it were one.
pub type SalesByProduct = Map<Product, Sold>

pub data Match { product: Product, before: Sold, after: Sold }

// A match's `weight` is its mean share, and `pull` is what it adds to the link's logarithm.
pub data Term { matched: Match, weight: Int, pull: Int }

// These claims leave no room for anything but the terms' own sales to affect the change.
pub type Link { pub readonly terms: List<Term>, pub readonly log_change: Int }
  claim @log_change == @terms.sum(term => term.pull)
  claim every term in @terms {
    term.weight == mean_share(term.matched, @terms.map(each => each.matched))
  }
  claim every term in @terms {
    term.pull == term.weight * log_price_change(term.matched) / one
  }

spec fn mean_share(part: Match, whole: [Match]) -> Int {
  before = part.before.turnover.units * one / max(whole.sum(each => each.before.turnover.units), 1)
  after = part.after.turnover.units * one / max(whole.sum(each => each.after.turnover.units), 1)
  (before + after) / 2
}

pub spec fn is_same_price(a: Sold, b: Sold) -> Bool {
  a.turnover.units * b.stems == b.turnover.units * a.stems
}

// No product that was sold in both weeks has a new price, whatever happened to the quantities.
pub spec fn only_mix_changed(before: SalesByProduct, after: SalesByProduct) -> Bool {
  every product, earlier in before {
    if after.get(product) is some(later) { is_same_price(earlier, later) }
  }
}

pub fn Link.between(before: SalesByProduct, after: SalesByProduct) -> Link {
  // The terms are the products that were sold in both weeks, once each, and no others.
  claim every term in result.terms {
    before.get(term.matched.product) == term.matched.before
      and after.get(term.matched.product) == term.matched.after
  }

  claim every product, _ in before {
    if after.has(product) {
      result.terms.count(term => term.matched.product == product) == 1
    }
  }

  // A change of mix alone never moves the index.
  claim if only_mix_changed(before, after) { result.log_change == 0 }

  Link.of(matches(before, after))
}

fn matches(before: SalesByProduct, after: SalesByProduct) -> List<Match> {
  claim every found in result {
    before.get(found.product) == found.before and after.get(found.product) == found.after
  }

  claim every product, _ in before {
    result.count(found => found.product == product) == if after.has(product) { 1 } else { 0 }
  }

  // The index may link each of its weeks with one long period, so it's `after` that's walked.
  var found = List<Match>()
  for product, later in after {
    invariant every other: Product {
      found.count(each => each.product == other)
        == if before.has(other) and after.has(other) and not _rest.has(other) { 1 } else { 0 }
    }

    if before.get(product) is some(earlier) {
      found.push(Match { product, before: earlier, after: later })
    }
  }

  found
}

fn Link.of(matched: [Match]) -> Link {
  claim result.terms.map(term => term.matched) == matched

  total_before = matched.sum(each => each.before.turnover.units)
  total_after = matched.sum(each => each.after.turnover.units)
  terms = matched.map(each => {
    weight = (share(each.before, total_before) + share(each.after, total_after)) / 2
    Term { matched: each, weight, pull: Int(i128(weight) * log_price_change(each) / one) }
  })

  Link { log_change: terms.sum(term => term.pull), terms }
}

fn share(sold: Sold, total: Int) -> Int { Int(i128(sold.turnover.units) * one / total) }

fn log_price_change(matched: Match) -> Int {
  claim if is_same_price(matched.before, matched.after) { result == 0 }

  earlier = i128(matched.before.turnover.units) * matched.after.stems
  later = i128(matched.after.turnover.units) * matched.before.stems
  if earlier == later { return 0 }

  // As a difference, this is exactly undone when the price goes back.
  log = F64(later).ln() - F64(earlier).ln()
  (log * F64(one)).round().to_int() else panic("the logarithm of an i128 is under 89")
}

// The week's change, or none if there was nothing to compare.
pub fn Link.change_percent(self) -> Percent? {
  claim (result is none) == @terms.is_empty()
  claim if @log_change == 0 { (result else 0) == 0 }

  if @terms.is_empty() { none } else { @in_percent(@log_change) }
}

// Converts a part of `log_change` into the same part of the change in percent.
pub fn Link.in_percent(self, pull: Int) -> Percent {
  claim if pull == 0 { result == 0 }

  if pull == 0 { return 0 }
  log = F64(@log_change) / F64(one)
  stretch = if @log_change == 0 { 1.0 } else { log.expm1() / log }
  Percent.from_float(100.0 * stretch * F64(pull) / F64(one), :half_up)
    else panic("no price is more than a million times another")
}
