// Shares a week's change out among the products that caused it.
import error
import format
import json { Json }
import server/db { Tx }
import server/http
import ./access { Analyst, Bearer }
import ./family_lots { FamilyLots }
import ./link { Link, SalesByProduct, Term }
import ./look_back
import ./market { Code, MeanPrice, Percent, Product, Sold }
import ./period { Period }
import ./rounding
import ./turns
import ./week { Week }

// ## The route

pub fn add_routes(edit router: http.Router<Bearer>) {
  turns.add_long_read(edit router, "GET /families/:family/index/:week", cpu: 60s, explain_week)
}

data Explanation {
  family: Code,
  week: Week,
  compared_with: Week?,
  breakdown: format.Flat<Breakdown>,
}

Explanation is Json { writes_null = true }

fn explain_week(analyst: Analyst, edit tx: Tx, family: Code, week: Week) -> Explanation {
  lots = FamilyLots.of(analyst, edit tx, family)
  after = lots.sales_in(edit tx, Period.of(week))
  if after.is_empty() { fail error.not_found("the family sold nothing in that week") }

  candidates = look_back.candidates_for(edit tx, lots, week, after)
  before = candidates.choose(after)
  Explanation {
    family,
    week,
    compared_with: before.week,
    breakdown: format.Flat(break_down(before.sales, after)),
  }
}

// ## The arithmetic

pub data Figures is Json { sold: format.Flat<Sold>, average_price: MeanPrice }

pub spec fn shows(figures: Figures, sales: Sold?) -> Bool {
  sales is some(sold)
    and figures.sold.value == sold
    and rounding.is_half_up(figures.average_price.units, 10 * sold.turnover.units, sold.stems)
}

pub fn Figures.of(sold: Sold) -> Figures {
  claim shows(result, sold)

  Figures { sold: format.Flat(sold), average_price: sold.mean_price() }
}

// `contribution` is in percentage points of the week's change.
pub data Mover is Json {
  product: format.Flat<Product>,
  before: Figures,
  after: Figures,
  weight_percent: Percent,
  contribution: Percent,
}

pub data Unmatched is Json { product: format.Flat<Product>, figures: format.Flat<Figures> }

pub data Breakdown {
  change_percent: Percent?,
  movers: List<Mover>,
  entered: List<Unmatched>,
  left: List<Unmatched>,
}

pub Breakdown is Json { writes_null = true }

// Whether `listed` is the products of `sales` that aren't in `other`, once each, with their
// figures.
spec fn lists_unmatched(listed: [Unmatched], sales: SalesByProduct, other: SalesByProduct) -> Bool {
  (every each in listed { shows(each.figures.value, sales.get(each.product.value)) })
    and every product, _ in sales {
      listed.count(each => each.product.value == product) == if other.has(product) { 0 } else { 1 }
    }
}

pub fn break_down(before: SalesByProduct, after: SalesByProduct) -> Breakdown {
  claim result.change_percent == Link.between(before, after).change_percent()
  claim result.movers == ranked(Link.between(before, after))
  claim result.movers.sum(mover => mover.contribution) == (result.change_percent else 0)

  // The movers are the products that were sold in both weeks, once each, with their own figures.
  claim every mover in result.movers {
    shows(mover.before, before.get(mover.product.value))
      and shows(mover.after, after.get(mover.product.value))
  }

  claim every product, _ in before {
    if after.has(product) {
      result.movers.count(mover => mover.product.value == product) == 1
    }
  }

  claim lists_unmatched(result.entered, after, before)
  claim lists_unmatched(result.left, before, after)

  step = Link.between(before, after)
  Breakdown {
    change_percent: step.change_percent(),
    movers: ranked(step),
    entered: unmatched(after, before),
    left: unmatched(before, after),
  }
}

// Whether `mover` is the link's term at `at`, and contributes what that term adds to the change.
spec fn is_term(mover: Mover, step: Link, at: Int) -> Bool {
  0 <= at < step.terms.size and {
    term = step.terms[at]
    mover.product.value == term.matched.product
      and shows(mover.before, term.matched.before)
      and shows(mover.after, term.matched.after)
      and rounding.is_nearest(mover.weight_percent.units, 1_000_000 * term.weight, link.one)
      and mover.contribution
        == step.in_percent(step.terms[..at + 1].sum(each => each.pull))
          - step.in_percent(step.terms[..at].sum(each => each.pull))
  }
}

// The largest come first, whether they're up or down.
fn ranked(step: Link) -> List<Mover> {
  claim result.size == step.terms.size
  claim every mover in result {
    any at in 0..step.terms.size { is_term(mover, step, at) }
  }

  claim every product: Product {
    result.count(mover => mover.product.value == product)
      == step.terms.count(term => term.matched.product == product)
  }

  claim every at in 1..result.size {
    result[at - 1].contribution.abs() >= result[at].contribution.abs()
  }

  claim result.sum(mover => mover.contribution) == (step.change_percent() else 0)

  // A product whose price stood still is never blamed.
  claim every mover in result {
    if link.is_same_price(mover.before.sold.value, mover.after.sold.value) {
      mover.contribution == 0
    }
  }

  // It's the running total that's rounded, since parts that were each rounded might not add up.
  var movers = List<Mover>(), pull = 0
  var shown: Percent = 0
  for at, term in step.terms {
    invariant pull == step.terms[..at].sum(each => each.pull) and shown == step.in_percent(pull)
    invariant movers.sum(mover => mover.contribution) == shown
    invariant movers.size == at and every done, mover in movers { is_term(mover, step, done) }
    invariant every product: Product {
      movers.count(mover => mover.product.value == product)
        == step.terms[..at].count(each => each.matched.product == product)
    }

    pull += term.pull
    so_far = step.in_percent(pull)
    movers.push(Mover.of(term, so_far - shown))
    shown = so_far
  }

  movers.sort_by(mover => -mover.contribution.abs())
  movers
}

fn Mover.of(term: Term, contribution: Percent) -> Mover {
  Mover {
    product: format.Flat(term.matched.product),
    before: Figures.of(term.matched.before),
    after: Figures.of(term.matched.after),
    weight_percent: Percent.from_ratio(100 * term.weight, link.one, :half_up)
      else panic("a weight is at most one"),
    contribution,
  }
}

// The products of one week that weren't sold in the other.
fn unmatched(sales: SalesByProduct, other: SalesByProduct) -> List<Unmatched> {
  claim lists_unmatched(result, sales, other)

  sales.filter_map((product, sold) => {
    if other.has(product) { return none }
    Unmatched { product: format.Flat(product), figures: format.Flat(Figures.of(sold)) }
  })
}
