// Shares a week's change out among the products that caused it.
import format
import json { Json }
import ./link { Link, Term, WeekSales }
import ./market { MeanPrice, Percent, Product, Sold }

pub data Figures is Json { sold: format.Flat<Sold>, average_price: MeanPrice }

fn Figures.of(sold: Sold) -> Figures {
  Figures { sold: format.Flat(sold), average_price: sold.mean_price() }
}

// `contribution` is in percentage points of the week's change.
pub data Mover is Json {
  product: format.Flat<Product>,
  before: Figures,
  after: Figures,
  weight_percent: Percent,
  contribution: Percent,
}

// The largest come first, whether they're up or down.
pub fn ranked(step: Link) -> List<Mover> {
  claim result.size == step.terms.size
  claim result.sum(mover => mover.contribution) == (step.change_percent() else 0)

  // A product whose price stood still is never blamed.
  claim every mover in result {
    if link.is_same_price(mover.before.sold.value, mover.after.sold.value) {
      mover.contribution == 0
    }
  }

  // It's the running total that's rounded, since parts that were each rounded might not add up.
  var movers = List<Mover>(), pull = 0
  var shown: Percent = 0
  for at, term in step.terms {
    invariant pull == step.terms[..at].sum(each => each.pull) and shown == step.in_percent(pull)
    invariant movers.sum(mover => mover.contribution) == shown

    pull += term.pull
    so_far = step.in_percent(pull)
    movers.push(Mover.of(term, so_far - shown))
    shown = so_far
  }

  movers.sort_by(mover => -mover.contribution.abs())
  movers
}

fn Mover.of(term: Term, contribution: Percent) -> Mover {
  Mover {
    product: format.Flat(term.matched.product),
    before: Figures.of(term.matched.before),
    after: Figures.of(term.matched.after),
    weight_percent: Percent.from_ratio(100 * term.weight, link.one, :half_up)
      else panic("a weight is at most one"),
    contribution,
  }
}

pub data Unmatched is Json { product: format.Flat<Product>, figures: format.Flat<Figures> }

// The products of one week that weren't sold in the other.
pub fn unmatched(sales: WeekSales, other: WeekSales) -> List<Unmatched> {
  sales.filter_map((product, sold) => {
    if other.has(product) { return none }
    Unmatched { product: format.Flat(product), figures: format.Flat(Figures.of(sold)) }
  })
}
