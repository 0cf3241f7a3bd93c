// Chooses the earlier week that a week of one family is compared with.
import ./link { SalesByProduct }
import ./market { Product }
import ./week { Week }

// The one with no `week` and no sales stands for the time before the family's first.
pub data Candidate { week: Week?, sales: SalesByProduct }

// The weeks that the next one may be compared with, oldest first: the last that matched, and those
// since, which matched nothing. So the index is at the same level in all of them.
pub type Candidates { pub readonly weeks: List<Candidate>, odd_products: Set<Product> }
  claim @weeks.size >= 1

  // These spare a week that matches nothing from searching all the others that didn't.
  claim every product: Product {
    @odd_products.has(product) == any earlier in @weeks[1..] { earlier.sales.has(product) }
  }

pub fn Candidates.new() -> Candidates {
  Candidates { weeks: [Candidate { week: none, sales: Map() }], odd_products: Set() }
}

spec fn overlaps(before: SalesByProduct, after: SalesByProduct) -> Bool {
  any product, _ in before { after.has(product) }
}

pub fn have_common_product(before: SalesByProduct, after: SalesByProduct) -> Bool {
  claim result == overlaps(before, after)

  before.any((product, _) => after.has(product))
}

fn Candidates.has_match(self, sales: SalesByProduct) -> Bool {
  claim result == @weeks.any(earlier => overlaps(earlier.sales, sales))

  sales.any((product, _) => @weeks[0].sales.has(product) or @odd_products.has(product))
}

// The nearest that has a product in common with `sales`, or the last if none has.
pub fn Candidates.choose(self, sales: SalesByProduct) -> read Candidate {
  from self

  claim never panics
  claim {
    nearest = @weeks.find_last_where(earlier => overlaps(earlier.sales, sales))
    identical(result, @weeks[nearest else @weeks.size - 1])
  }

  if not @has_match(sales) { return @weeks[@weeks.size - 1] }
  @weeks.last_where(earlier => have_common_product(earlier.sales, sales))
    else panic("each of the products is in one of the weeks")
}

// Takes the next week in which the family sold anything.
pub fn Candidates.add(edit self, week: Week, take sales: SalesByProduct) {
  // A week that matched is never passed over, and one that didn't shuts out no other.
  claim {
    added = Candidate { week, sales: old sales }
    if (old @weeks).any(earlier => overlaps(earlier.sales, added.sales)) {
      identical(@weeks, [added])
    } else {
      identical(@weeks, old @weeks + [added])
    }
  }

  if @has_match(sales) {
    @weeks.clear()
    @odd_products.clear()
  } else {
    @odd_products.extend(sales.keys())
  }

  @weeks.push(Candidate { week, sales })
}
