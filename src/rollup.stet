// Adds products up into varieties, those into families, and those into the whole auction.
import json { Json }
import sql { Row }
import ./market { Code, Euros, Length, Quality }

pub data ProductTotal is Json, Row {
  family: Code,
  variety: Code,
  length_cm: Length,
  quality: Quality,
  stems: Int,
  turnover: Euros,
}

pub type VarietyTotal {
  pub readonly variety: Code,
  pub readonly stems: Int,
  pub readonly turnover: Euros,
  pub readonly products: List<ProductTotal>,
}
  claim @stems == @products.sum(product => product.stems)
  claim @turnover.units == @products.sum(product => product.turnover.units)
  claim @products.size > 0
  claim every product in @products { product.variety == @variety }

pub type FamilyTotal {
  pub readonly family: Code,
  pub readonly stems: Int,
  pub readonly turnover: Euros,
  pub readonly varieties: List<VarietyTotal>,
}
  claim @stems == @varieties.sum(variety => variety.stems)
  claim @turnover.units == @varieties.sum(variety => variety.turnover.units)
  claim @varieties.size > 0

pub type AuctionTotal {
  pub readonly stems: Int,
  pub readonly turnover: Euros,
  pub readonly families: List<FamilyTotal>,
}
  claim @stems == @families.sum(family => family.stems)
  claim @turnover.units == @families.sum(family => family.turnover.units)

pub VarietyTotal is Json
pub FamilyTotal is Json
pub AuctionTotal is Json

// Whether each of the family's varieties lists exactly its own of `products`, and none is missing.
spec fn lists_exactly(total: FamilyTotal, products: [ProductTotal]) -> Bool {
  total.varieties.all_distinct(variety => variety.variety)
    and (every variety in total.varieties {
      variety.products == products.filter(product => product.variety == variety.variety)
    })
    and every product in products {
      any variety in total.varieties { variety.variety == product.variety }
    }
}

// Each level keeps the order of `products`.
pub fn roll_up(products: [ProductTotal]) -> AuctionTotal {
  // No stem is lost, counted twice or counted under another family.
  claim result.stems == products.sum(product => product.stems)
  claim every total in result.families {
    total.stems
      == products.filter(product => product.family == total.family).sum(product => product.stems)
  }

  // Each product is listed once, as it was given, under its own family and variety. No other is.
  claim result.families.all_distinct(total => total.family)
  claim every product in products {
    any total in result.families { total.family == product.family }
  }

  claim every total in result.families {
    lists_exactly(total, products.filter(product => product.family == total.family))
  }

  groups = products.group_by(product => product.family)
  proof sum_by_groups(products, product => product.family, groups, product => product.stems)
  families = groups.entry_list().map(group => family_total(group.key, group.value))
  AuctionTotal {
    stems: families.sum(family => family.stems),
    turnover: families.sum(family => family.turnover),
    families,
  }
}

fn family_total(family: Code, products: [ProductTotal]) -> FamilyTotal {
  require not products.is_empty()

  claim result.family == family and result.stems == products.sum(product => product.stems)
  claim lists_exactly(result, products)

  groups = products.group_by(product => product.variety)
  proof sum_by_groups(products, product => product.variety, groups, product => product.stems)
  varieties = groups.entry_list().map(group => VarietyTotal {
    variety: group.key,
    stems: group.value.sum(product => product.stems),
    turnover: group.value.sum(product => product.turnover),
    products: group.value,
  })

  FamilyTotal {
    family,
    stems: varieties.sum(variety => variety.stems),
    turnover: varieties.sum(variety => variety.turnover),
    varieties,
  }
}
