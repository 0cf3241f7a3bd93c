// Adds products up into varieties, those into families, and those into the whole auction.
import json { Json }
import sql { Row }
import ./market { Code, Euros, Length, Quality }

pub data ProductTotal is Json, Row {
  family: Code,
  variety: Code,
  length_cm: Length,
  quality: Quality,
  stems: Int,
  turnover: Euros,
}

pub type VarietyTotal {
  pub readonly variety: Code,
  pub readonly stems: Int,
  pub readonly turnover: Euros,
  pub readonly products: List<ProductTotal>,
}
  claim @stems == @products.sum(product => product.stems)
  claim every product in @products { product.variety == @variety }

pub type FamilyTotal {
  pub readonly family: Code,
  pub readonly stems: Int,
  pub readonly turnover: Euros,
  pub readonly varieties: List<VarietyTotal>,
}
  claim @stems == @varieties.sum(variety => variety.stems)

pub type AuctionTotal {
  pub readonly stems: Int,
  pub readonly turnover: Euros,
  pub readonly families: List<FamilyTotal>,
}
  claim @stems == @families.sum(family => family.stems)

pub VarietyTotal is Json
pub FamilyTotal is Json
pub AuctionTotal is Json

// Each level keeps the order of `products`.
pub fn roll_up(products: [ProductTotal]) -> AuctionTotal {
  // No stem is lost, counted twice or counted under another family.
  claim result.stems == products.sum(product => product.stems)
  claim every total in result.families {
    total.stems
      == products.filter(product => product.family == total.family).sum(product => product.stems)
  }

  groups = products.group_by(product => product.family)
  proof sum_by_groups(products, product => product.family, groups, product => product.stems)
  families = groups.entry_list().map(group => family_total(group.key, group.value))
  AuctionTotal {
    stems: families.sum(family => family.stems),
    turnover: families.sum(family => family.turnover),
    families,
  }
}

fn family_total(family: Code, products: [ProductTotal]) -> FamilyTotal {
  claim result.family == family and result.stems == products.sum(product => product.stems)

  groups = products.group_by(product => product.variety)
  proof sum_by_groups(products, product => product.variety, groups, product => product.stems)
  varieties = groups.entry_list().map(group => VarietyTotal {
    variety: group.key,
    stems: group.value.sum(product => product.stems),
    turnover: group.value.sum(product => product.turnover),
    products: group.value,
  })

  FamilyTotal {
    family,
    stems: varieties.sum(variety => variety.stems),
    turnover: varieties.sum(variety => variety.turnover),
    varieties,
  }
}
