// The auction's vocabulary.
import json { Json }
import sql { Row }
import time { Date }
import ./rounding

// What a family, a variety, a grower or a batch goes by. There's one spelling of each, so that two
// sales of the same thing always match.
pub type Code = Text where is_code(it), "must be 1 to 40 lower-case letters, digits or hyphens"

fn is_code(text: Str) -> Bool {
  1 <= text.size <= 40 and text.bytes.all(byte => byte is 'a'..='z' | '0'..='9' | '-')
}

pub type Name = Text where 1 <= it.char_count() <= 100

pub type Quality = a1 | a2 | b1 | b2

pub Quality is Json {
  a1 as "A1"
  a2 as "A2"
  b1 as "B1"
  b2 as "B2"
}

pub Quality is Row

// Flowers are priced by the stem, to a tenth of a cent.
pub type Euros = Decimal(3)

// The upper limits are far above any real sale.
pub type Price = Euros where 0.001 <= it <= 1_000
pub type LotStems = Int where 1 <= it <= 1_000_000
pub type Length = Int where 1 <= it <= 1_000

const first_year = 1900
const last_year = 2999

pub type Year = Int where first_year <= it <= last_year
pub type Day = Date where first_year <= it.year <= last_year, "must be in the years 1900 to 2999"
pub const first_day: Day = Date { year: first_year, month: 1, day: 1 }

// One lot, as a clerk reports it.
pub data Sale is Json, Row {
  grower: Code,
  variety: Code,
  length_cm: Length,
  quality: Quality,
  day: Day,
  stems: LotStems,
  price: Price,
}

// The totals of one or more lots.
pub type Stems = Int where it >= 1
pub type Turnover = Euros where it >= 0.001

pub data Sold is Json, Row { stems: Stems, turnover: Turnover }

// Lots are equivalent if they're the same product, whoever grew them.
pub data Product is Json, Row { variety: Code, length_cm: Length, quality: Quality }

pub type Percent = Decimal(4)
pub type MeanPrice = Decimal(4)

// Euros for each stem. This is for showing, and nothing is worked out from it.
pub fn Sold.mean_price(self) -> MeanPrice {
  claim rounding.is_half_up(result.units, 10 * @turnover.units, @stems)

  MeanPrice.from_ratio(@turnover.units, 1_000 * @stems, :half_up)
    else panic("a mean of prices is a price")
}

pub fn total(parts: [Sold]) -> Sold? {
  claim (result is none) == parts.is_empty()
  claim if result is some(whole) {
    whole.stems == parts.sum(part => part.stems)
      and whole.turnover.units == parts.sum(part => part.turnover.units)
  }

  if parts.is_empty() { return none }
  Sold {
    stems: parts.sum(part => Int(part.stems)),
    turnover: parts.sum(part => Euros(part.turnover)),
  }
}

pub fn Sale.product(self) -> Product {
  Product { variety: @variety, length_cm: @length_cm, quality: @quality }
}
