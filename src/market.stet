// The auction's vocabulary.
import json { Json }
import sql { Row }
import time { Date }

// What a family, a variety, a grower or a batch goes by. There's one spelling of each, so that two
// sales of the same thing always match.
pub type Code = Text where is_code(it), "must be 1 to 40 lower-case letters, digits or hyphens"

fn is_code(text: Str) -> Bool {
  1 <= text.size <= 40 and text.bytes.all(byte => byte is 'a'..='z' | '0'..='9' | '-')
}

pub type Name = Text where 1 <= it.char_count() <= 100

pub type Quality = a1 | a2 | b1 | b2

pub Quality is Json {
  a1 as "A1"
  a2 as "A2"
  b1 as "B1"
  b2 as "B2"
}

pub Quality is Row

// Flowers are priced by the stem, to a tenth of a cent.
pub type Euros = Decimal(3)

// The upper limits are far above any real sale.
pub type Price = Euros where 0.001 <= it <= 1_000
pub type LotStems = Int where 1 <= it <= 1_000_000
pub type Length = Int where 1 <= it <= 1_000

pub type Day = Date where 1900 <= it.year <= 2999, "must be in the years 1900 to 2999"

// One lot, as a clerk reports it.
pub data Sale is Json, Row {
  grower: Code,
  variety: Code,
  length_cm: Length,
  quality: Quality,
  day: Day,
  stems: LotStems,
  price: Price,
}

// The totals of one or more lots.
pub type Stems = Int where it >= 1
pub type Turnover = Euros where it >= 0.001

pub data Sold is Json, Row { stems: Stems, turnover: Turnover }

// Lots are equivalent if they're the same product, whoever grew them.
pub data Product is Json, Row { variety: Code, length_cm: Length, quality: Quality }
