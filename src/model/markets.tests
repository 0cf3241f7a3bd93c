// Draws the sales of each kind of random market.
import random
import ../market { Price, Sale }
import ../scene { sale }
import ./plain { Calendar, Run, growers, new_years, weeks }

pub fn pick<T: Copy + Owned>(edit rng: random.Rng, choices: [T]) -> T {
  choices[rng.below(choices.size)]
}

// Most are of a common rose, so that some lots have three rivals and some products have no match.
fn random_sale(edit rng: random.Rng, calendar: Calendar = weeks) -> Sale {
  (_, monday, sunday) = pick(edit rng, calendar)
  sale(
    1 + rng.below(5_000),
    Price(market.Euros.units(50 + rng.below(2_000))),
    on: if rng.below(4) == 0 { sunday } else { monday },
    grower: pick(edit rng, growers),
    variety: match rng.below(6) {
      0 => "naomi"
      1 => "strong-gold"
      else => "avalanche"
    },
    length_cm: if rng.below(5) == 0 { 70 } else { 50 },
    quality: if rng.below(5) == 0 { :a2 } else { :a1 },
  )
}

pub fn mixed(edit rng: random.Rng, count: Size, calendar: Calendar = weeks) -> List<Sale> {
  List.filled_by(count, _ => random_sale(edit rng, calendar))
}

pub fn on_days(edit rng: random.Rng, days: [Text]) -> List<Sale> {
  List.filled_by(60, _ => Sale { ..random_sale(edit rng), day: scene.day(pick(edit rng, days)) })
}

// Ann sells more products than a summary reads at once, each beside two to four rivals.
pub fn wide(edit rng: random.Rng) -> List<Sale> {
  var lots = List<Sale>()
  for length_cm in 1..=401 {
    first = Sale { ..random_sale(edit rng), grower: "ann", length_cm }
    lots.push(first)
    for grower in growers[..3 + rng.below(3)] {
      other = random_sale(edit rng)
      lots.push(Sale { ..first, grower, stems: other.stems, price: other.price })
    }
  }

  lots
}

// Twenty weeks of up to two roses each, so that many weeks match nothing.
pub fn thin(edit rng: random.Rng, lengths: Int) -> (Calendar, List<Sale>) {
  var calendar = Calendar(), lots = List<Sale>()
  for week in 0..20 {
    monday = scene.day("2026-01-05").plus_days(7 * week) else panic("it's in 2026")
    sunday = monday.plus_days(6) else panic("it's in 2026")
    calendar.push(("2026-W{(week + 2).zero_pad(2)}", "{monday}", "{sunday}"))
    for _ in 0..pick(edit rng, [0, 1, 1, 1, 2]) {
      lots.push(
        sale(
          1 + rng.below(5_000),
          Price(market.Euros.units(400 + rng.below(400))),
          on: "{pick(edit rng, [monday, sunday])}",
          length_cm: 50 + rng.below(lengths),
        )
      )
    }
  }

  (calendar, lots)
}

pub fn random_run(edit rng: random.Rng) -> Run {
  ends = [pick(edit rng, new_years).0, pick(edit rng, new_years).0].sorted()
  Run { first: ends[0], last: ends[if rng.below(3) == 0 { 0 } else { 1 }] }
}
