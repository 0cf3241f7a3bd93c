import keys
import server/scenarios
import ./scene { day, open_auction, with_server }

expect "{Week.of(day("2027-02-01"))}" == "2027-W05"
expect "{Week.of(day("2027-02-07"))}" == "2027-W05"
expect "{Week.of(day("2027-01-03"))}" == "2026-W53"
expect "{Week.of(day("2024-12-30"))}" == "2025-W01"
expect "{Week.of(day("1900-01-01"))}" == "1900-W01"
expect Week.of(day("2026-12-31")).sunday() == day("2027-01-03")

test "a week that doesn't exist isn't read" {
  text = each("", "2027", "2027-W", "2027-W5", "2027-W00", "2027-W53", "2027-W-1", "0000-W01")
  expect Week.read(text) is none
}

test "a week is read exactly if the year that it names is 1900 to 2999" {
  for year in 0..=9999 {
    for number in 1..=52 {
      text = "{year}-W{number.zero_pad(2)}"
      expect Week.read(text).map(week => "{week}")
        == if 1900 <= year <= 2999 { some(text) } else { none }
    }
  }
}

test "each day is in its week, which reads back unless it's 3000-W01" (sold_on: Day) {
  week = Week.of(sold_on)
  expect week.monday <= sold_on <= week.sunday()
  expect Week.read("{week}") == if sold_on < day("2999-12-30") { some(week) } else { none }
}

test "a year before each week is the same number in the ISO year before, and W52 for W53" {
  for year in 1900..=2999 {
    for number in 1..=53 {
      week = Week.read("{year}-W{number.zero_pad(2)}") else continue
      expect "{week.year_before()}"
        == if number == 53 { "{year - 1}-W52" } else { "{year - 1}-W{number.zero_pad(2)}" }
    }
  }
}

// It begins on 2999-12-30.
test "3000-W01 is refused wherever a week is sent, just as 3000-W02 is"
    with scenarios, Keys, keys.KeyChecks = scene.fake_keys() {
  with_server(() => {
    clerk = open_auction()
    for (path, status, field) in [
      ("/weeks/3000-W01/totals", 404, "week"),
      ("/families/rose/index/3000-W01", 404, "week"),
      ("/families/rose/index?base=3000-W01", 400, "base"),
      ("/families/rose/index?to=3000-W01", 400, "to"),
      ("/families/rose/index?against=3000-W01", 400, "against"),
      ("/families/rose/comparison?period=3000-W01", 400, "period"),
      ("/families/rose/comparison?period=2026-W01..3000-W01", 400, "period"),
      ("/families/rose/comparison?period=2026-W01&against=3000-W01", 400, "against"),
    ] {
      refusal = clerk.get(path)
      expect refusal.status() == status and refusal.text_at("field") == field
      expect refusal.body == clerk.get(path.replace("3000-W01", "3000-W02")).body
    }

    for week in ["1900-W01", "2999-W52"] {
      expect clerk.get("/weeks/{week}/totals").status() == 200
    }
  })
}
