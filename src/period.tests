import ./market { Day }

pub fn period_of(text: Str) -> Period { Period.read(text) else panic("a test's period is one") }

expect "{period_of("2026-W06")}" == "2026-W06"
expect "{period_of("2026-W53..2027-W01")}" == "2026-W53..2027-W01"
expect "{period_of("2026-W06..2026-W06")}" == "2026-W06"
expect Against.read("year-before") == :year_before
expect Against.read("2026-W06..2026-W07") == :fixed(period_of("2026-W06..2026-W07"))
expect Period.read("year-before") is none

test "a malformed period, or a run that ends before it starts, isn't read" {
  text = each(
    "",
    "..",
    "2025",
    "2025-W53",
    "2026-W23..",
    "..2026-W23",
    "2026-W24..2026-W23",
    "2026-W23...2026-W24",
    "2026-W23..2026-W24..2026-W25",
    "2026-W23..W24",
    "2026-W23..year-before",
    "1899-W52..1900-W01",
  )
  expect Period.read(text) is none and Against.read(text) is none
}

fn year_before(text: Str) -> Text { "{Against.year_before.period_for(period_of(text))}" }

expect year_before("2026-W06..2026-W07") == "2025-W06..2025-W07"
expect year_before("2026-W52..2026-W53") == "2025-W52"
expect year_before("2026-W53..2027-W01") == "2025-W52..2026-W01"
expect year_before("2027-W52..2028-W01") == "2026-W52..2027-W01"
expect year_before("1900-W01..2999-W52") == "1899-W01..2998-W52"

test "any run has a year before, and reads back unless it ends in 3000" (one: Day, other: Day) {
  run = Period { first: Week.of(min(one, other)), last: Week.of(max(one, other)) }
  expect Period.read("{run}") == if "{run.last}" == "3000-W01" { none } else { some(run) }
  expect Against.year_before.period_for(run).last.monday < run.last.monday
}
