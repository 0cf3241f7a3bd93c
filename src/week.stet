// ISO weeks, which run from Monday to Sunday and are written as 2027-W05.
import time { Date }
import ./market { Day, Year }

// It needn't begin on a Day, since the year before a week of 1900 is 1899.
pub type Week { pub readonly monday: Date }
  claim @monday.weekday() == 1

pub fn Week.of(day: Day) -> Week { Week { monday: day.monday() } }

pub fn Week.sunday(self) -> Date { @days_later(6) }
pub fn Week.next_monday(self) -> Date { @days_later(7) }

fn Week.days_later(self, days: Int) -> Date {
  @monday.plus_days(days) else panic("dates go far beyond any Day")
}

// The week with the same number in the ISO year before, or W52 for W53.
pub fn Week.year_before(self) -> Week {
  (year, number) = @monday.iso_week()
  monday = monday_of(year - 1, min(number, 52)) else panic("dates go far beyond any Day")
  Week { monday }
}

// The fourth of January is always in week 1.
fn monday_of(year: Int, number: Int) -> Date? {
  first = try Date.of(year, 1, 4)
  (try first.plus_days(7 * (number - 1))).monday()
}

pub Week is Shown {
  fn text(self) -> Text {
    (year, number) = @monday.iso_week()
    "{year}-W{number.zero_pad(2)}"
  }
}

pub Week is FromText {
  misfit = "must be a week, such as 2027-W05"

  fn read(text: Str) -> Week? {
    (digits, rest) = text.cut_text("-W")
    year = try Year.of(try digits.to_int())
    number = try u8.of(try (try rest).to_int())
    week = Week { monday: try monday_of(year, number) }

    // A year that has no week 53 would otherwise run over into the next.
    if "{week}" == text { week } else { none }
  }
}
