// ISO weeks, which run from Monday to Sunday and are written as 2027-W05.
import time { Date }
import ./market { Day }

pub type Week { pub readonly monday: Day }
  claim @monday.weekday() == 1

// The first Day is a Monday, so every Day's week begins on one.
pub fn Week.of(day: Day) -> Week { Week { monday: day.monday() } }

pub fn Week.sunday(self) -> Date { @days_later(6) }
pub fn Week.next_monday(self) -> Date { @days_later(7) }

fn Week.days_later(self, days: u8) -> Date {
  @monday.plus_days(days) else panic("dates go far past any Day")
}

pub Week is Shown {
  fn text(self) -> Text {
    (year, number) = @monday.iso_week()
    "{year}-W{number.zero_pad(2)}"
  }
}

pub Week is FromText {
  misfit = "must be a week, such as 2027-W05"

  fn read(text: Str) -> Week? {
    (year, rest) = text.cut_text("-W")
    number = try u8.of(try (try rest).to_int())

    // The fourth of January is always in week 1.
    first = try Date.of(try year.to_int(), 1, 4)
    monday = try first.plus_days(7 * (Int(number) - 1) - (first.weekday() - 1))
    week = Week.of(try Day.of(monday))

    // A year that has no week 53 would otherwise run over into the next.
    if "{week}" == text { week } else { none }
  }
}
