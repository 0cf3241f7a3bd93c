// The periods that are compared: one week, or a run such as 2027-W05..2027-W06.
import ./week { Week }

// Both ends are included.
pub type Period { pub readonly first: Week, pub readonly last: Week }
  where first.monday <= last.monday

pub fn Period.of(week: Week) -> Period { Period { first: week, last: week } }

pub Period is Shown {
  fn text(self) -> Text {
    if @first == @last { "{@first}" } else { "{@first}..{@last}" }
  }
}

pub Period is FromText {
  misfit = "must be a week, or a run from one to a later one, such as 2027-W05..2027-W06"

  fn read(text: Str) -> Period? {
    (from, to) = text.cut_text("..")
    (first, last) = (try Week.read(from), try Week.read(to else from))
    if first.monday <= last.monday { Period { first, last } } else { none }
  }
}

// What a period is compared with.
pub type Against = fixed(Period) | year_before

pub fn Against.period_for(self, period: Period) -> Period {
  match self {
    :fixed(other) => other
    :year_before => Period { first: period.first.year_before(), last: period.last.year_before() }
  }
}

pub Against is Shown {
  fn text(self) -> Text {
    match self {
      :fixed(period) => "{period}"
      :year_before => "year-before"
    }
  }
}

pub Against is FromText {
  misfit =
    "must be year-before, a week, or a run from one to a later one, such as 2027-W05..2027-W06"

  fn read(text: Str) -> Against? {
    if text == "year-before" { :year_before } else { :fixed(try Period.read(text)) }
  }
}
