// How far someone has got in choosing a range.
import time { Date }
import ./rules { Reason, Rules, is_within, length }

// Both ends are included.
pub data DateRange { first: Date, last: Date }

DateRange is Shown {
  fn text(self) -> Text { "{@first} to {@last}" }
}

pub fn DateRange.days(self) -> Int {
  claim result == length(@first, @last)

  time.days_between(@first, @last) + 1
}

pub fn DateRange.has(self, day: Date) -> Bool {
  claim result == is_within(day, @first, @last)

  @first <= day <= @last
}

pub type Selection = nothing | started(Date) | finished(DateRange)

pub fn Selection.has(self, day: Date) -> Bool {
  claim result == match self {
    :nothing => false
    :started(first) => is_within(day, first, first)
    :finished(range) => is_within(day, range.first, range.last)
  }

  match self {
    :nothing => false
    :started(first) => day == first
    :finished(range) => range.has(day)
  }
}

pub spec fn Selection.is_allowed_by(self, rules: Rules) -> Bool {
  match self {
    :nothing => true
    :started(first) => rules.has_end(first)
    :finished(range) => rules.allows(range.first, range.last)
  }
}

// Whether a reason for dropping the selection under these rules is true, and the first that is.
pub spec fn Selection.is_ruled_out_for(self, reason: Reason, rules: Rules) -> Bool {
  match self {
    :nothing => false
    :started(first) => rules.explains_start(reason, first) and rules.leads_at_start(reason, first)
    :finished(range) => rules.explains_range(reason, range.first, range.last)
      and rules.leads_for_range(reason, range.first, range.last)
  }
}
