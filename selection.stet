// How far someone has got in choosing a range, and what can be wrong with their choice.
import time { Date }
import ./dates { is_within, length, night_count }
import ./rules { Reason, Rules }

// Both ends are included.
pub data DateRange { first: Date, last: Date }

DateRange is Shown {
  fn text(self) -> Text { "{@first} to {@last}" }
}

pub fn DateRange.days(self) -> Int {
  claim result == length(@first, @last)

  time.days_between(@first, @last) + 1
}

// A stay takes the night of each of its days but the last.
pub fn DateRange.nights(self) -> Int {
  claim result == night_count(@first, @last)

  time.days_between(@first, @last)
}

pub fn DateRange.has(self, day: Date) -> Bool {
  claim result == is_within(day, @first, @last)

  @first <= day <= @last
}

pub type Selection = nothing | started(Date) | finished(DateRange)

pub fn Selection.has(self, day: Date) -> Bool {
  claim result == match self {
    :nothing => false
    :started(first) => is_within(day, first, first)
    :finished(range) => is_within(day, range.first, range.last)
  }

  match self {
    :nothing => false
    :started(first) => day == first
    :finished(range) => range.has(day)
  }
}

// Returns the range that this day would end, whether or not it's allowed. It's none if the day is
// judged as a first day instead, as each day before a waiting first day is.
internal fn Selection.ending_on(self, day: Date) -> DateRange? {
  if self is :started(first) and first <= day { DateRange { first, last: day } } else { none }
}

pub type RangeEnd = first | last

// Why a range was refused or a selection was dropped, and which of its ends has to change.
pub data Fault { end: RangeEnd, date: Date, reason: Reason }

Fault is Shown {
  fn text(self) -> Text { "{@end.name} day, {@date}: {@reason}" }
}

pub spec fn Selection.is_allowed_by(self, rules: Rules) -> Bool {
  match self {
    :nothing => true
    :started(first) => rules.has_end(first)
    :finished(range) => rules.allows(range.first, range.last)
  }
}

// Whether a fault names the right end of the selection, with the first reason that's true of it.
pub spec fn Selection.is_ruled_out_for(self, fault: Fault, rules: Rules) -> Bool {
  match self {
    :nothing => false
    :started(first) => fault.blames_first(first, rules)
    :finished(range) => if rules.has_end(range.first) {
      fault.blames_last(range, rules)
    } else {
      fault.blames_first(range.first, rules)
    }
  }
}

pub spec fn Fault.blames_first(self, first: Date, rules: Rules) -> Bool {
  @end is :first
    and @date == first
    and rules.explains_start(@reason, first)
    and rules.leads_at_start(@reason, first)
}

pub spec fn Fault.blames_last(self, range: DateRange, rules: Rules) -> Bool {
  @end is :last
    and @date == range.last
    and rules.explains_end(@reason, range.first, range.last)
    and rules.leads_at_end(@reason, range.first, range.last)
}

// Whether changing just the last day could give an allowed range.
pub spec fn DateRange.has_other_end(self, rules: Rules) -> Bool {
  any other: Date { other != @last and rules.allows(@first, other) }
}
