// Which months are shown, and which of their days has the focus.
import time { Date, YearMonth }

// A Date is in the years 0 to 9999.
const months_in_calendar = 120_000

pub type MonthCount = Int where 1 <= it <= months_in_calendar

// Counts the months since January of the year 0.
pub type MonthNumber = Int where 0 <= it < months_in_calendar

pub type View {
  pub readonly focus: Date,
  pub readonly first_month: MonthNumber,
  pub readonly month_count: MonthCount,
}
  claim @first_month + @month_count <= months_in_calendar
  claim @first_month <= month_number(@focus) < @first_month + @month_count

// The other months come after the focused one, or before it if the view `looks_back`.
pub fn View.new(focus: Date, month_count: MonthCount, looks_back: Bool) -> View {
  claim result.focus == focus and result.month_count == month_count
  claim result.opens_on_focus(looks_back)

  first = month_number(focus) - if looks_back { month_count - 1 } else { 0 }
  View { focus, first_month: within_calendar(first, month_count), month_count }
}

pub fn View.months(self) -> List<YearMonth> {
  claim result.size == @month_count
  claim result[month_number(@focus) - @first_month] == @focus.year_month()
  claim every at, month in result { months_before(month) == @first_month + at }

  List.filled_by(@month_count, at => month_at(@first_month + at))
}

pub fn View.shows(self, day: Date) -> Bool {
  claim result == @months().has(day.year_month()) by {
    spec at = month_number(day) - @first_month
    prove if result { @months()[at] == day.year_month() }
  }

  @first_month <= month_number(day) < @first_month + @month_count
}

// Scrolls no further than it takes to show the day.
pub fn View.move_to(edit self, day: Date) {
  claim @focus == day and @month_count == old @month_count
  claim @has_moved_to(day, old self)

  month = month_number(day)
  first_month = @first_month.clamp(month - @month_count + 1, month)
  self = View { ..self, focus: day, first_month }
}

// Moves the focus by some days, unless that would leave the calendar.
pub fn View.step(edit self, days: Int) {
  claim @has_stepped(days, old self)

  if @focus.plus_days(days) is some(day) { @move_to(day) }
}

// Moves the focus and the shown months together, unless the focus would leave the calendar.
pub fn View.turn(edit self, months: Int) {
  claim @has_turned(months, old self)

  focus = @focus.plus_months(months) else return
  self = View { ..self, focus, first_month: within_calendar(@first_month + months, @month_count) }
}

pub fn month_number(day: Date) -> MonthNumber { day.year * 12 + day.month - 1 }

fn month_at(number: MonthNumber) -> YearMonth {
  YearMonth { year: number / 12, month: number % 12 + 1 }
}

// Slides a run of months back inside the calendar, if it sticks out at either end.
fn within_calendar(first: Int, count: MonthCount) -> MonthNumber {
  first.clamp(0, months_in_calendar - count)
}

// The rest says how a view moves. Claims are written in these terms, and no code calls them.

// The focus is in the first month, or the last if the view looks back, unless there'd be no room
// in the calendar for the others.
pub spec fn View.opens_on_focus(self, looks_back: Bool) -> Bool {
  month = months_before(@focus.year_month())
  if looks_back {
    @last_month() == month or @first_month == 0 and @last_month() > month
  } else {
    @first_month == month or @last_month() == months_in_calendar - 1 and @first_month < month
  }
}

// The focus is on `day`, and the months have scrolled only as far as it took to show it.
pub spec fn View.has_moved_to(self, day: Date, before: View) -> Bool {
  month = months_before(day.year_month())
  @focus == day
    and @month_count == before.month_count
    and if month < before.first_month {
      @first_month == month
    } else if month > before.last_month() {
      @last_month() == month
    } else {
      @first_month == before.first_month
    }
}

// The focus has gone this many days. If the calendar has no such day, nothing has changed.
pub spec fn View.has_stepped(self, days: Int, before: View) -> Bool {
  if is_in_calendar(time.epoch_day(before.focus) + days) {
    time.epoch_day(@focus) == time.epoch_day(before.focus) + days and @has_moved_to(@focus, before)
  } else {
    identical(self, before)
  }
}

// The focus has gone this many months, to the same day or else the month's last. The shown months
// have gone as far, or up to an end of the calendar. If the calendar has no such month, nothing has
// changed.
pub spec fn View.has_turned(self, months: Int, before: View) -> Bool {
  month = months_before(before.focus.year_month()) + months
  if 0 <= month < months_in_calendar {
    months_before(@focus.year_month()) == month
      and @focus.day == min(before.focus.day, time.days_in_month(@focus.year, @focus.month))
      and @month_count == before.month_count
      and if before.first_month + months < 0 {
        @first_month == 0
      } else if before.last_month() + months >= months_in_calendar {
        @last_month() == months_in_calendar - 1
      } else {
        @first_month == before.first_month + months
      }
  } else {
    identical(self, before)
  }
}

pub spec fn View.last_month(self) -> Int { @first_month + @month_count - 1 }

pub spec fn months_before(month: YearMonth) -> Int {
  YearMonth { year: 0, month: 1 }.months_until(month)
}

spec fn is_in_calendar(epoch_day: Int) -> Bool {
  time.epoch_day(Date { year: 0, month: 1, day: 1 })
    <= epoch_day
    <= time.epoch_day(Date { year: 9999, month: 12, day: 31 })
}
