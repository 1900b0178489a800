// What a picker gives its caller to draw.
import time { Date, YearMonth }
import ./layout { column_of, row_of }
import ./rules { Reason }
import ./weekday { Weekday }

pub data Cell {
  date: Date,
  is_today: Bool,
  is_focused: Bool,
  // The day is in the range that a click on the focused day would finish.
  is_previewed: Bool,
  // The day is in the finished range, or is the first day of one that's been started.
  is_chosen: Bool,
  // Why a click on the day would be refused.
  reason: Reason?,
  // Whether someone else has the night that begins on this day, and the night that ends on it. A
  // day with just one of them is a changeover.
  is_night_booked: Bool = false,
  is_night_before_booked: Bool = false,
}

pub fn Cell.is_available(self) -> Bool { @reason is none }

pub data MonthGrid {
  month: YearMonth,
  // The weekday of each column.
  headings: [Weekday; 7],
  // There are four to six. The places before the 1st and after the month's last day are none.
  weeks: List<[Cell?; 7]>,
}

pub spec fn MonthGrid.holds_every_date(self) -> Bool {
  every day: Date {
    if day.year_month() == @month {
      row_of(day, @headings[0]) < @weeks.size
        and @weeks[row_of(day, @headings[0])][column_of(day, @headings[0])]?.date == some(day)
    }
  }
}

// The month ends in the last row, so there's no blank one after it.
pub spec fn MonthGrid.has_no_spare_week(self) -> Bool {
  4 <= @weeks.size <= 6 and @weeks.size == row_of(@month.last_day(), @headings[0]) + 1
}

// A date has just one row and one column, so this also rules out a date that's there twice.
pub spec fn MonthGrid.has_each_cell_in_place(self) -> Bool {
  every row, week in @weeks {
    every column, place in week {
      if place is some(cell) {
        cell.date.year_month() == @month
          and @headings[column].number == time.weekday_of(cell.date)
          and row == row_of(cell.date, @headings[0])
          and column == column_of(cell.date, @headings[0])
      }
    }
  }
}
