// Arranges the dates of a month in weeks.
import time { Date, YearMonth }
import ./weekday { Weekday }

// The places before the 1st and after the month's last day are none.
pub type Week = [Date?; 7]

pub type Column = Int where 0 <= it < 7

// Makes a row of the grid, from what goes in each column.
pub fn across<T>(at: fn(Column) -> T) -> [T; 7] {
  [at(0), at(1), at(2), at(3), at(4), at(5), at(6)]
}

// Returns the weekday of each column, from left to right.
pub fn headings(week_start: Weekday) -> [Weekday; 7] {
  claim result[0] == week_start

  across(column => Weekday.all[(Int(week_start) + column) % 7])
}

pub fn column_of(day: Date, week_start: Weekday) -> Int {
  claim 0 <= result < 7 and headings(week_start)[result].number == time.weekday_of(day)

  (day.weekday() - week_start.number).floor_mod(7)
}

pub fn weeks_of(month: YearMonth, week_start: Weekday) -> List<Week> {
  claim 4 <= result.size <= 6
  claim result.size == row_of(month.last_day(), week_start) + 1

  // Each date of the month is in its own place, and nothing else is anywhere.
  claim every day: Date {
    if day.year_month() == month {
      row_of(day, week_start) < result.size
        and result[row_of(day, week_start)][column_of(day, week_start)] == some(day)
    }
  }

  claim every row, week in result {
    every column, place in week {
      if place is some(day) {
        day.year_month() == month
          and row == row_of(day, week_start)
          and column == column_of(day, week_start)
      }
    }
  }

  blanks = column_of(month.first_day(), week_start)

  // A date's place is its number, counted on from the blanks.
  prove every day: Date {
    if day.year_month() == month {
      row_of(day, week_start) * 7 + column_of(day, week_start) == blanks + day.day - 1
    }
  }

  rows = (blanks + time.days_in_month(month.year, month.month)).ceil_div(7)
  List.filled_by(rows, row => {
    across(column => Date.of(month.year, month.month, row * 7 + column - blanks + 1))
  })
}

// How many weeks have begun since the 1st of the day's month.
pub spec fn row_of(day: Date, week_start: Weekday) -> Int {
  (day.day - column_of(day, week_start) + 5) / 7
}

// How many days have passed since the day's week began.
pub spec fn days_into_week(day: Date, week_start: Weekday) -> Int {
  (time.weekday_of(day) + 7 - week_start.number) % 7
}
