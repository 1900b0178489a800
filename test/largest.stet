// Draws every month of the years 0 to 9999, with every fourth day blocked, and checks each cell by
// counting days and weekdays from the start.
import rangepicker { Picker, Rules, Weekday }
import time { Date }

const days_in_calendar = 3_652_425

fn main() {
  first = Date.of(0, 1, 1) else panic("that's a date")
  last = Date.of(9999, 12, 31) else panic("that's a date")
  blocked = first.through(last).filter(day => time.days_between(first, day) % 4 == 3).reversed()
  rules = Rules { today: first, period: :future, blocked, min_days: 3 }

  var seen = 0
  for grid in Picker(rules, months_shown: 120_000, week_start: :sunday).grids() {
    for week in grid.weeks {
      for column, place in week {
        cell = place else continue
        if time.days_between(first, cell.date) != seen { panic("a date is out of order") }

        // January 1 of the year 0 was a Saturday.
        weekday = Weekday.all[(seen + 5) % 7]
        if grid.headings[column] != weekday { panic("a date is under the wrong weekday") }

        // Each gap has three days, so only its first can start a range.
        can_start = seen % 4 == 0 and seen + 3 <= days_in_calendar
        if cell.is_available() != can_start { panic("a date is wrongly offered or refused") }
        seen += 1
      }
    }
  }

  if seen != days_in_calendar { panic("a date is missing") }
}
