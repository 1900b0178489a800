// Draws every month of the years 0 to 9999, with every fourth day blocked, and checks each cell by
// counting days and weekdays from the start. Then it tries a range from each day, and draws the
// months again with a first day waiting at their end.
import rangepicker { DateRange, Fault, Picker, Rules, Weekday }
import time { Date }

const days_in_calendar = 3_652_425

fn main() {
  first = Date.of(0, 1, 1) else panic("that's a date")
  last = Date.of(9999, 12, 31) else panic("that's a date")
  blocked = first.through(last).filter(day => time.days_between(first, day) % 4 == 3).reversed()
  rules = Rules { today: first, period: :future, blocked, min_days: 3 }

  var picker = Picker(rules, months_shown: 120_000, week_start: :sunday)
  check_cells(picker, first, can_start)
  check_faults(edit picker, first, last)

  // The last start in the calendar is December 27, and the 29th is its only end.
  waiting = Date.of(9999, 12, 27) else panic("that's a date")
  if picker.click(waiting) != :started(waiting) { panic("the last start is refused") }
  check_cells(picker, first, number => {
    if number < days_in_calendar - 5 { can_start(number) } else { number == days_in_calendar - 3 }
  })

  fault = picker.set_rules(Rules { ..rules, earliest: last, latest: first })
  if fault != some(Fault { end: :first, date: waiting, reason: :too_early }) {
    panic("crossed limits give the wrong fault")
  }
}

// There are three days between one blocked day and the next, so only the first can start a range.
fn can_start(number: Int) -> Bool { number % 4 == 0 and number + 3 <= days_in_calendar }

// No range can reach the calendar's last day, so each of these is refused.
fn check_faults(edit picker: Picker, first: Date, last: Date) {
  for number, day in first.through(last) {
    picker.choose(DateRange { first: day, last }) catch fault {
      if (fault.end is :last) != can_start(number) { panic("the wrong end is at fault") }
      continue
    }

    panic("a range is wrongly chosen")
  }
}

fn check_cells(picker: Picker, first: Date, is_offered: fn(Int) -> Bool) {
  var seen = 0
  for grid in picker.grids() {
    for week in grid.weeks {
      for column, place in week {
        cell = place else continue
        if time.days_between(first, cell.date) != seen { panic("a date is out of order") }

        // January 1 of the year 0 was a Saturday.
        weekday = Weekday.all[(seen + 5) % 7]
        if grid.headings[column] != weekday { panic("a date is under the wrong weekday") }

        if cell.is_available() != is_offered(seen) { panic("a date is wrongly offered or refused") }
        seen += 1
      }
    }
  }

  if seen != days_in_calendar { panic("a date is missing") }
}
