// Times a year's redraw with 5,000 bookings and 500 seasons, laid out to make a search as long as
// can be. Then it draws the whole calendar with a booking every other week, and checks each cell.
// Last, it fills the calendar with short gaps, and takes each one whole.
import rangepicker { Booking, Cell, Picker, Rules, Season, StayTerms }
import time { Date }

const days_in_calendar = 3_652_425

// Day 0 is January 1 of the year 0, which was a Saturday.
fn day(number: Int) -> Date {
  Date { year: 0, month: 1, day: 1 }.plus_days(number) else panic("the calendar has that day")
}

fn main() {
  check_a_year()
  check_the_calendar()
  check_gaps()
}

// The seasons are nested, and allow no departure for 8,000 years. The bookings overlap, and come
// after that, so each day of the first year is an arrival whose soonest end is beyond every season.
fn check_a_year() {
  reopening = 3_000_000
  seasons = List.filled_by(500, at => {
    Season {
      first: day(at),
      last: day(reopening - 1 - at * 1000),
      min_nights: at + 1,
      end_weekdays: [],
    }
  })

  bookings = List.filled_by(5000, at => Booking {
    arrival: day(reopening + at),
    departure: day(reopening + at + 30),
  })

  rules = Rules {
    today: day(0),
    period: :future,
    stay_terms: StayTerms { bookings: bookings.reversed(), seasons },
  }

  began = Clock.monotonic()
  var picker = Picker(rules, months_shown: 12)
  if cells(picker).count(cell => cell.is_available()) != 366 { panic("an arrival is missing") }
  _ = picker.click(day(0))
  if picker.set_rules(rules) is not none { panic("the arrival is dropped") }
  if cells(picker).any(cell => cell.is_available()) { panic("a closed day is offered") }
  if picker.soonest_end() != some(day(reopening)) { panic("the soonest end is wrong") }

  took = Clock.monotonic() - began
  Console.print("Taking the rules and drawing a year, twice: {took}")
  if took > 1s { panic("that's a noticeable wait") }
}

// Each fortnight has a booked week and then a free one. It also has its own season, which opens it
// on Saturdays. There's no room for a stay after the last booking.
fn check_the_calendar() {
  fortnights = days_in_calendar / 14
  bookings = List.filled_by(fortnights + 1, at => {
    Booking { arrival: day(at * 14), departure: day(min(at * 14 + 7, days_in_calendar - 1)) }
  })

  seasons = List.filled_by(fortnights, at => {
    Season {
      first: day(at * 14 + 1),
      last: day(at * 14 + 14),
      min_nights: 7,
      start_weekdays: [:saturday],
      end_weekdays: [:saturday],
    }
  })

  terms = StayTerms { min_nights: 8, bookings: bookings.reversed(), seasons }
  picker =
    Picker(Rules { today: day(0), period: :future, stay_terms: terms }, months_shown: 120_000)
  drawn = cells(picker)
  if drawn.size != days_in_calendar { panic("a date is missing") }
  for number, cell in drawn {
    is_last = number == days_in_calendar - 1
    if cell.is_available() != (number % 14 == 7) { panic("a date is wrongly offered or refused") }
    if cell.is_night_booked != (number % 14 < 7 and not is_last) { panic("a night is wrong") }
    if cell.is_night_before_booked != (1 <= number % 14 <= 7) { panic("a night before is wrong") }
  }
}

// Every fourth night is booked, so each gap is too short, and has a wrong weekday at one end or
// both. The calendar's last day has no night to book, so the nights just before it aren't a gap.
fn check_gaps() {
  gaps = days_in_calendar / 4 - 1
  bookings =
    List.filled_by(gaps + 1, at => Booking { arrival: day(at * 4), departure: day(at * 4 + 1) })
  rules = Rules {
    today: day(0),
    period: :future,
    start_weekdays: [:saturday],
    end_weekdays: [:saturday],
    stay_terms: StayTerms { min_nights: 7, bookings: bookings.reversed(), fill_gaps: true },
  }

  var picker = Picker(rules, months_shown: 120_000)
  for number, cell in cells(picker) {
    opens_gap = number % 4 == 1 and number / 4 < gaps
    if cell.is_available() != opens_gap { panic("a date is wrongly offered or refused") }
  }

  for at in 0..gaps {
    closing = day(at * 4 + 4)
    _ = picker.click(day(at * 4 + 1))
    if picker.soonest_end() != some(closing) { panic("a gap's soonest end is wrong") }
    if picker.click(day(at * 4 + 3)) != :refused(:whole_gap_only(closing)) {
      panic("part of a gap has the wrong answer")
    }

    if picker.click(closing) is not :finished(_) { panic("a whole gap is refused") }
  }
}

fn cells(picker: Picker) -> List<Cell> {
  picker.grids().flat_map(grid => grid.weeks.flat_map(week => week.filter_map(place => place)))
}
