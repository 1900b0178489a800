// Lets a cottage by the night, through the package's interface.
import rangepicker { Booking, Picker, Rules, Season, StayTerms, Weekday }
import time { Date }
import ./helpers {
  after_new_rules, arriving, august, booking, choosing, cottage, date, july, july_range, rental,
  says, two_to_fourteen,
}

// Stays run from Saturday to Saturday, and July 10 to 17 is free between two bookings.
fn two_weeks_booked() -> Rules {
  terms = StayTerms { min_nights: 7, bookings: [booking(3, 10), booking(17, 24)] }
  Rules { ..cottage(terms), start_weekdays: [:saturday], end_weekdays: [:saturday] }
}

test "the week between two bookings can be had" {
  var picker = Picker(two_weeks_booked())
  expect says(picker, july(3)) == "the night of 2027-07-03 is booked"
  expect says(picker, july(each(10, 24))) == "available"

  _ = picker.click(july(10))
  expect picker.soonest_end() == july(17)
  expect says(picker, july(16)) == "a stay has to be at least 7 nights long"
  expect says(picker, july(24)) == "the night of 2027-07-17 is booked"
  _ = picker.click(july(17))
  expect picker.range()?.nights() == 7 and picker.range()?.days() == 8
}

test "keys preview and choose a stay up to a booking, and no further" {
  var picker = arriving(july(10), two_weeks_booked())
  _ = picker.press(:down)
  expect picker.preview() == july_range(10, 17)
  _ = picker.press(:down)
  expect picker.preview() is none
  expect picker.press(:enter) == :refused(:night_booked(july(17)))
  _ = picker.press(:up)
  expect picker.press(:enter) == :finished(july_range(10, 17))
}

test "a booking of one night can be left on, but not arrived on or crossed" {
  var picker = Picker(cottage(StayTerms { bookings: [booking(10, 11)] }))
  expect says(picker, july(each(9, 11))) == "available"
  expect says(picker, july(10)) == "the night of 2027-07-10 is booked"

  _ = picker.click(july(9))
  expect says(picker, july(9)) == "a stay has to be at least 1 night long"
  expect says(picker, july(10)) == "available"
  expect says(picker, july(11)) == "the night of 2027-07-10 is booked"
}

test "a blocked day is closed even for a departure" {
  picker =
    Picker(Rules { ..cottage(StayTerms { bookings: [booking(10, 11)] }), blocked: [july(10)] })
  expect says(picker, july(10)) == "this day is blocked"
  expect says(picker, july(9)) == "no allowed range starts on this day"
}

test "a booked night is named after a blocked day, and before a weekday" {
  rules = Rules { ..two_weeks_booked(), blocked: [july(20)] }
  expect Picker(rules).refusal(july(5)) == :night_booked(july(5))
  expect arriving(july(10), rules).refusal(july(20)) == :blocked
  expect arriving(july(10), rules).refusal(july(19)) == :night_booked(july(17))
}

test "a stay is dropped if a booking that comes in takes one of its nights" {
  (bookings, words) = each<(List<Booking>, Str)>(
    ([booking(2, 5), booking(8, 12)], "kept"),
    ([booking(6, 6)], "kept"),
    ([booking(7, 9)], "last day, 2027-07-08: the night of 2027-07-07 is booked"),
    ([booking(6, 9)], "first day, 2027-07-05: no allowed range starts on this day"),
    ([booking(4, 6)], "first day, 2027-07-05: the night of 2027-07-05 is booked"),
  )

  terms = StayTerms { min_nights: 2 }
  booked = StayTerms { ..terms, bookings }
  expect after_new_rules(july_range(5, 8), cottage(terms), cottage(booked)) == words
}

test "a booking that comes in while an arrival waits can't be stayed through" {
  var picker = arriving(july(5), cottage(StayTerms {}))
  picker.hover(july(8))
  expect picker.set_rules(cottage(StayTerms { bookings: [booking(7, 9)] })) is none
  expect picker.preview() is none
  expect picker.press(:enter) == :refused(:night_booked(july(7)))

  expect picker.set_rules(cottage(StayTerms { bookings: [booking(5, 6)] }))?.reason
    == :night_booked(july(5))
  expect picker.selection == :nothing
}

test "bookings may overlap, come in any order and take no night" {
  rules = cottage(StayTerms { bookings: [booking(12, 14), booking(5, 20), booking(25, 25)] })
  expect says(Picker(rules), july(15)) == "the night of 2027-07-15 is booked"
  expect choosing(july_range(20, 27), rules) == "chosen"
  expect choosing(july_range(2, 22), each(rules, Rules { ..rules, blocked: [july(4)] }))
    == "last day, 2027-07-22: the night of 2027-07-05 is booked"
}

test "a backward range takes no night" {
  expect choosing(july_range(12, 2), cottage(StayTerms { bookings: [booking(2, 10)] }))
    == "last day, 2027-07-02: this day is before the first day"
}

// Returns whether the night before a day is booked, and whether its own is.
fn halves(day: Date, rules: Rules) -> (Bool, Bool) {
  cell = Picker(rules).cell(day)
  (cell.is_night_before_booked, cell.is_night_booked)
}

test "a cell says which of its two nights are booked" {
  expect halves(july(each(3, 17)), two_weeks_booked()) == (false, true)
  expect halves(july(5), two_weeks_booked()) == (true, true)
  expect halves(july(10), two_weeks_booked()) == (true, false)
  expect halves(july(12), two_weeks_booked()) == (false, false)
}

test "a cell's nights don't depend on why its day is unavailable" {
  expect halves(july(5), Rules { ..two_weeks_booked(), today: july(12) }) == (true, true)
  expect halves(july(each(10, 11)), Rules { ..rental(), blocked: [july(10)] }) == (false, false)
}

test "a booking may fill the calendar" {
  (first, last) = (date("0000-01-01"), date("9999-12-31"))
  rules = cottage(StayTerms { bookings: [Booking { arrival: first, departure: last }] })
  expect halves(first, rules) == (false, true)
  expect halves(last, rules) == (true, false)
}

fn september(day: Int) -> Date { Date.of(2027, 9, day) else panic("September has that day") }

test "a season's minimum may be above the maximum, and then nobody arrives in it" {
  rules = two_to_fourteen([Season { first: august(1), last: august(31), min_nights: 21 }])
  expect says(Picker(rules), each(july(31), september(1))) == "available"
  expect says(Picker(rules), august(each(1, 31))) == "no allowed range starts on this day"
  expect arriving(july(31), rules).soonest_end() == august(2)
}

test "a season may be looser than the year-round rules" {
  quiet = Season { first: july(5), last: july(9), min_nights: 1, start_weekdays: [:tuesday] }
  rules = Rules { ..two_to_fourteen([quiet]), start_weekdays: [:saturday] }
  expect arriving(july(6), rules).soonest_end() == july(7)
  expect Picker(rules).refusal(july(13)) == :not_a_start_weekday

  // It doesn't loosen a limit in days.
  expect arriving(july(6), Rules { ..rules, min_days: 3 }).soonest_end() == july(8)
}

fn summer() -> Season {
  Season {
    first: july(10),
    last: august(28),
    min_nights: 7,
    start_weekdays: [:saturday],
    end_weekdays: [:saturday],
  }
}

test "the arrival decides the minimum, and the departure the end weekdays" {
  rules = two_to_fourteen([summer()])
  expect says(Picker(rules), july(12)) == "a range can't start on this weekday"
  expect arriving(july(8), rules).soonest_end() == july(10)

  into_summer = arriving(july(9), rules)
  expect says(into_summer, july(10)) == "a stay has to be at least 2 nights long"
  expect says(into_summer, july(11)) == "a range can't end on this weekday"
  expect into_summer.soonest_end() == july(17)

  out_of_summer = arriving(august(28), rules)
  expect says(out_of_summer, september(3)) == "a stay has to be at least 7 nights long"
  expect says(out_of_summer, september(each(4, 5, 11))) == "available"
  expect says(out_of_summer, september(12)) == "a stay can be at most 14 nights long"
}

test "an arrival isn't offered if a booking comes before the next season's end weekday" {
  terms = StayTerms {
    min_nights: 2,
    max_nights: 14,
    bookings: [booking(15, 20)],
    seasons: [summer()],
  }

  expect says(Picker(cottage(terms)), july(8)) == "available"
  expect says(Picker(cottage(terms)), july(9)) == "no allowed range starts on this day"
}

test "a season with no weekdays closes its dates, unless a later one opens them" {
  closed = Season { first: july(17), last: july(17), start_weekdays: [], end_weekdays: [] }
  rules = two_to_fourteen([summer(), closed])
  expect says(Picker(rules), july(17)) == "this day is closed to arrivals"
  expect arriving(july(10), rules).soonest_end() == july(24)
  expect says(Picker(rules), july(9)) == "no allowed range starts on this day"

  (hidden, plain) = (two_to_fourteen([closed, summer()]), two_to_fourteen([summer()]))
  expect Picker(hidden).grids() == Picker(plain).grids()
  arrival = july(each(9, 10))
  expect arriving(arrival, hidden).grids() == arriving(arrival, plain).grids()
}

test "a season leaves what it doesn't give to the seasons before it" {
  rules = two_to_fourteen([summer(), Season { first: july(24), last: july(31), min_nights: 3 }])
  expect says(Picker(rules), july(26)) == "a range can't start on this weekday"

  picker = arriving(july(24), rules)
  expect says(picker, july(26)) == "a stay has to be at least 3 nights long"
  expect says(picker, july(27)) == "a range can't end on this weekday"
  expect picker.soonest_end() == july(31)
}

test "a season's end weekday may come before the year-round one" {
  open_day = Season { first: july(7), last: july(7), end_weekdays: [:wednesday] }
  rules = Rules { ..two_to_fourteen([open_day]), end_weekdays: [:saturday] }
  expect arriving(july(2), rules).soonest_end() == july(7)
}

test "the soonest end is found beyond a closed season, unless that runs to the calendar's end" {
  (last, soonest) =
    each<(Date, Date?)>((date("9999-12-30"), date("9999-12-31")), (date("9999-12-31"), none))
  closed = Season { first: date("0000-01-01"), last, end_weekdays: [] }
  var picker = Picker(cottage(StayTerms { seasons: [closed] }))
  _ = picker.click(july(5))
  expect picker.soonest_end() == soonest
}

test "a new season drops a stay, and names the end at fault" {
  expect after_new_rules(july_range(8, 12), two_to_fourteen([]), two_to_fourteen([summer()]))
    == "last day, 2027-07-12: a range can't end on this weekday"
}

test "seasons can keep changeovers to the summers" {
  closed = Season {
    first: date("0000-01-01"),
    last: date("9999-12-31"),
    start_weekdays: [],
    end_weekdays: [],
  }

  this_year = Season {
    first: july(1),
    last: august(31),
    start_weekdays: Weekday.all,
    end_weekdays: Weekday.all,
  }

  next_year = Season { ..this_year, first: date("2028-07-01"), last: date("2028-08-31") }
  rules = cottage(StayTerms { max_nights: 28, seasons: [closed, this_year, next_year] })
  expect says(Picker(rules), each(july(1), august(30), next_year.first)) == "available"
  expect says(Picker(rules), august(31)) == "no allowed range starts on this day"
  expect says(Picker(rules), september(1)) == "this day is closed to arrivals"
  expect says(arriving(august(30), rules), september(1)) == "this day is closed to departures"
}
