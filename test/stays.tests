// Lets a cottage by the night, around other guests' bookings.
import rangepicker { Booking, Picker, Rules, StayTerms }
import time { Date }
import ./helpers {
  after_new_rules, arriving, booking, choosing, cottage, date, july, july_range, rental, says,
}

// Stays run from Saturday to Saturday, and July 10 to 17 is free between two bookings.
fn two_weeks_booked() -> Rules {
  terms = StayTerms { min_nights: 7, bookings: [booking(3, 10), booking(17, 24)] }
  Rules { ..cottage(terms), start_weekdays: [:saturday], end_weekdays: [:saturday] }
}

test "the week between two bookings can be had" {
  var picker = Picker(two_weeks_booked())
  expect says(picker, july(3)) == "the night of 2027-07-03 is booked"
  expect says(picker, july(each(10, 24))) == "available"

  _ = picker.click(july(10))
  expect picker.soonest_end() == july(17)
  expect says(picker, july(16)) == "a stay has to be at least 7 nights long"
  expect says(picker, july(24)) == "the night of 2027-07-17 is booked"
  _ = picker.click(july(17))
  expect picker.range()?.nights() == 7 and picker.range()?.days() == 8
}

test "keys preview and choose a stay up to a booking, and no further" {
  var picker = arriving(july(10), two_weeks_booked())
  _ = picker.press(:down)
  expect picker.preview() == july_range(10, 17)
  _ = picker.press(:down)
  expect picker.preview() is none
  expect picker.press(:enter) == :refused(:night_booked(july(17)))
  _ = picker.press(:up)
  expect picker.press(:enter) == :finished(july_range(10, 17))
}

test "a booking of one night can be left on, but not arrived on or crossed" {
  var picker = Picker(cottage(StayTerms { bookings: [booking(10, 11)] }))
  expect says(picker, july(each(9, 11))) == "available"
  expect says(picker, july(10)) == "the night of 2027-07-10 is booked"

  _ = picker.click(july(9))
  expect says(picker, july(9)) == "a stay has to be at least 1 night long"
  expect says(picker, july(10)) == "available"
  expect says(picker, july(11)) == "the night of 2027-07-10 is booked"
}

test "a blocked day is closed even for a departure" {
  picker =
    Picker(Rules { ..cottage(StayTerms { bookings: [booking(10, 11)] }), blocked: [july(10)] })
  expect says(picker, july(10)) == "this day is blocked"
  expect says(picker, july(9)) == "no allowed range starts on this day"
}

test "a booked night is named after a blocked day, and before a weekday" {
  rules = Rules { ..two_weeks_booked(), blocked: [july(20)] }
  expect Picker(rules).refusal(july(5)) == :night_booked(july(5))
  expect arriving(july(10), rules).refusal(july(20)) == :blocked
  expect arriving(july(10), rules).refusal(july(19)) == :night_booked(july(17))
}

test "a stay is dropped if a booking that comes in takes one of its nights" {
  (bookings, words) = each<(List<Booking>, Str)>(
    ([booking(2, 5), booking(8, 12)], "kept"),
    ([booking(6, 6)], "kept"),
    ([booking(7, 9)], "last day, 2027-07-08: the night of 2027-07-07 is booked"),
    ([booking(6, 9)], "first day, 2027-07-05: no allowed range starts on this day"),
    ([booking(4, 6)], "first day, 2027-07-05: the night of 2027-07-05 is booked"),
  )

  terms = StayTerms { min_nights: 2 }
  booked = StayTerms { ..terms, bookings }
  expect after_new_rules(july_range(5, 8), cottage(terms), cottage(booked)) == words
}

test "a booking that comes in while an arrival waits can't be stayed through" {
  var picker = arriving(july(5), cottage(StayTerms {}))
  picker.hover(july(8))
  expect picker.set_rules(cottage(StayTerms { bookings: [booking(7, 9)] })) is none
  expect picker.preview() is none
  expect picker.press(:enter) == :refused(:night_booked(july(7)))

  expect picker.set_rules(cottage(StayTerms { bookings: [booking(5, 6)] }))?.reason
    == :night_booked(july(5))
  expect picker.selection == :nothing
}

test "bookings may overlap, come in any order and take no night" {
  rules = cottage(StayTerms { bookings: [booking(12, 14), booking(5, 20), booking(25, 25)] })
  expect says(Picker(rules), july(15)) == "the night of 2027-07-15 is booked"
  expect choosing(july_range(20, 27), rules) == "chosen"
  expect choosing(july_range(2, 22), each(rules, Rules { ..rules, blocked: [july(4)] }))
    == "last day, 2027-07-22: the night of 2027-07-05 is booked"
}

test "a backward range takes no night" {
  expect choosing(july_range(12, 2), cottage(StayTerms { bookings: [booking(2, 10)] }))
    == "last day, 2027-07-02: this day is before the first day"
}

// Returns whether the night before a day is booked, and whether its own is.
fn halves(day: Date, rules: Rules) -> (Bool, Bool) {
  cell = Picker(rules).cell(day)
  (cell.is_night_before_booked, cell.is_night_booked)
}

test "a cell says which of its two nights are booked" {
  expect halves(july(each(3, 17)), two_weeks_booked()) == (false, true)
  expect halves(july(5), two_weeks_booked()) == (true, true)
  expect halves(july(10), two_weeks_booked()) == (true, false)
  expect halves(july(12), two_weeks_booked()) == (false, false)
}

test "a cell's nights don't depend on why its day is unavailable" {
  expect halves(july(5), Rules { ..two_weeks_booked(), today: july(12) }) == (true, true)
  expect halves(july(each(10, 11)), Rules { ..rental(), blocked: [july(10)] }) == (false, false)
}

test "a booking may fill the calendar" {
  (first, last) = (date("0000-01-01"), date("9999-12-31"))
  rules = cottage(StayTerms { bookings: [Booking { arrival: first, departure: last }] })
  expect halves(first, rules) == (false, true)
  expect halves(last, rules) == (true, false)
}
