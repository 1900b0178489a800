// Takes a gap between two bookings whole, through the package's interface.
import rangepicker { Booking, Picker, Rules, Season, StayTerms }
import ./helpers {
  after_new_rules, arriving, booking, choosing, cottage, date, july, july_range, says,
}

fn filling(bookings: List<Booking>) -> StayTerms {
  StayTerms { min_nights: 7, bookings, fill_gaps: true }
}

// The gap is July 10 to 13.
fn three_nights() -> StayTerms { filling([booking(3, 10), booking(13, 20)]) }

fn with_seasons(seasons: List<Season>) -> Rules { cottage(StayTerms { ..three_nights(), seasons }) }

fn on_saturdays(terms: StayTerms) -> Rules {
  Rules { ..cottage(terms), start_weekdays: [:saturday], end_weekdays: [:saturday] }
}

test "a short gap can be taken whole under any minimum, and no part of it can" {
  var picker = Picker(
    each(
      cottage(three_nights()),
      Rules { ..cottage(three_nights()), min_days: 8 },
      with_seasons([Season { first: july(1), last: july(31), min_nights: 14 }]),
      cottage(StayTerms { ..three_nights(), min_nights: Int.max_value() }),
    )
  )

  expect says(picker, july(10)) == "available"
  expect says(picker, july(each(11, 12))) == "no allowed range starts on this day"

  _ = picker.click(july(10))
  expect picker.soonest_end() == july(13)
  expect says(picker, july(each(10, 11, 12))) == "this gap has to be taken whole, until 2027-07-13"
  expect says(picker, july(14)) == "the night of 2027-07-13 is booked"
  _ = picker.click(july(13))
  expect picker.range()?.nights() == 3
}

test "gaps aren't filled by default" {
  picker = Picker(cottage(StayTerms { min_nights: 7, bookings: three_nights().bookings }))
  expect says(picker, july(10)) == "no allowed range starts on this day"
}

test "a whole gap may start and end on any weekday, but a part of it may not" {
  terms = filling([booking(3, 6), booking(22, 31)])
  rules = on_saturdays(terms)
  expect says(Picker(rules), july(6)) == "available"
  expect says(Picker(rules), july(7)) == "a range can't start on this weekday"

  whole = arriving(july(6), rules)
  expect whole.soonest_end() == july(22)
  expect says(whole, july(17)) == "this gap has to be taken whole, until 2027-07-22"

  later = arriving(july(10), rules)
  expect says(later, july(17)) == "available"
  expect says(later, july(22)) == "a range can't end on this weekday"

  too_long = Picker(on_saturdays(StayTerms { ..terms, max_nights: 14 }))
  expect says(too_long, july(6)) == "a range can't start on this weekday"
}

test "a gap that has a shorter stay from its opening day gives the usual reasons" {
  terms = filling([booking(3, 10), booking(22, 31)])
  picker = arriving(july(10), on_saturdays(terms))
  expect picker.soonest_end() == july(17)
  expect says(picker, july(22)) == "available"
  expect says(picker, july(16)) == "a stay has to be at least 7 nights long"
  expect says(picker, july(20)) == "a range can't end on this weekday"

  too_long = arriving(july(10), on_saturdays(StayTerms { ..terms, max_nights: 10 }))
  expect says(too_long, july(22)) == "a stay can be at most 10 nights long"
}

test "a gap of just the minimum has to be taken whole too" {
  picker = arriving(july(10), cottage(filling([booking(3, 10), booking(17, 24)])))
  expect picker.refusal(july(16)) == :whole_gap_only(july(17))
}

test "a gap lies between booked nights, however the bookings are listed" {
  bookings: List<Booking> = [booking(13, 20), booking(5, 8), booking(11, 11), booking(3, 10)]
  rules = cottage(filling(bookings))
  expect choosing(july_range(10, 13), rules) == "chosen"
  expect choosing(july_range(10, 11), rules)
    == "last day, 2027-07-11: this gap has to be taken whole, until 2027-07-13"
  expect says(Picker(rules), july(1)) == "no allowed range starts on this day"

  june = Booking { arrival: date("2027-06-26"), departure: july(1) }
  expect choosing(july_range(1, 3), cottage(filling(bookings + [june]))) == "chosen"
}

test "a backward range from a gap's opening day is refused as backward" {
  expect choosing(july_range(6, 2), on_saturdays(filling([booking(3, 6), booking(8, 10)])))
    == "last day, 2027-07-02: this day is before the first day"
}

test "the period and the earliest and latest dates apply to a gap" {
  rules = cottage(three_nights())
  cut_short =
    each(Rules { ..rules, latest: july(12) }, Rules { ..rules, today: july(12), period: :past })
  expect says(Picker(cut_short), july(10)) == "no allowed range starts on this day"
  expect says(Picker(Rules { ..rules, earliest: july(11) }), july(10)) == "this day is too early"
  expect choosing(july_range(10, 13), Rules { ..rules, earliest: july(10), latest: july(13) })
    == "chosen"

  begun = Picker(Rules { ..rules, today: july(11) })
  expect says(begun, july(10)) == "this day is in the past"
  expect says(begun, july(11)) == "no allowed range starts on this day"
}

test "a maximum in days applies to a gap, and counts both ends" {
  expect choosing(july_range(10, 13), Rules { ..cottage(three_nights()), max_days: 4 }) == "chosen"
  expect choosing(july_range(10, 13), Rules { ..cottage(three_nights()), max_days: 3 })
    == "first day, 2027-07-10: no allowed range starts on this day"
}

test "a gap with a blocked day can't be taken" {
  rules = cottage(three_nights())
  expect says(Picker(Rules { ..rules, blocked: [july(10)] }), july(10)) == "this day is blocked"
  expect choosing(july_range(10, 13), Rules { ..rules, blocked: [july(each(11, 12, 13))] })
    == "first day, 2027-07-10: no allowed range starts on this day"
}

test "a season with no weekdays rules out a gap that opens or closes in it" {
  no_departures = with_seasons([Season { first: july(13), last: july(13), end_weekdays: [] }])
  expect says(Picker(no_departures), july(10)) == "no allowed range starts on this day"

  no_arrivals = with_seasons([Season { first: july(10), last: july(10), start_weekdays: [] }])
  expect says(Picker(no_arrivals), july(10)) == "this day is closed to arrivals"
}

test "a closed season doesn't rule out a gap that runs through it, or once it's overridden" {
  closed = Season { first: july(11), last: july(12), start_weekdays: [], end_weekdays: [] }
  expect choosing(july_range(10, 13), with_seasons([closed])) == "chosen"

  all_july = Season { ..closed, first: july(1), last: july(31) }
  mondays = Season { ..all_july, start_weekdays: [:monday], end_weekdays: [:monday] }
  expect choosing(july_range(10, 13), with_seasons([all_july, mondays])) == "chosen"
}

test "keys preview and choose a whole gap, and no less" {
  var picker = arriving(july(10), cottage(three_nights()))
  picker.hover(july(12))
  expect picker.preview() is none
  expect picker.press(:enter) == :refused(:whole_gap_only(july(13)))
  _ = picker.press(:right)
  expect picker.preview() == july_range(10, 13) and picker.cell(july(11)).is_previewed
  expect picker.press(:enter) == :finished(july_range(10, 13))
}

test "new rules keep a short stay only while it fills a gap" {
  (terms, words) = each(
    (filling([booking(3, 10), booking(13, 20), booking(24, 31)]), "kept"),
    (
      filling([booking(3, 10), booking(14, 20)]),
      "last day, 2027-07-13: this gap has to be taken whole, until 2027-07-14",
    ),
    (filling([booking(3, 10)]), "last day, 2027-07-13: a stay has to be at least 7 nights long"),
    (
      StayTerms { ..three_nights(), fill_gaps: false },
      "first day, 2027-07-10: no allowed range starts on this day",
    ),
  )

  expect after_new_rules(july_range(10, 13), cottage(three_nights()), cottage(terms)) == words
}

test "a stay in a gap needs the finished booking before it, and is ruled out by its own" {
  june = Booking { arrival: date("2027-06-26"), departure: july(1) }
  rules = cottage(filling([june, booking(4, 20)]))
  expect after_new_rules(july_range(1, 4), rules, cottage(filling([booking(4, 20)])))
    == "first day, 2027-07-01: no allowed range starts on this day"

  with_own_booking = cottage(filling([june, booking(4, 20), booking(1, 4)]))
  expect after_new_rules(july_range(1, 4), rules, with_own_booking)
    == "first day, 2027-07-01: the night of 2027-07-01 is booked"
}
