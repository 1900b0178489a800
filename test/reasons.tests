// A reason shouldn't send a guest to try something that will be refused as well.
import rangepicker { Picker, Rules, Season, StayTerms }
import ./helpers { arriving, choosing, cottage, date, july, july_range, says }

// Nobody comes or goes from July 12 to 18.
fn quiet_week(min_nights: Int) -> Rules {
  quiet = Season { first: july(12), last: july(18), start_weekdays: [], end_weekdays: [] }
  Rules {
    ..cottage(StayTerms { min_nights, seasons: [quiet] }),
    start_weekdays: [:monday, :saturday],
  }
}

test "a day with no start weekdays is closed to arrivals, whatever its weekday" {
  picker = Picker(quiet_week(2))
  expect says(picker, july(each(12, 13))) == "this day is closed to arrivals"
  expect says(picker, july(20)) == "a range can't start on this weekday"
  expect choosing(july_range(13, 20), quiet_week(2))
    == "first day, 2027-07-13: this day is closed to arrivals"
}

test "a day with no end weekdays is closed to departures, unless the stay is too short" {
  picker = arriving(july(10), quiet_week(2))
  expect says(picker, july(11)) == "a stay has to be at least 2 nights long"
  expect says(picker, july(12)) == "this day is closed to departures"
  expect picker.soonest_end() == july(19)
  expect says(arriving(july(10), quiet_week(3)), july(12))
    == "a stay has to be at least 3 nights long"
}

// Says what's wrong with July 11 and August 20, from July 10, if stays are of 7 to 14 nights.
fn limits_named(min_days: Int, max_days: Int) -> (Text, Text) {
  rules = Rules { ..cottage(StayTerms { min_nights: 7, max_nights: 14 }), min_days, max_days }
  picker = arriving(july(10), rules)
  (says(picker, july(11)), says(picker, date("2027-08-20")))
}

test "the stricter of two limits is named, and in a tie, the days" {
  expect limits_named(each(3, 7), each(16, 30))
    == ("a stay has to be at least 7 nights long", "a stay can be at most 14 nights long")
  expect limits_named(10, 12)
    == ("a range has to be at least 10 days long", "a range can be at most 12 days long")
  expect limits_named(8, 15)
    == ("a range has to be at least 8 days long", "a range can be at most 15 days long")
}

test "the minimum in days is compared with the one in nights that's in force on arrival" {
  terms = StayTerms { min_nights: 5 }
  rules = Rules { ..cottage(terms), min_days: 4 }
  expect says(arriving(july(5), rules), july(7)) == "a stay has to be at least 5 nights long"
  expect choosing(july_range(5, 7), rules)
    == "last day, 2027-07-07: a stay has to be at least 5 nights long"

  all_july = Season { first: july(1), last: july(31), min_nights: 2 }
  looser = Rules { ..rules, stay_terms: StayTerms { ..terms, seasons: [all_july] } }
  expect says(arriving(july(5), looser), july(6)) == "a range has to be at least 4 days long"
}

test "a maximum as large as can be is never the stricter" {
  endless = Int.max_value()
  by_nights = Rules { ..cottage(StayTerms { max_nights: 3 }), max_days: endless }
  expect arriving(july(5), by_nights).refusal(july(20)) == :too_many_nights(3)
  by_days = Rules { ..cottage(StayTerms { max_nights: endless }), max_days: 3 }
  expect arriving(july(5), by_days).refusal(july(20)) == :too_long(3)
}
