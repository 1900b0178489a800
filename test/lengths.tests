// Holds a stay to the limits in days and in nights, and names the stricter of the two.
import rangepicker { DateRange, Picker, Rules, Season, StayTerms }
import ./helpers { arriving, choosing, cottage, date, july, july_range, says }

test "a stay takes at least one night, and a range can count them" {
  var picker = arriving(july(9), cottage(StayTerms {}))
  expect says(picker, july(9)) == "a stay has to be at least 1 night long"
  expect picker.soonest_end() == july(10)
  expect picker.click(july(10)) == :finished(DateRange { first: july(9), last: july(10) })
  expect picker.range()?.nights() == 1 and picker.range()?.days() == 2
}

test "a minimum in days applies beside one in nights, and the stricter is named" {
  picker = arriving(july(5), Rules { ..cottage(StayTerms { min_nights: 5 }), min_days: 4 })
  expect says(picker, july(each(7, 8, 9))) == "a stay has to be at least 5 nights long"
  expect says(picker, july(10)) == "available"

  longer = arriving(july(5), Rules { ..cottage(StayTerms { min_nights: 2 }), min_days: 4 })
  expect longer.soonest_end() == july(8)
}

test "the stricter maximum is named, and before the weekday" {
  rules = Rules { ..cottage(StayTerms { max_nights: 2 }), max_days: 4, end_weekdays: [:wednesday] }
  picker = arriving(july(5), rules)
  expect says(picker, july(7)) == "available"
  expect says(picker, july(each(8, 9))) == "a stay can be at most 2 nights long"
}

test "limits in days and nights that leave no length are valid, and offer nothing" {
  picker = Picker(Rules { ..cottage(StayTerms { min_nights: 3 }), max_days: 3 })
  expect picker.refusal(july(5)) == :no_possible_end
}

test "a stay can't run off the end of the calendar" {
  picker = Picker(cottage(StayTerms {}))
  expect picker.refusal(date("9999-12-30")) is none
  expect picker.refusal(date("9999-12-31")) == :no_possible_end

  endless = Picker(cottage(StayTerms { min_nights: Int.max_value() }))
  expect endless.refusal(july(1)) == :no_possible_end
}

// Says what's wrong with July 11 and August 20, from July 10, if stays are of 7 to 14 nights.
fn limits_named(min_days: Int, max_days: Int) -> (Text, Text) {
  rules = Rules { ..cottage(StayTerms { min_nights: 7, max_nights: 14 }), min_days, max_days }
  picker = arriving(july(10), rules)
  (says(picker, july(11)), says(picker, date("2027-08-20")))
}

test "the stricter of two limits is named, and in a tie, the days" {
  expect limits_named(each(3, 7), each(16, 30))
    == ("a stay has to be at least 7 nights long", "a stay can be at most 14 nights long")
  expect limits_named(10, 12)
    == ("a range has to be at least 10 days long", "a range can be at most 12 days long")
  expect limits_named(8, 15)
    == ("a range has to be at least 8 days long", "a range can be at most 15 days long")
}

test "the minimum in days is compared with the one in nights that's in force on arrival" {
  terms = StayTerms { min_nights: 5 }
  rules = Rules { ..cottage(terms), min_days: 4 }
  expect says(arriving(july(5), rules), july(7)) == "a stay has to be at least 5 nights long"
  expect choosing(july_range(5, 7), rules)
    == "last day, 2027-07-07: a stay has to be at least 5 nights long"

  all_july = Season { first: july(1), last: july(31), min_nights: 2 }
  looser = Rules { ..rules, stay_terms: StayTerms { ..terms, seasons: [all_july] } }
  expect says(arriving(july(5), looser), july(6)) == "a range has to be at least 4 days long"
}

test "a maximum as large as can be is never the stricter" {
  endless = Int.max_value()
  by_nights = Rules { ..cottage(StayTerms { max_nights: 3 }), max_days: endless }
  expect arriving(july(5), by_nights).refusal(july(20)) == :too_many_nights(3)
  by_days = Rules { ..cottage(StayTerms { max_nights: endless }), max_days: 3 }
  expect arriving(july(5), by_days).refusal(july(20)) == :too_long(3)
}
