// Lets a cottage by the night, through the package's interface.
import rangepicker { DateRange, Picker, Rules, StayTerms }
import time { Date }
import ../helpers { date, july, rental }

fn cottage(terms: StayTerms) -> Rules { Rules { ..rental(), stay_terms: terms } }

// Returns a picker in which this arrival is waiting for its departure.
fn arriving(day: Date, rules: Rules) -> Picker {
  var picker = Picker(rules)
  expect picker.click(day) == :started(day)
  picker
}

fn says(picker: Picker, day: Date) -> Text {
  picker.cell(day).reason.map(reason => "{reason}") else "available"
}

test "a stay takes at least one night, and a range can count them" {
  var picker = arriving(july(9), cottage(StayTerms {}))
  expect says(picker, july(9)) == "a stay has to be at least 1 night long"
  expect picker.soonest_end() == july(10)
  expect picker.click(july(10)) == :finished(DateRange { first: july(9), last: july(10) })
  expect picker.range()?.nights() == 1 and picker.range()?.days() == 2
}

test "a minimum in days applies beside one in nights, and is named first" {
  picker = arriving(july(5), Rules { ..cottage(StayTerms { min_nights: 5 }), min_days: 4 })
  expect says(picker, july(7)) == "a range has to be at least 4 days long"
  expect says(picker, july(each(8, 9))) == "a stay has to be at least 5 nights long"
  expect says(picker, july(10)) == "available"

  longer = arriving(july(5), Rules { ..cottage(StayTerms { min_nights: 2 }), min_days: 4 })
  expect longer.soonest_end() == july(8)
}

test "a maximum in days is named before one in nights, and that before the weekday" {
  rules = Rules { ..cottage(StayTerms { max_nights: 2 }), max_days: 4, end_weekdays: [:wednesday] }
  picker = arriving(july(5), rules)
  expect says(picker, july(7)) == "available"
  expect says(picker, july(8)) == "a stay can be at most 2 nights long"
  expect says(picker, july(9)) == "a range can be at most 4 days long"
}

test "limits in days and nights that leave no length are valid, and offer nothing" {
  picker = Picker(Rules { ..cottage(StayTerms { min_nights: 3 }), max_days: 3 })
  expect picker.refusal(july(5)) == :no_possible_end
}

test "a stay can't run off the end of the calendar" {
  picker = Picker(cottage(StayTerms {}))
  expect picker.refusal(date("9999-12-30")) is none
  expect picker.refusal(date("9999-12-31")) == :no_possible_end

  endless = Picker(cottage(StayTerms { min_nights: Int.max_value() }))
  expect endless.refusal(july(1)) == :no_possible_end
}

test "limits in nights that contradict themselves are refused" {
  too_low = each(0, Int.min_value())
  expect Picker(cottage(StayTerms { min_nights: too_low })) fails :min_nights_below_one
  expect Picker(cottage(StayTerms { min_nights: 3, max_nights: 2 })) fails :max_nights_below_min
  expect Picker(cottage(StayTerms { min_nights: 3, max_nights: 3 })).refusal(july(5)) is none
}
