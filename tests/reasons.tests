// A reason shouldn't send a guest to try something that will be refused as well.
import rangepicker { Picker, Rules, Season, StayTerms }
import ../helpers { july }
import ./cottage { arriving, choosing, cottage, says, stay }

// Nobody comes or goes from July 12 to 18.
fn quiet_week(min_nights: Int) -> Rules {
  quiet = Season { first: july(12), last: july(18), start_weekdays: [], end_weekdays: [] }
  Rules {
    ..cottage(StayTerms { min_nights, seasons: [quiet] }),
    start_weekdays: [:monday, :saturday],
  }
}

test "a day with no start weekdays is closed to arrivals, whatever its weekday" {
  picker = Picker(quiet_week(2))
  expect says(picker, july(each(12, 13))) == "this day is closed to arrivals"
  expect says(picker, july(20)) == "a range can't start on this weekday"
  expect choosing(stay(13, 20), quiet_week(2))
    == "first day, 2027-07-13: this day is closed to arrivals"
}

test "a day with no end weekdays is closed to departures, unless the stay is too short" {
  picker = arriving(july(10), quiet_week(2))
  expect says(picker, july(11)) == "a stay has to be at least 2 nights long"
  expect says(picker, july(12)) == "this day is closed to departures"
  expect picker.soonest_end() == july(19)
  expect says(arriving(july(10), quiet_week(3)), july(12))
    == "a stay has to be at least 3 nights long"
}
