// Reads the words of each reason, and tells a closed day from a wrong weekday.
import rangepicker { Picker, Reason, Rules, Season, StayTerms }
import ./helpers { arriving, august, choosing, cottage, july, july_range, says, two_to_fourteen }

// Nobody comes or goes from July 12 to 18.
fn quiet_week(min_nights: Int) -> Rules {
  quiet = Season { first: july(12), last: july(18), start_weekdays: [], end_weekdays: [] }
  Rules {
    ..cottage(StayTerms { min_nights, seasons: [quiet] }),
    start_weekdays: [:monday, :saturday],
  }
}

test "a day with no start weekdays is closed to arrivals, whatever its weekday" {
  picker = Picker(quiet_week(2))
  expect says(picker, july(each(12, 13))) == "this day is closed to arrivals"
  expect says(picker, july(20)) == "a range can't start on this weekday"
  expect choosing(july_range(13, 20), quiet_week(2))
    == "first day, 2027-07-13: this day is closed to arrivals"
}

test "a day with no end weekdays is closed to departures, unless the stay is too short" {
  picker = arriving(july(10), quiet_week(2))
  expect says(picker, july(11)) == "a stay has to be at least 2 nights long"
  expect says(picker, july(12)) == "this day is closed to departures"
  expect picker.soonest_end() == july(19)
  expect says(arriving(july(10), quiet_week(3)), july(12))
    == "a stay has to be at least 3 nights long"
}

test "only an empty list of weekdays closes a day, and a minimum above the maximum doesn't" {
  season = Season {
    first: august(1),
    last: august(31),
    min_nights: 21,
    start_weekdays: [:saturday],
  }

  picker = Picker(two_to_fourteen([season]))
  expect says(picker, august(2)) == "a range can't start on this weekday"
  expect says(picker, august(7)) == "no allowed range starts on this day"

  closed = Picker(two_to_fourteen([Season { ..season, start_weekdays: [] }]))
  expect says(closed, august(each(2, 7))) == "this day is closed to arrivals"
}

// The proofs stop at a reason's case, so only this table says that its words are true. A new case
// needs a row.
fn reason_in_words(reason: Reason) -> Text { "{reason}" }

test reason_in_words {
  :in_the_past               => "this day is in the past"
  :in_the_future             => "this day is in the future"
  :too_early                 => "this day is too early"
  :too_late                  => "this day is too late"
  :blocked                   => "this day is blocked"
  :night_booked(july(10))    => "the night of 2027-07-10 is booked"
  :closed_to_arrivals        => "this day is closed to arrivals"
  :not_a_start_weekday       => "a range can't start on this weekday"
  :no_possible_end           => "no allowed range starts on this day"
  :before_start              => "this day is before the first day"
  :crosses_blocked(july(10)) => "the range would include 2027-07-10, which is blocked"
  :whole_gap_only(july(13))  => "this gap has to be taken whole, until 2027-07-13"
  :too_short(3)              => "a range has to be at least 3 days long"
  :too_long(1)               => "a range can be at most 1 day long"
  :too_long(14)              => "a range can be at most 14 days long"
  :too_few_nights(1)         => "a stay has to be at least 1 night long"
  :too_few_nights(7)         => "a stay has to be at least 7 nights long"
  :too_many_nights(1)        => "a stay can be at most 1 night long"
  :too_many_nights(14)       => "a stay can be at most 14 nights long"
  :closed_to_departures      => "this day is closed to departures"
  :not_an_end_weekday        => "a range can't end on this weekday"
}
