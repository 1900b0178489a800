import ./test/helpers { july }

// The proofs stop at a reason's case, so only these tables say that its words are true. A new case
// needs a row.
fn reason_in_words(reason: Reason) -> Text { "{reason}" }

test reason_in_words {
  :in_the_past               => "this day is in the past"
  :in_the_future             => "this day is in the future"
  :too_early                 => "this day is too early"
  :too_late                  => "this day is too late"
  :blocked                   => "this day is blocked"
  :night_booked(july(10))    => "the night of 2027-07-10 is booked"
  :closed_to_arrivals        => "this day is closed to arrivals"
  :not_a_start_weekday       => "a range can't start on this weekday"
  :no_possible_end           => "no allowed range starts on this day"
  :before_start              => "this day is before the first day"
  :crosses_blocked(july(10)) => "the range would include 2027-07-10, which is blocked"
  :whole_gap_only(july(13))  => "this gap has to be taken whole, until 2027-07-13"
  :too_short(3)              => "a range has to be at least 3 days long"
  :too_long(1)               => "a range can be at most 1 day long"
  :too_long(14)              => "a range can be at most 14 days long"
  :too_few_nights(1)         => "a stay has to be at least 1 night long"
  :too_few_nights(7)         => "a stay has to be at least 7 nights long"
  :too_many_nights(1)        => "a stay can be at most 1 night long"
  :too_many_nights(14)       => "a stay can be at most 14 nights long"
  :closed_to_departures      => "this day is closed to departures"
  :not_an_end_weekday        => "a range can't end on this weekday"
}

fn mistake_in_words(mistake: InvalidRules) -> Text { "{mistake}" }

test mistake_in_words {
  :min_days_below_one   => "min_days is less than 1"
  :max_days_below_min   => "max_days is less than min_days"
  :no_start_weekdays    => "start_weekdays is empty"
  :no_end_weekdays      => "end_weekdays is empty"
  :min_nights_below_one => "min_nights is less than 1"
  :max_nights_below_min => "max_nights is less than min_nights"
}

expect mistake_in_words(:booking_ends_before_it_begins(july(9), july(2)))
  == "the booking from 2027-07-09 to 2027-07-02 ends before it begins"

expect mistake_in_words(:season_min_nights_below_one(july(2), july(9)))
  == "the season from 2027-07-02 to 2027-07-09 has a minimum of less than 1 night"

expect mistake_in_words(:season_ends_before_it_begins(july(9), july(2)))
  == "the season from 2027-07-09 to 2027-07-02 ends before it begins"
