// Gives the picker rules that are invalid, and reads what it says of them.
import rangepicker { Booking, InvalidRules, Picker, Rules, Season, StayTerms, Weekday }
import ./helpers { Day, august, booking, cottage, date, july, july_range, rental, two_to_fourteen }

test "rules that contradict themselves are refused" {
  expect Picker(Rules { ..rental(), min_days: each(0, Int.min_value()) }) fails :min_days_below_one

  expect Picker(Rules { ..rental(), min_days: 3, max_days: 2 }) fails :max_days_below_min
  expect Picker(Rules { ..rental(), start_weekdays: [] }) fails :no_start_weekdays
  expect Picker(Rules { ..rental(), end_weekdays: [] }) fails :no_end_weekdays
}

test "crossed limits don't hide a mistake" {
  crossed = Rules { ..rental(), earliest: july(9), latest: july(8) }
  expect Picker(Rules { ..crossed, end_weekdays: [] }) fails :no_end_weekdays
}

test "limits in nights that contradict themselves are refused" {
  too_low = each(0, Int.min_value())
  expect Picker(cottage(StayTerms { min_nights: too_low })) fails :min_nights_below_one
  expect Picker(cottage(StayTerms { min_nights: 3, max_nights: 2 })) fails :max_nights_below_min
  expect Picker(cottage(StayTerms { min_nights: 3, max_nights: 3 })).refusal(july(5)) is none
}

test "a booking may be in the past, but can't end before it begins" {
  past = Booking { arrival: date("2026-07-03"), departure: date("2026-07-10") }
  expect Picker(cottage(StayTerms { bookings: [past] })).refusal(july(3)) is none
  expect Picker(cottage(StayTerms {
    bookings: [past, booking(12, 10)],
  })) fails :booking_ends_before_it_begins(july(12), july(10))
}

test "a season may be in the past, but needs a night and its dates in order" {
  past = Season { first: date("2026-07-01"), last: date("2026-07-01"), start_weekdays: [] }
  expect Picker(two_to_fourteen([past])).refusal(july(1)) is none
  expect Picker(two_to_fourteen([
    Season { ..past, min_nights: 0 },
  ])) fails :season_min_nights_below_one(past.first, past.last)
  expect Picker(two_to_fourteen([
    past,
    Season { first: august(31), last: july(1) },
  ])) fails :season_ends_before_it_begins(august(31), july(1))
}

test "the year-round lists of weekdays can't be empty, even if seasons replace them every day" {
  (first, last) = (date("0000-01-01"), date("9999-12-31"))
  closed = Season { first, last, start_weekdays: [], end_weekdays: [] }
  summer = Season {
    first: july(1),
    last: august(31),
    start_weekdays: Weekday.all,
    end_weekdays: Weekday.all,
  }

  rules = two_to_fourteen([closed, summer])
  expect Picker(Rules { ..rules, start_weekdays: [] }) fails :no_start_weekdays
  expect Picker(Rules { ..rules, end_weekdays: [] }) fails :no_end_weekdays
}

test "invalid rules change nothing" {
  var picker = Picker(rental())
  picker.choose(july_range(5, 8))
  expect picker.set_rules(Rules { ..rental(), min_days: 0 }) fails :min_days_below_one
  expect picker.rules() == rental() and picker.range() == july_range(5, 8)
}

fn taking(edit picker: Picker, rules: Rules) -> Text {
  _ = picker.set_rules(rules) catch mistake { return "{mistake}" }
  "accepted"
}

test "of several mistakes, each is named in its turn" {
  var picker = Picker(rental())
  var terms = StayTerms { min_nights: 0, max_nights: -1, bookings: [booking(12, 10)] }
  var rules = Rules {
    ..cottage(terms),
    min_days: 0,
    max_days: -1,
    start_weekdays: [],
    end_weekdays: [],
  }

  expect taking(edit picker, rules) == "min_days is less than 1"
  rules.min_days = 1
  expect taking(edit picker, rules) == "max_days is less than min_days"
  rules.max_days = none
  expect taking(edit picker, rules) == "start_weekdays is empty"
  rules.start_weekdays = Weekday.all
  expect taking(edit picker, rules) == "end_weekdays is empty"
  rules.end_weekdays = Weekday.all
  expect taking(edit picker, rules) == "min_nights is less than 1"

  // The rules are now just those of a cottage with these terms.
  expect rules == cottage(terms)
  terms.min_nights = 1
  expect taking(edit picker, cottage(terms)) == "max_nights is less than min_nights"
  terms.max_nights = none
  expect taking(edit picker, cottage(terms))
    == "the booking from 2027-07-12 to 2027-07-10 ends before it begins"
  terms.bookings = []
  expect taking(edit picker, cottage(terms)) == "accepted"
}

test "the first backward booking is named, and the old rules stay until it's gone" {
  var picker = Picker(cottage(StayTerms {}))
  picker.choose(july_range(10, 17))
  bookings: List<Booking> = [
    booking(10, 17),
    Booking { arrival: date("2026-03-09"), departure: date("2026-03-02") },
    Booking { arrival: date("2026-01-05"), departure: date("2026-01-04") },
  ]

  expect taking(edit picker, cottage(StayTerms { bookings }))
    == "the booking from 2026-03-09 to 2026-03-02 ends before it begins"
  expect picker.range() == july_range(10, 17) and picker.rules() == cottage(StayTerms {})

  expect taking(edit picker, cottage(StayTerms { bookings: [booking(10, 17)] })) == "accepted"
  expect picker.selection == :nothing
}

test "a bad season is named, and a minimum below 1 comes before backward dates" {
  var picker = Picker(cottage(StayTerms {}))
  backward = Season { first: date("2027-08-31"), last: july(1) }
  expect taking(edit picker, cottage(StayTerms { seasons: [backward] }))
    == "the season from 2027-08-31 to 2027-07-01 ends before it begins"

  september = Season { first: date("2027-09-01"), last: date("2027-09-30"), min_nights: 0 }
  expect taking(edit picker, cottage(StayTerms { seasons: [backward, september] }))
    == "the season from 2027-09-01 to 2027-09-30 has a minimum of less than 1 night"
}

type Minimum = Int where -1 <= it <= 7

test "of the bookings and seasons with the leading mistake, the first listed is named" (
  booked: [(Day, Day)],
  spells: [(Day, Day, Minimum?)],
) {
  var terms = StayTerms {
    bookings: booked.map(((arrival, departure)) => booking(arrival, departure)),
    seasons: spells.map(((first, last, least)) => {
      Season { first: july(first), last: july(last), min_nights: least.map(nights => Int(nights)) }
    }),
  }

  // Mending each one in turn brings up the next, until the rules are accepted.
  var picker = Picker(cottage(StayTerms {}))
  for at, (arrival, departure) in booked {
    if arrival <= departure { continue }
    expect taking(edit picker, cottage(terms))
      == "the booking from {july(arrival)} to {july(departure)} ends before it begins"
    terms.bookings[at].departure = july(arrival)
  }

  for at, (first, last, least) in spells {
    if least is not some(-1 | 0) { continue }
    expect taking(edit picker, cottage(terms))
      == "the season from {july(first)} to {july(last)} has a minimum of less than 1 night"
    terms.seasons[at].min_nights = 1
  }

  for at, (first, last, _) in spells {
    if first <= last { continue }
    expect taking(edit picker, cottage(terms))
      == "the season from {july(first)} to {july(last)} ends before it begins"
    terms.seasons[at].last = july(first)
  }

  expect taking(edit picker, cottage(terms)) == "accepted"
}

// The proofs stop at a mistake's case, so only these say that its words are true.
fn mistake_in_words(mistake: InvalidRules) -> Text { "{mistake}" }

test mistake_in_words {
  :min_days_below_one   => "min_days is less than 1"
  :max_days_below_min   => "max_days is less than min_days"
  :no_start_weekdays    => "start_weekdays is empty"
  :no_end_weekdays      => "end_weekdays is empty"
  :min_nights_below_one => "min_nights is less than 1"
  :max_nights_below_min => "max_nights is less than min_nights"
}

expect mistake_in_words(:booking_ends_before_it_begins(july(9), july(2)))
  == "the booking from 2027-07-09 to 2027-07-02 ends before it begins"

expect mistake_in_words(:season_min_nights_below_one(july(2), july(9)))
  == "the season from 2027-07-02 to 2027-07-09 has a minimum of less than 1 night"

expect mistake_in_words(:season_ends_before_it_begins(july(9), july(2)))
  == "the season from 2027-07-09 to 2027-07-02 ends before it begins"
