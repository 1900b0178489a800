// Gives the picker bookings and seasons that are wrong, and reads what it says of them.
import rangepicker { Booking, Picker, Season, StayTerms }
import ./helpers { Day, booking, cottage, date, july, july_range }

fn taking(edit picker: Picker, terms: StayTerms) -> Text {
  _ = picker.set_rules(cottage(terms)) catch mistake { return "{mistake}" }
  "accepted"
}

test "the first backward booking is named, and the old rules stay until it's gone" {
  var picker = Picker(cottage(StayTerms {}))
  picker.choose(july_range(10, 17))
  bookings: List<Booking> = [
    booking(10, 17),
    Booking { arrival: date("2026-03-09"), departure: date("2026-03-02") },
    Booking { arrival: date("2026-01-05"), departure: date("2026-01-04") },
  ]

  expect taking(edit picker, StayTerms { bookings })
    == "the booking from 2026-03-09 to 2026-03-02 ends before it begins"
  expect picker.range() == july_range(10, 17) and picker.rules() == cottage(StayTerms {})

  expect taking(edit picker, StayTerms { bookings: [booking(10, 17)] }) == "accepted"
  expect picker.selection == :nothing
}

test "a bad season is named, and a minimum below 1 comes before backward dates" {
  var picker = Picker(cottage(StayTerms {}))
  backward = Season { first: date("2027-08-31"), last: july(1) }
  expect taking(edit picker, StayTerms { seasons: [backward] })
    == "the season from 2027-08-31 to 2027-07-01 ends before it begins"

  september = Season { first: date("2027-09-01"), last: date("2027-09-30"), min_nights: 0 }
  expect taking(edit picker, StayTerms { seasons: [backward, september] })
    == "the season from 2027-09-01 to 2027-09-30 has a minimum of less than 1 night"
}

type Minimum = Int where -1 <= it <= 7

test "of the bookings and seasons with the leading mistake, the first listed is named" (
  booked: [(Day, Day)],
  spells: [(Day, Day, Minimum?)],
) {
  var terms = StayTerms {
    bookings: booked.map(((arrival, departure)) => booking(arrival, departure)),
    seasons: spells.map(((first, last, least)) => {
      Season { first: july(first), last: july(last), min_nights: least.map(nights => Int(nights)) }
    }),
  }

  // Mending each one in turn brings up the next, until the rules are accepted.
  var picker = Picker(cottage(StayTerms {}))
  for at, (arrival, departure) in booked {
    if arrival <= departure { continue }
    expect taking(edit picker, terms)
      == "the booking from {july(arrival)} to {july(departure)} ends before it begins"
    terms.bookings[at].departure = july(arrival)
  }

  for at, (first, last, least) in spells {
    if least is not some(-1 | 0) { continue }
    expect taking(edit picker, terms)
      == "the season from {july(first)} to {july(last)} has a minimum of less than 1 night"
    terms.seasons[at].min_nights = 1
  }

  for at, (first, last, _) in spells {
    if first <= last { continue }
    expect taking(edit picker, terms)
      == "the season from {july(first)} to {july(last)} ends before it begins"
    terms.seasons[at].last = july(first)
  }

  expect taking(edit picker, terms) == "accepted"
}
