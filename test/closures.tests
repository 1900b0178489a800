// Closes a cottage for a winter or a week, in the way that README.md shows.
import rangepicker { Booking, DateRange, Picker, Rules, StayTerms }
import ./helpers { Nights, Span, booking, choosing, cottage, date, july_range, says }

// This is README.md's way to close, so the two have to change together.
fn open_except(open: DateRange, closures: [DateRange], terms: StayTerms) -> Rules {
  blocked = closures.flat_map(closure => closure.first.through(closure.last))
  Rules { ..cottage(terms), earliest: open.first, latest: open.last, blocked }
}

fn dates(first: Str, last: Str) -> DateRange { DateRange { first: date(first), last: date(last) } }

fn two_summers(terms: StayTerms, closed_too: [DateRange] = []) -> Rules {
  winter = dates("2027-09-01", "2028-05-31")
  open_except(dates("2027-06-01", "2028-08-31"), [winter] + closed_too, terms)
}

// The only gap has the winter in it.
fn booked_around_winter() -> StayTerms {
  StayTerms {
    min_nights: 7,
    bookings: [
      Booking { arrival: date("2027-08-21"), departure: date("2027-08-28") },
      Booking { arrival: date("2028-06-01"), departure: date("2028-06-08") },
    ],
    fill_gaps: true,
  }
}

test "the winter between two summers isn't let, even with no maximum" {
  rules = two_summers(StayTerms { min_nights: 7 })
  expect says(Picker(rules), date(each("2027-08-24", "2028-06-01"))) == "available"
  expect says(Picker(rules), date(each("2027-08-25", "2027-08-28")))
    == "no allowed range starts on this day"
  expect choosing(dates("2027-08-24", "2028-06-01"), rules)
    == "last day, 2028-06-01: the range would include 2027-09-01, which is blocked"
}

test "the winter isn't let as a gap between bookings" {
  expect says(Picker(two_summers(booked_around_winter())), date("2027-08-28"))
    == "no allowed range starts on this day"
}

test "a stay may come before or after a closed week, but not run through it" {
  terms = each(StayTerms { min_nights: 7 }, booked_around_winter())
  rules = two_summers(terms, closed_too: [july_range(12, 18)])
  expect choosing(each(july_range(4, 11), july_range(19, 26)), rules) == "chosen"
  expect choosing(july_range(3, 20), rules)
    == "last day, 2027-07-20: the range would include 2027-07-12, which is blocked"
  expect choosing(july_range(10, 20), rules)
    == "first day, 2027-07-10: no allowed range starts on this day"
}

type EarlyDay = Int where 1 <= it <= 5
type LateDay = Int where 27 <= it <= 31
type ShortSpan = Span where it.more_days <= 6
type Spans = List<ShortSpan> where it.size <= 3

test "closing takes away each stay that has a closed day in it, and no other" (
  opens: EarlyDay,
  closes: LateDay,
  closures: Spans,
  booked: Spans,
  min_nights: Nights,
  more_nights: u8?,
  fill_gaps: Bool,
) {
  terms = StayTerms {
    min_nights,
    max_nights: more_nights.map(more => min_nights + more),
    bookings: booked.map(span => booking(span.first, span.last())),
    fill_gaps,
  }

  closed_days = closures.map(span => july_range(span.first, span.last()))
  rules = open_except(july_range(opens, closes), closed_days, terms)
  for arrival in 1..=31 {
    for departure in arrival..=31 {
      is_open = opens <= arrival
        and departure <= closes
        and closures.all(span => departure < span.first or span.last() < arrival)
      range = july_range(arrival, departure)
      expect (choosing(range, rules) == "chosen")
        == (is_open and choosing(range, cottage(terms)) == "chosen")
    }
  }
}
