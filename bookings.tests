import ./test/helpers { july }

type Day = Int where 1 <= it <= 12

fn booked_nights(pairs: [(Day, Day)]) -> BookedNights {
  BookedNights(pairs.map(((a, b)) => Booking {
    arrival: july(min(a, b)),
    departure: july(max(a, b)),
  }))
}

fn is_booked(night: Int, pairs: [(Day, Day)]) -> Bool {
  pairs.any(((a, b)) => min(a, b) <= night < max(a, b))
}

test "the first booked night is the one that a walk through the days finds" (
  pairs: List<(Day, Day)>,
) {
  nights = booked_nights(pairs)
  var next: Date? = none
  for day in reverse 1..=13 {
    if is_booked(day, pairs) { next = july(day) }
    expect nights.first_from(july(day)) == next
  }
}

test "a gap runs from a free night after a booked one to the next booked night" (
  pairs: List<(Day, Day)>,
) {
  nights = booked_nights(pairs)
  var next: Date? = none
  for day in reverse 1..=13 {
    if is_booked(day, pairs) { next = july(day) }
    opens = is_booked(day - 1, pairs) and not is_booked(day, pairs)
    expect nights.gap_from(july(day)) == if opens { next } else { none }
  }
}
