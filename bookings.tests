import ./helpers { july }

type Day = Int where 1 <= it <= 12

test "the first booked night is the one that a walk through the days finds" (
  pairs: List<(Day, Day)>,
) {
  nights = BookedNights(pairs.map(((a, b)) => Booking {
    arrival: july(min(a, b)),
    departure: july(max(a, b)),
  }))

  var next: Date? = none
  for day in reverse 1..=13 {
    if pairs.any(((a, b)) => min(a, b) <= day < max(a, b)) { next = july(day) }
    expect nights.first_from(july(day)) == next
  }
}
