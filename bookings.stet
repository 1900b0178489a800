// Finds booked nights by a binary search, however many bookings there are and however they overlap.
import time { Date }
import ./dates { is_night_of, night_count, precedes }
import ./stay { Booking }

// Each run takes a night, and ends later than the one before it without beginning earlier.
pub type BookedNights { runs: List<Booking> }
  claim every run in @runs { precedes(run.arrival, run.departure) }
  claim are_in_order(@runs)

pub fn BookedNights.new(bookings: [Booking]) -> BookedNights {
  claim every night: Date {
    result.has(night) == any booking in bookings { booking.takes(night) }
  }

  var runs = List<Booking>()
  by_arrival = bookings.sorted_by(booking => booking.arrival.day_number())
  for at, booking in by_arrival {
    invariant are_in_order(runs)
    invariant every run in runs {
      precedes(run.arrival, run.departure) and by_arrival[..at].has(run)
    }

    invariant every done in by_arrival[..at] {
      if precedes(done.arrival, done.departure) {
        any run in runs {
          not precedes(done.arrival, run.arrival) and not precedes(run.departure, done.departure)
        }
      }
    }

    // A booking adds nothing if it takes no night, or lies inside the latest run.
    if not booking.arrival.is_before(booking.departure) { continue }
    if runs.last() is some(run) and not run.departure.is_before(booking.departure) { continue }
    runs.push(booking)
  }

  BookedNights { runs }
}

// Returns the earliest booked night that isn't before `from`.
pub fn BookedNights.first_from(self, from: Date) -> Date? {
  claim if result is some(night) { @has(night) and not precedes(night, from) }
  claim every night: Date {
    if @has(night) and not precedes(night, from) {
      result is some(found) and not precedes(night, found)
    }
  }

  run = try @runs.get(@runs.partition_point(run => not from.is_before(run.departure)))
  if from.is_before(run.arrival) { run.arrival } else { from }
}

// If a gap between bookings opens on this day, returns the day that it closes.
pub fn BookedNights.gap_from(self, day: Date) -> Date? {
  claim every closing: Date { (result == some(closing)) == @is_gap(day, closing) }

  at = @runs.partition_point(run => not day.is_before(run.departure))
  if at == 0 or @runs[at - 1].departure != day { return none }
  prove day.plus_days(-1) is some(night) and night_count(night, day) == 1 and @has(night)
  next = try @runs.get(at)
  if day.is_before(next.arrival) { next.arrival } else { none }
}

pub spec fn BookedNights.has(self, night: Date) -> Bool {
  any run in @runs { run.takes(night) }
}

spec fn BookedNights.is_gap(self, opening: Date, closing: Date) -> Bool {
  precedes(opening, closing)
    and (every night: Date {
      if is_night_of(night, opening, closing) { not @has(night) }
    })
    and @has(closing)
    and any night: Date { night_count(night, opening) == 1 and @has(night) }
}

spec fn are_in_order(runs: [Booking]) -> Bool {
  every later, run in runs {
    every earlier in 0..later {
      not precedes(run.arrival, runs[earlier].arrival)
        and precedes(runs[earlier].departure, run.departure)
    }
  }
}
