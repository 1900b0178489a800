// The terms for letting by the night. Under them, a range's first day is an arrival and its last a
// departure, and it takes the night of each of its days but the last.
import time { Date }
import ./rules { InvalidRules, precedes }

pub data StayTerms {
  min_nights: Int = 1,
  max_nights: Int? = none,
  // These may be in any order, and may overlap.
  bookings: List<Booking> = [],
}

// Someone else's stay. If its dates are equal, it takes no night.
pub data Booking { arrival: Date, departure: Date }

internal fn StayTerms.mistake(self) -> InvalidRules? {
  claim (result is none) == every mistake in InvalidRules.all { not @has_mistake(mistake) }
  claim if result is some(mistake) { @has_mistake(mistake) }

  if @min_nights < 1 { return :min_nights_below_one }
  if @max_nights is some(most) and most < @min_nights { return :max_nights_below_min }
  if @bookings.any(booking => booking.departure.is_before(booking.arrival)) {
    return :booking_ends_before_it_begins
  }

  none
}

// The rest says what the terms mean. Claims are written in these terms, and no code calls them.

pub spec fn StayTerms.has_mistake(self, mistake: InvalidRules) -> Bool {
  match mistake {
    :min_nights_below_one => @min_nights < 1
    :max_nights_below_min => @max_nights is some(most) and most < @min_nights
    :booking_ends_before_it_begins => any booking in @bookings {
      precedes(booking.departure, booking.arrival)
    }
    else => false
  }
}

pub spec fn StayTerms.allows(self, arrival: Date, departure: Date) -> Bool {
  @min_nights <= night_count(arrival, departure)
    and (if @max_nights is some(most) { night_count(arrival, departure) <= most })
    and every night: Date {
      if is_night_of(night, arrival, departure) { not @is_booked(night) }
    }
}

pub spec fn StayTerms.is_booked(self, night: Date) -> Bool {
  any booking in @bookings { booking.takes(night) }
}

pub spec fn Booking.takes(self, night: Date) -> Bool { is_night_of(night, @arrival, @departure) }

// A night has the date of the day on which it begins.
pub spec fn is_night_of(night: Date, arrival: Date, departure: Date) -> Bool {
  not precedes(night, arrival) and precedes(night, departure)
}

pub spec fn night_count(arrival: Date, departure: Date) -> Int {
  time.epoch_day(departure) - time.epoch_day(arrival)
}
