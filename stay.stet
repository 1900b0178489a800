// The terms for letting by the night. Under them, a range's first day is an arrival and its last a
// departure, and it takes the night of each of its days but the last.
import time { Date }
import ./dates { is_night_of, is_within, night_count, precedes }
import ./weekday { Weekday }

pub data StayTerms {
  min_nights: Int = 1,
  max_nights: Int? = none,
  // These may be in any order, and may overlap.
  bookings: List<Booking> = [],
  // Where these overlap, each term comes from the last one that gives it.
  seasons: List<Season> = [],
  // Lets a gap between two bookings be taken whole, however short it is and whatever its weekdays.
  fill_gaps: Bool = false,
}

// Someone else's stay. If its dates are equal, it takes no night.
pub data Booking { arrival: Date, departure: Date }

// From `first` through `last`, each term that's given replaces the year-round one.
pub data Season {
  first: Date,
  last: Date,
  // These two are for a stay that arrives in the season. With no weekdays, none can.
  min_nights: Int? = none,
  start_weekdays: List<Weekday>? = none,
  // This is for a stay that departs in the season, wherever it arrived.
  end_weekdays: List<Weekday>? = none,
}

// The rest says what the terms mean. Claims are written in these terms, and no code calls them.

// Whether a stay is within the maximum, and all of its nights are free.
pub spec fn StayTerms.has_room_for(self, arrival: Date, departure: Date) -> Bool {
  // Such a stay overlaps no booking, or else both would take the night of the later arrival.
  claim if result and precedes(arrival, departure) {
    every booking in @bookings { booking.is_clear_of(arrival, departure) }
  }

  (if @max_nights is some(most) { night_count(arrival, departure) <= most })
    and @is_free(arrival, departure)
}

pub spec fn StayTerms.is_free(self, arrival: Date, departure: Date) -> Bool {
  every night: Date {
    if is_night_of(night, arrival, departure) { not @is_booked(night) }
  }
}

// A gap is one or more free nights, with a booked night straight before them and straight after.
pub spec fn StayTerms.is_gap(self, opening: Date, closing: Date) -> Bool {
  precedes(opening, closing)
    and @is_free(opening, closing)
    and @is_booked(closing)
    and any night: Date { night_count(night, opening) == 1 and @is_booked(night) }
}

// A term comes from the last-listed season that covers the day and gives it.
pub spec fn min_nights_under(seasons: [Season], year_round: Int, day: Date) -> Int {
  claim result == year_round or any season in seasons { season.min_nights == some(result) }

  season = seasons.last() else return year_round
  if season.covers(day) and season.min_nights is some(nights) { return nights }
  min_nights_under(seasons[..seasons.size - 1], year_round, day)
}

pub spec fn start_weekdays_under(seasons: [Season], year_round: [Weekday], day: Date) -> [Weekday] {
  season = seasons.last() else return year_round
  if season.covers(day) and season.start_weekdays is some(weekdays) { return weekdays }
  start_weekdays_under(seasons[..seasons.size - 1], year_round, day)
}

pub spec fn end_weekdays_under(seasons: [Season], year_round: [Weekday], day: Date) -> [Weekday] {
  season = seasons.last() else return year_round
  if season.covers(day) and season.end_weekdays is some(weekdays) { return weekdays }
  end_weekdays_under(seasons[..seasons.size - 1], year_round, day)
}

pub spec fn Season.has_dates(self, first: Date, last: Date) -> Bool {
  @first == first and @last == last
}

pub spec fn Season.covers(self, day: Date) -> Bool { is_within(day, @first, @last) }

pub spec fn StayTerms.is_booked(self, night: Date) -> Bool {
  any booking in @bookings { booking.takes(night) }
}

pub spec fn Booking.takes(self, night: Date) -> Bool { is_night_of(night, @arrival, @departure) }

// Whether one party has left by the day that the other comes, or the booking takes no night.
pub spec fn Booking.is_clear_of(self, arrival: Date, departure: Date) -> Bool {
  not precedes(arrival, @departure)
    or not precedes(@arrival, departure)
    or not precedes(@arrival, @departure)
}
