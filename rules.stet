// What a caller asks of a range. `Rules.allows` defines exactly which ranges keep to it.
part rules/opening, rules/reasons, rules/validity

import time { Date }
import ./dates { days_apart, is_night_of, is_within, length, night_count, precedes }
import ./stay { Booking, StayTerms }
import ./weekday { Weekday, falls_on }

// Which side of today a range has to be on. Today itself is on both.
pub type Period = future | past | any_time

pub data Rules {
  today: Date,
  period: Period,
  // These narrow the period, as for a day's notice or the date when records began.
  earliest: Date? = none,
  latest: Date? = none,
  // These may be in any order, and may repeat.
  blocked: List<Date> = [],
  // A length counts both the first and the last day, so three nights are four days.
  min_days: Int = 1,
  max_days: Int? = none,
  start_weekdays: List<Weekday> = Weekday.all,
  end_weekdays: List<Weekday> = Weekday.all,
  // With these, a range is a stay. The rules above apply to it as well.
  stay_terms: StayTerms? = none,
}

// The rest says what the rules mean. Claims are written in these terms, and no code calls them.

pub spec fn Rules.allows(self, first: Date, last: Date) -> Bool {
  @has_room_for(first, last)
    and (@meets_usual_terms(first, last) or @waives_usual_terms(first, last))
}

// The rules that every range keeps to, even a whole gap.
pub spec fn Rules.has_room_for(self, first: Date, last: Date) -> Bool {
  1 <= length(first, last)
    and (if @max_days is some(most) { length(first, last) <= most })
    and @is_in_period(first)
    and @is_in_period(last)
    and every day in @blocked { not is_within(day, first, last) }
    and (if @stay_terms is some(terms) { terms.has_room_for(first, last) })
}

// The rules that `fill_gaps` lifts for a whole gap.
pub spec fn Rules.meets_usual_terms(self, first: Date, last: Date) -> Bool {
  @min_days <= length(first, last)
    and @min_nights_on(first) <= night_count(first, last)
    and @is_start_weekday(first)
    and @is_end_weekday(last)
}

// They're waived if `fill_gaps` is on, and this is a whole gap with neither end in a closed season.
pub spec fn Rules.waives_usual_terms(self, first: Date, last: Date) -> Bool {
  @stay_terms is some(terms)
    and terms.fill_gaps
    and terms.is_gap(first, last)
    and not @is_closed_to_arrivals(first)
    and not @is_closed_to_departures(last)
}

pub spec fn Rules.is_in_period(self, day: Date) -> Bool {
  (if @period is :future { not precedes(day, @today) })
    and (if @period is :past { not precedes(@today, day) })
    and @is_in_limits(day)
}

pub spec fn Rules.is_in_limits(self, day: Date) -> Bool {
  (if @earliest is some(earliest) { not precedes(day, earliest) })
    and (if @latest is some(latest) { not precedes(latest, day) })
}

pub spec fn Rules.min_nights_on(self, arrival: Date) -> Int {
  terms = @stay_terms else return 0
  stay.min_nights_under(terms.seasons, terms.min_nights, arrival)
}

pub spec fn Rules.is_start_weekday(self, day: Date) -> Bool {
  terms = @stay_terms else return falls_on(day, @start_weekdays)
  falls_on(day, stay.start_weekdays_under(terms.seasons, @start_weekdays, day))
}

pub spec fn Rules.is_end_weekday(self, day: Date) -> Bool {
  terms = @stay_terms else return falls_on(day, @end_weekdays)
  falls_on(day, stay.end_weekdays_under(terms.seasons, @end_weekdays, day))
}

pub spec fn Rules.is_closed_to_arrivals(self, day: Date) -> Bool {
  terms = @stay_terms else return false
  stay.start_weekdays_under(terms.seasons, @start_weekdays, day).size == 0
}

pub spec fn Rules.is_closed_to_departures(self, day: Date) -> Bool {
  terms = @stay_terms else return false
  stay.end_weekdays_under(terms.seasons, @end_weekdays, day).size == 0
}

pub spec fn Rules.is_booked(self, night: Date) -> Bool {
  @stay_terms is some(terms) and terms.is_booked(night)
}

pub spec fn Rules.has_end(self, first: Date) -> Bool {
  any last: Date { @allows(first, last) }
}

// Whether this is a whole gap that's allowed, with or without meeting the usual terms.
pub spec fn Rules.allows_whole_gap(self, opening: Date, closing: Date) -> Bool {
  @has_room_for(opening, closing) and @waives_usual_terms(opening, closing)
}

// With `fill_gaps` on, a whole gap is never kept from anyone for its weekdays or for being too
// short. If it isn't allowed, something else is wrong with it.
pub proof fn a_whole_gap_is_never_too_short(rules: Rules, opening: Date, closing: Date) {
  claim if rules.stay_terms is some(terms) and terms.fill_gaps and terms.is_gap(opening, closing) {
    rules.allows(opening, closing)
      or not rules.is_in_period(opening)
      or not rules.is_in_period(closing)
      or (any day in rules.blocked { is_within(day, opening, closing) })
      or (rules.max_days is some(days) and length(opening, closing) > days)
      or (terms.max_nights is some(nights) and night_count(opening, closing) > nights)
      or rules.is_closed_to_arrivals(opening)
      or rules.is_closed_to_departures(closing)
  }
}

// Turning `fill_gaps` on takes no stay away. Each one that it adds begins as one party leaves, and
// ends as another comes.
pub proof fn filling_gaps_only_adds_whole_ones(off: Rules, on: Rules, first: Date, last: Date) {
  require off.stay_terms is some(terms)
    and not terms.fill_gaps
    and on == Rules { ..off, stay_terms: StayTerms { ..terms, fill_gaps: true } }

  claim if off.allows(first, last) { on.allows(first, last) }
  claim if on.allows(first, last) and not off.allows(first, last) {
    off.stay_terms is some(before)
      and before.is_gap(first, last)
      and (any booking in before.bookings { booking.departure == first })
      and (any booking in before.bookings { booking.arrival == last })
  }
}
