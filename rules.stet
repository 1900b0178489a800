// What a caller asks of a range, and the reasons for which a day can be refused.
part rules/validity

import time { Date }
import ./dates { days_apart, is_night_of, is_within, length, night_count, precedes }
import ./stay { Booking, StayTerms }
import ./weekday { Weekday, falls_on }

// Which side of today a range has to be on. Today itself is on both.
pub type Period = future | past | any_time

pub data Rules {
  today: Date,
  period: Period,
  // These narrow the period, as for a day's notice or the date when records began.
  earliest: Date? = none,
  latest: Date? = none,
  // These may be in any order, and may repeat.
  blocked: List<Date> = [],
  // A length counts both the first and the last day, so three nights are four days.
  min_days: Int = 1,
  max_days: Int? = none,
  start_weekdays: List<Weekday> = Weekday.all,
  end_weekdays: List<Weekday> = Weekday.all,
  // With these, a range is a stay. The rules above apply to it as well.
  stay_terms: StayTerms? = none,
}

// Why a day is unavailable. If several reasons apply, the first by `Reason.position` is given.
pub type Reason =
  | in_the_past
  | in_the_future
  | too_early
  | too_late
  | blocked
  | night_booked(Date)
  | closed_to_arrivals
  | not_a_start_weekday
  | no_possible_end
  | before_start
  | crosses_blocked(Date)
  | whole_gap_only(until: Date)
  | too_short(min_days: Int)
  | too_long(max_days: Int)
  | too_few_nights(min_nights: Int)
  | too_many_nights(max_nights: Int)
  | closed_to_departures
  | not_an_end_weekday

Reason is Shown {
  fn text(self) -> Text {
    match self {
      :in_the_past => "this day is in the past"
      :in_the_future => "this day is in the future"
      :too_early => "this day is too early"
      :too_late => "this day is too late"
      :blocked => "this day is blocked"
      :night_booked(night) => "the night of {night} is booked"
      :closed_to_arrivals => "this day is closed to arrivals"
      :not_a_start_weekday => "a range can't start on this weekday"
      :no_possible_end => "no allowed range starts on this day"
      :before_start => "this day is before the first day"
      :crosses_blocked(day) => "the range would include {day}, which is blocked"
      :whole_gap_only(closing) => "this gap has to be taken whole, until {closing}"
      :too_short(days) => "a range has to be at least {days.with_noun("day", "days")} long"
      :too_long(days) => "a range can be at most {days.with_noun("day", "days")} long"
      :too_few_nights(least) =>
        "a stay has to be at least {least.with_noun("night", "nights")} long"
      :too_many_nights(most) => "a stay can be at most {most.with_noun("night", "nights")} long"
      :closed_to_departures => "this day is closed to departures"
      :not_an_end_weekday => "a range can't end on this weekday"
    }
  }
}

// The rest says what the rules mean. Claims are written in these terms, and no code calls them.

pub spec fn Rules.allows(self, first: Date, last: Date) -> Bool {
  @has_room_for(first, last) and (@meets_usual_terms(first, last) or @fills_gap(first, last))
}

// The rules that every range keeps to, even a whole gap.
pub spec fn Rules.has_room_for(self, first: Date, last: Date) -> Bool {
  1 <= length(first, last)
    and (if @max_days is some(most) { length(first, last) <= most })
    and @is_in_period(first)
    and @is_in_period(last)
    and every day in @blocked { not is_within(day, first, last) }
    and (if @stay_terms is some(terms) { terms.has_room_for(first, last) })
}

// The rules that `fill_gaps` lifts for a whole gap.
pub spec fn Rules.meets_usual_terms(self, first: Date, last: Date) -> Bool {
  @min_days <= length(first, last)
    and @min_nights_on(first) <= night_count(first, last)
    and @is_start_weekday(first)
    and @is_end_weekday(last)
}

// Whether `fill_gaps` is on, and this is a whole gap with neither end in a closed season.
pub spec fn Rules.fills_gap(self, first: Date, last: Date) -> Bool {
  @stay_terms is some(terms)
    and terms.fill_gaps
    and terms.is_gap(first, last)
    and not @is_closed_to_arrivals(first)
    and not @is_closed_to_departures(last)
}

pub spec fn Rules.offers_gap(self, opening: Date, closing: Date) -> Bool {
  @has_room_for(opening, closing) and @fills_gap(opening, closing)
}

// With `fill_gaps` on, a whole gap is never kept from anyone for its weekdays or for being too
// short. If it isn't allowed, something else is wrong with it.
pub proof fn a_whole_gap_is_never_too_short(rules: Rules, opening: Date, closing: Date) {
  claim if rules.stay_terms is some(terms) and terms.fill_gaps and terms.is_gap(opening, closing) {
    rules.allows(opening, closing)
      or not rules.is_in_period(opening)
      or not rules.is_in_period(closing)
      or (any day in rules.blocked { is_within(day, opening, closing) })
      or (rules.max_days is some(days) and length(opening, closing) > days)
      or (terms.max_nights is some(nights) and night_count(opening, closing) > nights)
      or rules.is_closed_to_arrivals(opening)
      or rules.is_closed_to_departures(closing)
  }
}

// Turning `fill_gaps` on takes no stay away. Each one that it adds begins as one party leaves, and
// ends as another comes.
pub proof fn filling_gaps_only_adds_whole_ones(off: Rules, on: Rules, first: Date, last: Date) {
  require off.stay_terms is some(terms)
    and not terms.fill_gaps
    and on == Rules { ..off, stay_terms: StayTerms { ..terms, fill_gaps: true } }

  claim if off.allows(first, last) { on.allows(first, last) }
  claim if on.allows(first, last) and not off.allows(first, last) {
    off.stay_terms is some(before)
      and before.is_gap(first, last)
      and (any booking in before.bookings { booking.departure == first })
      and (any booking in before.bookings { booking.arrival == last })
  }
}

pub spec fn Rules.has_end(self, first: Date) -> Bool {
  any last: Date { @allows(first, last) }
}

pub spec fn Rules.min_nights_on(self, arrival: Date) -> Int {
  terms = @stay_terms else return 0
  stay.min_nights_under(terms.seasons, terms.min_nights, arrival)
}

pub spec fn Rules.is_start_weekday(self, day: Date) -> Bool {
  terms = @stay_terms else return falls_on(day, @start_weekdays)
  falls_on(day, stay.start_weekdays_under(terms.seasons, @start_weekdays, day))
}

pub spec fn Rules.is_end_weekday(self, day: Date) -> Bool {
  terms = @stay_terms else return falls_on(day, @end_weekdays)
  falls_on(day, stay.end_weekdays_under(terms.seasons, @end_weekdays, day))
}

pub spec fn Rules.is_closed_to_arrivals(self, day: Date) -> Bool {
  terms = @stay_terms else return false
  stay.start_weekdays_under(terms.seasons, @start_weekdays, day).size == 0
}

pub spec fn Rules.is_closed_to_departures(self, day: Date) -> Bool {
  terms = @stay_terms else return false
  stay.end_weekdays_under(terms.seasons, @end_weekdays, day).size == 0
}

pub spec fn Rules.is_booked(self, night: Date) -> Bool {
  @stay_terms is some(terms) and terms.is_booked(night)
}

// Whether a reason for refusing `day` as a first day is a true one. The weekday is never to blame
// on a day that's closed whatever its weekday.
pub spec fn Rules.explains_start(self, reason: Reason, day: Date) -> Bool {
  match reason {
    :night_booked(night) => night == day and @is_booked(night)
    :closed_to_arrivals => @is_closed_to_arrivals(day)
    :not_a_start_weekday => not @is_start_weekday(day) and not @is_closed_to_arrivals(day)
    :no_possible_end => not @has_end(day)
    else => @explains_day(reason, day)
  }
}

// The same for `last`, as the end of a range from `first`. A limit counts only if no stricter one
// applies.
pub spec fn Rules.explains_end(self, reason: Reason, first: Date, last: Date) -> Bool {
  match reason {
    :night_booked(night) => @is_booked(night) and is_night_of(night, first, last)
    :before_start => precedes(last, first)
    :crosses_blocked(day) => @blocked.has(day) and precedes(first, day) and precedes(day, last)
    :whole_gap_only(closing) => @offers_gap(first, closing)
      and is_night_of(last, first, closing)
      and every other: Date {
        if @allows(first, other) { other == closing }
      }
    :too_short(least) => least == @min_days
      and length(first, last) < least
      and @meets_minimums(first, nights: least - 1)
    :too_long(most) =>
      @max_days == some(most) and length(first, last) > most and @meets_maximums(nights: most - 1)
    :too_few_nights(least) => @stay_terms is not none
      and least == @min_nights_on(first)
      and night_count(first, last) < least
      and @meets_minimums(first, nights: least)
    :too_many_nights(most) => @stay_terms is some(terms)
      and terms.max_nights == some(most)
      and night_count(first, last) > most
      and @meets_maximums(nights: most)
    :closed_to_departures => @is_closed_to_departures(last)
    :not_an_end_weekday => not @is_end_weekday(last) and not @is_closed_to_departures(last)
    else => @explains_day(reason, last)
  }
}

// The same for a whole range, which may be refused for its first day or for its last.
pub spec fn Rules.explains_range(self, reason: Reason, first: Date, last: Date) -> Bool {
  @explains_end(reason, first, last) or not @has_end(first) and @explains_start(reason, first)
}

pub spec fn Rules.explains_day(self, reason: Reason, day: Date) -> Bool {
  match reason {
    :in_the_past => @period is :future and precedes(day, @today)
    :in_the_future => @period is :past and precedes(@today, day)
    :too_early => @earliest is some(earliest) and precedes(day, earliest)
    :too_late => @latest is some(latest) and precedes(latest, day)
    :blocked => @blocked.has(day)
    else => false
  }
}

// Whether a stay of this many nights is long enough, both in days and in nights.
pub spec fn Rules.meets_minimums(self, arrival: Date, nights: Int) -> Bool {
  nights + 1 >= @min_days and nights >= @min_nights_on(arrival)
}

// Whether it's short enough.
pub spec fn Rules.meets_maximums(self, nights: Int) -> Bool {
  (if @max_days is some(most) { nights + 1 <= most })
    and (if @stay_terms?.max_nights is some(most) { nights <= most })
}

// Whether no true reason for refusing `day` as a first day is listed before this one.
pub spec fn Rules.leads_at_start(self, reason: Reason, day: Date) -> Bool {
  every other: Reason {
    if @explains_start(other, day) { not other.is_listed_before(reason) }
  }
}

// The same for `last`, as the end of a range from `first`.
pub spec fn Rules.leads_at_end(self, reason: Reason, first: Date, last: Date) -> Bool {
  every other: Reason {
    if @explains_end(other, first, last) { not other.is_listed_before(reason) }
  }
}

// The same for a whole range, where a fault of the first day itself comes before any of the last.
pub spec fn Rules.leads_for_range(self, reason: Reason, first: Date, last: Date) -> Bool {
  if @is_open_to_start(first) {
    @explains_end(reason, first, last) and @leads_at_end(reason, first, last)
  } else {
    @explains_start(reason, first) and @leads_at_start(reason, first)
  }
}

// Whether a first day has no fault of its own. It may still have no allowed end.
pub spec fn Rules.is_open_to_start(self, day: Date) -> Bool {
  @is_in_period(day)
    and not @blocked.has(day)
    and not @is_booked(day)
    and (@is_start_weekday(day) or any closing: Date { @offers_gap(day, closing) })
}

// Of two blocked days that a range crosses, or two booked nights that it takes, the earlier one is
// named.
pub spec fn Reason.is_listed_before(self, other: Reason) -> Bool {
  if self is :crosses_blocked(day) and other is :crosses_blocked(other_day) {
    precedes(day, other_day)
  } else if self is :night_booked(night) and other is :night_booked(other_night) {
    precedes(night, other_night)
  } else {
    @position() < other.position()
  }
}

// The order in which reasons are given, when several apply.
pub spec fn Reason.position(self) -> Int {
  match self {
    :in_the_past => 1
    :in_the_future => 2
    :too_early => 3
    :too_late => 4
    :blocked => 5
    :night_booked(_) => 6
    :closed_to_arrivals | :not_a_start_weekday => 7
    :no_possible_end => 8
    :before_start => 9
    :crosses_blocked(_) => 10
    :whole_gap_only(_) => 11
    :too_short(_) => 12
    :too_long(_) => 13
    :too_few_nights(_) => 14
    :too_many_nights(_) => 15
    :closed_to_departures | :not_an_end_weekday => 16
  }
}

pub spec fn Rules.is_in_period(self, day: Date) -> Bool {
  (if @period is :future { not precedes(day, @today) })
    and (if @period is :past { not precedes(@today, day) })
    and @is_in_limits(day)
}

pub spec fn Rules.is_in_limits(self, day: Date) -> Bool {
  (if @earliest is some(earliest) { not precedes(day, earliest) })
    and (if @latest is some(latest) { not precedes(latest, day) })
}

pub spec fn Rules.has_crossed_limits(self) -> Bool {
  @earliest is some(earliest) and @latest is some(latest) and precedes(latest, earliest)
}

// Whether this is the nearest day to today from `earliest` to `latest`.
pub spec fn Rules.is_nearest_to_today(self, day: Date) -> Bool {
  @is_in_limits(day) and every other: Date {
    if @is_in_limits(other) { days_apart(day, @today) <= days_apart(other, @today) }
  }
}
