// Why a day is refused: the reasons, when each is true, and which is given if several are.
part of rules

// Why a day is unavailable. If several reasons apply, the first by `Reason.position` is given.
pub type Reason =
  | in_the_past
  | in_the_future
  | too_early
  | too_late
  | blocked
  | night_booked(Date)
  | closed_to_arrivals
  | not_a_start_weekday
  | no_possible_end
  | before_start
  | crosses_blocked(Date)
  | whole_gap_only(until: Date)
  | too_short(min_days: Int)
  | too_long(max_days: Int)
  | too_few_nights(min_nights: Int)
  | too_many_nights(max_nights: Int)
  | closed_to_departures
  | not_an_end_weekday

Reason is Shown {
  fn text(self) -> Text {
    match self {
      :in_the_past => "this day is in the past"
      :in_the_future => "this day is in the future"
      :too_early => "this day is too early"
      :too_late => "this day is too late"
      :blocked => "this day is blocked"
      :night_booked(night) => "the night of {night} is booked"
      :closed_to_arrivals => "this day is closed to arrivals"
      :not_a_start_weekday => "a range can't start on this weekday"
      :no_possible_end => "no allowed range starts on this day"
      :before_start => "this day is before the first day"
      :crosses_blocked(day) => "the range would include {day}, which is blocked"
      :whole_gap_only(closing) => "this gap has to be taken whole, until {closing}"
      :too_short(days) => "a range has to be at least {days.with_noun("day", "days")} long"
      :too_long(days) => "a range can be at most {days.with_noun("day", "days")} long"
      :too_few_nights(least) =>
        "a stay has to be at least {least.with_noun("night", "nights")} long"
      :too_many_nights(most) => "a stay can be at most {most.with_noun("night", "nights")} long"
      :closed_to_departures => "this day is closed to departures"
      :not_an_end_weekday => "a range can't end on this weekday"
    }
  }
}

// The rest says which reason is the right one. Claims are written in these terms, and no code calls
// them.

// The order in which reasons are given, when several apply.
pub spec fn Reason.position(self) -> Int {
  match self {
    :in_the_past => 1
    :in_the_future => 2
    :too_early => 3
    :too_late => 4
    :blocked => 5
    :night_booked(_) => 6
    :closed_to_arrivals | :not_a_start_weekday => 7
    :no_possible_end => 8
    :before_start => 9
    :crosses_blocked(_) => 10
    :whole_gap_only(_) => 11
    :too_short(_) => 12
    :too_long(_) => 13
    :too_few_nights(_) => 14
    :too_many_nights(_) => 15
    :closed_to_departures | :not_an_end_weekday => 16
  }
}

// Of two blocked days that a range crosses, or two booked nights that it takes, the earlier one is
// named.
pub spec fn Reason.is_listed_before(self, other: Reason) -> Bool {
  if self is :crosses_blocked(day) and other is :crosses_blocked(other_day) {
    precedes(day, other_day)
  } else if self is :night_booked(night) and other is :night_booked(other_night) {
    precedes(night, other_night)
  } else {
    @position() < other.position()
  }
}

// Whether a reason for refusing `day` as a first day is a true one. The weekday is never to blame
// on a day that's closed whatever its weekday.
pub spec fn Rules.explains_start(self, reason: Reason, day: Date) -> Bool {
  match reason {
    :night_booked(night) => night == day and @is_booked(night)
    :closed_to_arrivals => @is_closed_to_arrivals(day)
    :not_a_start_weekday => not @is_start_weekday(day) and not @is_closed_to_arrivals(day)
    :no_possible_end => not @has_end(day)
    else => @explains_day(reason, day)
  }
}

// The same for `last`, as the end of a range from `first`. A limit counts only if no stricter one
// applies.
pub spec fn Rules.explains_end(self, reason: Reason, first: Date, last: Date) -> Bool {
  match reason {
    :night_booked(night) => @is_booked(night) and is_night_of(night, first, last)
    :before_start => precedes(last, first)
    :crosses_blocked(day) => @blocked.has(day) and precedes(first, day) and precedes(day, last)
    :whole_gap_only(closing) => @allows_whole_gap(first, closing)
      and is_night_of(last, first, closing)
      and every other: Date {
        if @allows(first, other) { other == closing }
      }
    :too_short(least) => least == @min_days
      and length(first, last) < least
      and @meets_minimums(first, nights: least - 1)
    :too_long(most) =>
      @max_days == some(most) and length(first, last) > most and @meets_maximums(nights: most - 1)
    :too_few_nights(least) => @stay_terms is not none
      and least == @min_nights_on(first)
      and night_count(first, last) < least
      and @meets_minimums(first, nights: least)
    :too_many_nights(most) => @stay_terms is some(terms)
      and terms.max_nights == some(most)
      and night_count(first, last) > most
      and @meets_maximums(nights: most)
    :closed_to_departures => @is_closed_to_departures(last)
    :not_an_end_weekday => not @is_end_weekday(last) and not @is_closed_to_departures(last)
    else => @explains_day(reason, last)
  }
}

pub spec fn Rules.explains_day(self, reason: Reason, day: Date) -> Bool {
  match reason {
    :in_the_past => @period is :future and precedes(day, @today)
    :in_the_future => @period is :past and precedes(@today, day)
    :too_early => @earliest is some(earliest) and precedes(day, earliest)
    :too_late => @latest is some(latest) and precedes(latest, day)
    :blocked => @blocked.has(day)
    else => false
  }
}

// Whether a stay of this many nights is long enough, both in days and in nights.
pub spec fn Rules.meets_minimums(self, arrival: Date, nights: Int) -> Bool {
  nights + 1 >= @min_days and nights >= @min_nights_on(arrival)
}

// Whether it's short enough.
pub spec fn Rules.meets_maximums(self, nights: Int) -> Bool {
  (if @max_days is some(most) { nights + 1 <= most })
    and (if @stay_terms?.max_nights is some(most) { nights <= most })
}

// Whether no true reason for refusing `day` as a first day is listed before this one.
pub spec fn Rules.leads_at_start(self, reason: Reason, day: Date) -> Bool {
  every other: Reason {
    if @explains_start(other, day) { not other.is_listed_before(reason) }
  }
}

// The same for `last`, as the end of a range from `first`.
pub spec fn Rules.leads_at_end(self, reason: Reason, first: Date, last: Date) -> Bool {
  every other: Reason {
    if @explains_end(other, first, last) { not other.is_listed_before(reason) }
  }
}

// Whether a first day has no fault of its own. It may still have no allowed end.
pub spec fn Rules.is_open_to_start(self, day: Date) -> Bool {
  @is_in_period(day)
    and not @blocked.has(day)
    and not @is_booked(day)
    and (@is_start_weekday(day) or any closing: Date { @allows_whole_gap(day, closing) })
}
