// Answers which days may start or end a range. An answer takes a few binary searches of the blocked
// days, the bookings and the seasons, however long the range is.
import time { Date, DayNumber }
import ./bookings { BookedNights }
import ./dates { is_within, night_count, precedes }
import ./rules { InvalidRules, Reason, Rules }
import ./seasons { Seasons }
import ./selection { Fault, Selection }
import ./weekday { has_weekday_in }

// `blocked` has the rules' blocked days, in order.
pub type Availability {
  pub readonly rules: Rules,
  blocked: List<DayNumber>,
  booked: BookedNights,
  seasons: Seasons,
  most_nights: Int,
}
  claim @rules.min_days >= 1
  claim if @rules.max_days is some(most) { most >= 1 }
  claim if @rules.stay_terms is not none {
    every day: Date { @rules.min_nights_on(day) >= 1 }
  }
  claim @most_nights == most_nights(@rules)
  claim @blocked.is_sorted()
  claim every day in @rules.blocked { @blocked.has(time.epoch_day(day)) }
  claim every number in @blocked {
    any day in @rules.blocked { time.epoch_day(day) == number }
  }
  claim every night: Date { @booked.has(night) == @rules.is_booked(night) }
  claim @seasons.agree_with(@rules)

pub fn Availability.new(take rules: Rules) -> Availability fails InvalidRules {
  claim succeeds == (old rules).is_valid()
  claim if fails InvalidRules(mistake) { (old rules).has_mistake(mistake) }
  claim if succeeds { result.rules == old rules }

  if rules.mistake() is some(mistake) { fail mistake }
  blocked = rules.blocked.map(day => day.day_number()).sorted()
  booked = if rules.stay_terms is some(terms) {
    BookedNights(terms.bookings)
  } else {
    BookedNights([])
  }

  seasons = Seasons(rules)
  Availability { most_nights: most_nights(rules), rules, blocked, booked, seasons }
}

// Returns what's wrong with a selection, or none if it's allowed.
pub fn Availability.fault(self, selection: Selection) -> Fault? {
  claim (result is none) == selection.is_allowed_by(@rules)
  claim if result is some(fault) { selection.is_ruled_out_for(fault, @rules) }

  match selection {
    :nothing => none
    :started(first) => first_day_fault(first, try @start_refusal(first))
    :finished(range) => @range_fault(range.first, range.last)
  }
}

// An allowed range needs no search for another last day, so that waits until this one is refused.
fn Availability.range_fault(self, first: Date, last: Date) -> Fault? {
  if @first_day_refusal(first) is some(reason) { return first_day_fault(first, reason) }
  reason = try @last_day_refusal(first, last)
  if @first_fitting_end(first) is none { return first_day_fault(first, :no_possible_end) }
  Fault { end: :last, date: last, reason }
}

fn first_day_fault(date: Date, reason: Reason) -> Fault { Fault { end: :first, date, reason } }

// Returns why this day isn't offered as a first day, or none if it is.
pub fn Availability.start_refusal(self, day: Date) -> Reason? {
  claim (result is none) == @rules.has_end(day)
  claim if result is some(reason) { @rules.explains_start(reason, day) }
  claim if result is some(reason) { @rules.leads_at_start(reason, day) }

  if @first_day_refusal(day) is some(reason) { return reason }
  if @first_fitting_end(day) is none { return :no_possible_end }
  none
}

// Returns the last day of the shortest allowed range that starts on `first`.
pub fn Availability.soonest_end(self, first: Date) -> Date? {
  claim if result is some(soonest) { @rules.allows(first, soonest) }
  claim every last: Date {
    if @rules.allows(first, last) { result is some(soonest) and not precedes(last, soonest) }
  }

  if @first_day_refusal(first) is none { @first_fitting_end(first) } else { none }
}

// The same, for a first day that has no fault of its own.
fn Availability.first_fitting_end(self, first: Date) -> Date? {
  proved require @rules.is_open_to_start(first)

  claim if result is some(soonest) { @rules.allows(first, soonest) }
  claim every last: Date {
    if @rules.allows(first, last) { result is some(soonest) and not precedes(last, soonest) }
  }

  if @offered_gap(first) is some(closing) { return @early_end(first, closing) else closing }

  // Only the minimum lengths and the weekday can be put right by ending later. So if the first day
  // that meets those is refused, every later one is as well.
  last = try @first_usual_end(first)
  if @last_day_refusal(first, last) is none { last } else { none }
}

// Returns the first day that meets the minimum lengths from `first`, and has an end weekday.
fn Availability.first_usual_end(self, first: Date) -> Date? {
  shortest = try first.plus_days(@fewest_nights(first))
  @seasons.next_end_day(shortest)
}

// If a gap opens on this day and `fill_gaps` lets it be taken whole, returns its closing day.
fn Availability.offered_gap(self, opening: Date) -> Date? {
  claim every closing: Date {
    (result == some(closing)) == @rules.allows_whole_gap(opening, closing)
  }

  terms = try @rules.stay_terms
  if not terms.fill_gaps { return none }
  closing = try @booked.gap_from(opening)
  if @day_refusal(opening) is not none or @day_refusal(closing) is not none { return none }
  if @first_blocked(opening, closing) is not none { return none }
  if time.days_between(opening, closing) > @most_nights { return none }
  if @seasons.start_weekdays_on(opening).is_empty() { return none }
  if @seasons.end_weekdays_on(closing).is_empty() { return none }
  closing
}

// Returns the soonest allowed end from the opening day of an offered gap, short of its closing day.
fn Availability.early_end(self, opening: Date, closing: Date) -> Date? {
  proved require @rules.allows_whole_gap(opening, closing)

  claim if result is some(soonest) {
    @rules.allows(opening, soonest) and precedes(soonest, closing)
  }

  claim every last: Date {
    if @rules.allows(opening, last) and last != closing {
      result is some(soonest) and not precedes(last, soonest)
    }
  }

  if not has_weekday_in(opening, @seasons.start_weekdays_on(opening)) { return none }
  last = try @first_usual_end(opening)
  if last.is_before(closing) { last } else { none }
}

// Returns why a range can't end on `last`, supposing that it can start on `first`.
pub fn Availability.last_day_refusal(self, first: Date, last: Date) -> Reason? {
  proved require @rules.is_open_to_start(first)

  claim (result is none) == @rules.allows(first, last)
  claim if result is some(reason) { @rules.explains_end(reason, first, last) }
  claim if result is some(reason) { @rules.leads_at_end(reason, first, last) }

  if @day_refusal(last) is some(reason) { return reason }
  if @booked.first_from(first) is some(night) and night.is_before(last) {
    return :night_booked(night)
  }

  nights = time.days_between(first, last)
  if nights < 0 { return :before_start }
  if @first_blocked(first, last) is some(day) { return :crosses_blocked(day) }
  if @offered_gap(first) is some(closing) {
    // A later day would have taken a booked night, so `last` isn't after `closing`.
    if last == closing { return none }
    if @early_end(first, closing) is none { return :whole_gap_only(closing) }
  }

  if @length_refusal(first, nights) is some(reason) { return reason }
  weekdays = @seasons.end_weekdays_on(last)
  if weekdays.is_empty() { return :closed_to_departures }
  if has_weekday_in(last, weekdays) { none } else { :not_an_end_weekday }
}

pub fn Availability.is_booked(self, night: Date) -> Bool {
  claim result == @rules.is_booked(night)

  @booked.first_from(night) == some(night)
}

pub fn Availability.is_booked_before(self, day: Date) -> Bool {
  claim result == any night: Date { night_count(night, day) == 1 and @rules.is_booked(night) }

  @rules.stay_terms is not none and day.plus_days(-1) is some(night) and @is_booked(night)
}

// Returns why a range from `first` can't have this many nights. The stricter limit is named in days
// if the rules give it in days, as they do in a tie.
fn Availability.length_refusal(self, first: Date, nights: Size) -> Reason? {
  (fewest, most) = (@fewest_nights(first), @most_nights)
  if nights < fewest and fewest == nights_in(@rules.min_days) { return :too_short(@rules.min_days) }
  if nights > most and @rules.max_days is some(days) and most == nights_in(days) {
    return :too_long(days)
  }

  if nights < fewest { return :too_few_nights(fewest) }
  if nights > most { return :too_many_nights(most) }
  none
}

// The stricter of the minimums in days and in nights.
fn Availability.fewest_nights(self, first: Date) -> Int {
  max(nights_in(@rules.min_days), @seasons.min_nights_on(first))
}

// The stricter of the two maximums. One that isn't given is longer than any range.
fn most_nights(rules: Rules) -> Int {
  proved require if rules.max_days is some(most) { most >= 1 }

  endless = Int.max_value()
  min(nights_in(rules.max_days else endless), rules.stay_terms?.max_nights else endless)
}

fn nights_in(days: Int) -> Int {
  proved require days >= 1

  days - 1
}

// Returns why no range can start on this day, wherever it might end.
fn Availability.first_day_refusal(self, day: Date) -> Reason? {
  claim (result is none) == @rules.is_open_to_start(day)
  claim if result is some(reason) {
    @rules.explains_start(reason, day) and not @rules.has_end(day)
  }

  claim if result is some(reason) { @rules.leads_at_start(reason, day) }

  if @day_refusal(day) is some(reason) { return reason }
  if @is_booked(day) { return :night_booked(day) }
  weekdays = @seasons.start_weekdays_on(day)
  if weekdays.is_empty() { return :closed_to_arrivals }
  if has_weekday_in(day, weekdays) or @offered_gap(day) is not none { return none }
  :not_a_start_weekday
}

// Returns why no range can include this day.
fn Availability.day_refusal(self, day: Date) -> Reason? {
  if @rules.period is :future and day.is_before(@rules.today) { return :in_the_past }
  if @rules.period is :past and day.is_after(@rules.today) { return :in_the_future }
  if @rules.earliest is some(earliest) and day.is_before(earliest) { return :too_early }
  if @rules.latest is some(latest) and day.is_after(latest) { return :too_late }
  if @first_blocked(day, day) is not none { return :blocked }
  none
}

fn Availability.first_blocked(self, first: Date, last: Date) -> Date? {
  claim if result is some(day) { @rules.blocked.has(day) and is_within(day, first, last) }
  claim every day in @rules.blocked {
    if is_within(day, first, last) { result is some(found) and not precedes(day, found) }
  }

  from = first.day_number()
  next = try @blocked.get(@blocked.partition_point(number => number < from))
  if next <= last.day_number() { Date.from_day_number(next) } else { none }
}
