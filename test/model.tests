// A slow model of the picker, which tries every range. It knows a day only as its number in a
// window of 31 days, and does no date arithmetic of the package's or of std's. Its types are
// narrower than the package's, so that any generated value is valid.
//
// model_comparisons.tests runs it beside the picker, and model_agreement.tests has the tests.
import rangepicker { Period, RangeEnd, Reason, Weekday }
import time { Date }
import ./helpers { Day, Nights, Span }

pub type Length = Int where 1 <= it <= 12
type BlockedDays = List<Day> where it.size <= 5
pub type ClosedWeekdays = List<Weekday> where it.size <= 6

// Each window begins on a Thursday. `ends_on` is the last day of the month that it begins in.
pub table Window | year: Int | month: Int | begins_on: Int | ends_on: Int {
  one_month      | 2027      | 7          | 1              | 31
  month_end      | 2027      | 9          | 16             | 30
  year_end       | 2027      | 12         | 16             | 31
  leap_day       | 2028      | 2          | 17             | 29
}

pub fn Window.date(self, day: Day) -> Date {
  number = @begins_on + day - 1
  date = if number <= @ends_on {
    Date.of(@year, @month, number)
  } else {
    Date.of(@year + @month / 12, @month % 12 + 1, number - @ends_on)
  }

  date else panic("the window has that day")
}

type Bookings = List<Span> where it.size <= 4

// An empty list closes the season.
type OpenWeekdays = List<Weekday> where it.size <= 4

// Stands for `Season`.
pub data ModelSeason {
  span: Span,
  min_nights: Nights?,
  start_on: OpenWeekdays?,
  end_on: OpenWeekdays?,
}

type ModelSeasons = List<ModelSeason> where it.size <= 4

// Stands for `StayTerms`.
pub data ModelStayTerms {
  min_nights: Nights,
  lengths: Length?,  // How many different numbers of nights are allowed.
  bookings: Bookings,
  seasons: ModelSeasons,
  fill_gaps: Bool,
}

fn ModelStayTerms.seasons_on(self, day: Day) -> List<ModelSeason> {
  @seasons.filter(season => season.span.first <= day <= season.span.last())
}

fn ModelStayTerms.min_nights_on(self, day: Day) -> Int {
  @seasons_on(day).filter_map(season => season.min_nights).last() else @min_nights
}

fn ModelStayTerms.is_booked(self, night: Int) -> Bool {
  @bookings.any(span => span.first <= night < span.last())
}

fn ModelStayTerms.has_no_arrivals(self, day: Day) -> Bool {
  @seasons_on(day).filter_map(season => season.start_on?.size).last() == some(0)
}

fn ModelStayTerms.has_no_departures(self, day: Day) -> Bool {
  @seasons_on(day).filter_map(season => season.end_on?.size).last() == some(0)
}

fn ModelStayTerms.fills_gap(self, arrival: Day, departure: Day) -> Bool {
  for night in arrival..departure {
    if @is_booked(night) { return false }
  }

  @fill_gaps
    and arrival < departure
    and @is_booked(arrival - 1)
    and @is_booked(departure)
    and not @has_no_arrivals(arrival)
    and not @has_no_departures(departure)
}

fn ModelStayTerms.allows(self, arrival: Day, departure: Day) -> Bool {
  var nights = 0
  for night in arrival..departure {
    if @is_booked(night) { return false }
    nights += 1
  }

  (nights >= @min_nights_on(arrival) or @fills_gap(arrival, departure))
    and (if @lengths is some(lengths) { nights < @min_nights + lengths } else { true })
}

// Stands for `Rules`.
pub data ModelRules {
  today: Day,
  period: Period,
  limits: (Day, Day)?,  // The earliest and latest days, which may cross. None is the whole window.
  blocked: BlockedDays,
  min_days: Length,
  lengths: Length?,  // How many different lengths are allowed.
  no_start_on: ClosedWeekdays,
  no_end_on: ClosedWeekdays,
  stay_terms: ModelStayTerms?,
}

pub fn ModelRules.earliest(self) -> Day { @limits.map(limits => limits.0) else 1 }

pub fn ModelRules.latest(self) -> Day { @limits.map(limits => limits.1) else 31 }

const first_week: [Weekday; 7] = [
  :thursday,
  :friday,
  :saturday,
  :sunday,
  :monday,
  :tuesday,
  :wednesday,
]

pub fn ModelRules.allows(self, first: Day, last: Day) -> Bool {
  var length = 0
  for day in first..=last {
    if @blocked.has(day) or day < @earliest() or day > @latest() { return false }
    if @period is :future and day < @today or @period is :past and day > @today { return false }
    length += 1
  }

  fills_gap = @stay_terms is some(terms) and terms.fills_gap(first, last)
  (fills_gap or length >= @min_days and @is_start_weekday(first) and @is_end_weekday(last))
    and (if @lengths is some(lengths) { length < @min_days + lengths } else { true })
    and (if @stay_terms is some(terms) { terms.allows(first, last) } else { true })
}

fn ModelRules.is_start_weekday(self, day: Day) -> Bool {
  weekday = first_week[(day - 1) % 7]
  if @stay_terms is some(terms)
      and terms.seasons_on(day).filter_map(season => season.start_on).last() is some(open) {
    return open.has(weekday)
  }

  not @no_start_on.has(weekday)
}

fn ModelRules.is_end_weekday(self, day: Day) -> Bool {
  weekday = first_week[(day - 1) % 7]
  if @stay_terms is some(terms)
      and terms.seasons_on(day).filter_map(season => season.end_on).last() is some(open) {
    return open.has(weekday)
  }

  not @no_end_on.has(weekday)
}

pub fn ModelRules.is_booked(self, night: Int) -> Bool {
  @stay_terms is some(terms) and terms.is_booked(night)
}

fn ModelRules.can_start(self, first: Day) -> Bool {
  for last in 1..=31 {
    if @allows(first, last) { return true }
  }

  false
}

// Returns the end at fault and its day. There's no last day while a first one is waiting.
fn ModelRules.fault(self, first: Day, last: Day?) -> (RangeEnd, Day)? {
  if not @can_start(first) { return (:first, first) }
  if last is some(day) and not @allows(first, day) { return (:last, day) }
  none
}

pub fn ModelRules.opening_day(self) -> Day {
  if @latest() < @earliest() { @today } else { @today.clamp(@earliest(), @latest()) }
}

// Returns the first reason that applies to a departure, under rules that have stay terms, and whose
// period and limits take in the whole window.
pub fn ModelRules.departure_reason(
  self,
  arrival: Day,
  departure: Day,
  ends: [Day],  // Every allowed departure from this arrival.
  window: Window,
) -> Reason? {
  terms = @stay_terms else panic("these rules have stay terms")
  if @blocked.has(departure) { return :blocked }
  for night in arrival..departure {
    if terms.is_booked(night) { return :night_booked(window.date(night)) }
  }

  for day in arrival..departure {
    if @blocked.has(day) { return :crosses_blocked(window.date(day)) }
  }

  if @allows(arrival, departure) { return none }
  if ends is [closing] and terms.fills_gap(arrival, closing) {
    return :whole_gap_only(window.date(closing))
  }

  if @length_reason(arrival, departure - arrival + 1) is some(reason) { return reason }
  if terms.has_no_departures(departure) { return :closed_to_departures }
  if @is_end_weekday(departure) { none } else { :not_an_end_weekday }
}

fn ModelRules.length_reason(self, arrival: Day, days: Int) -> Reason? {
  terms = @stay_terms else panic("these rules have stay terms")
  shortest = max(@min_days, terms.min_nights_on(arrival) + 1)
  if days < shortest {
    return if shortest == @min_days { :too_short(shortest) } else { :too_few_nights(shortest - 1) }
  }

  // The stricter maximum is the first that a lengthening stay comes to.
  for longest in 1..days {
    if @lengths == some(longest - @min_days + 1) { return :too_long(longest) }
    if terms.lengths == some(longest - terms.min_nights) { return :too_many_nights(longest - 1) }
  }

  none
}

// The same for an arrival.
pub fn ModelRules.arrival_reason(self, day: Day, window: Window) -> Reason? {
  if @blocked.has(day) { return :blocked }
  if @is_booked(day) { return :night_booked(window.date(day)) }
  if @can_start(day) { return none }
  if @stay_terms is some(terms) and terms.has_no_arrivals(day) { return :closed_to_arrivals }
  if @is_start_weekday(day) { :no_possible_end } else { :not_a_start_weekday }
}

// Stands for `Picker`.
pub data ModelPicker {
  rules: ModelRules,
  focus: Day,
  first: Day? = none,
  last: Day? = none,
  // The latest range to be finished, until it's cleared or ruled out. Escape goes back to it.
  kept: (Day, Day)? = none,
}

// Returns the first day that's waiting, if this day is judged as its last.
pub fn ModelPicker.first_for(self, day: Day) -> Day? {
  if @last is none and @first is some(first) and day >= first { first } else { none }
}

pub fn ModelPicker.is_available(self, day: Day) -> Bool {
  if @first_for(day) is some(first) { @rules.allows(first, day) } else { @rules.can_start(day) }
}

pub fn ModelPicker.click(edit self, day: Day) {
  @focus = day
  if not @is_available(day) { return }
  if @first_for(day) is some(first) {
    @last = day
    @kept = (first, day)
  } else {
    @first = day
    @last = none
  }
}

pub fn ModelPicker.escape(edit self) {
  @first = @kept.map(range => range.0)
  @last = @kept.map(range => range.1)
}

pub fn ModelPicker.clear(edit self) {
  @first = none
  @last = none
  @kept = none
}

pub fn ModelPicker.choose(edit self, first: Day, last: Day) -> (RangeEnd, Day)? {
  fault = @rules.fault(first, last)
  if fault is none {
    self = ModelPicker { rules: @rules, focus: first, first, last, kept: (first, last) }
  }

  fault
}

pub fn ModelPicker.set_rules(edit self, rules: ModelRules) -> (RangeEnd, Day)? {
  @rules = rules
  if @kept is some((first, last)) and not rules.allows(first, last) { @kept = none }
  fault = rules.fault(try @first, @last)
  if fault is not none { @clear() }
  fault
}
