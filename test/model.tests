// Compares the picker with a slow model that tries every range. The model knows a day only as its
// number in a window of 31 days, and does no date arithmetic of the package's or of std's.
import rangepicker {
  Booking, DateRange, Fault, Period, Picker, RangeEnd, Reason, Rules, Season, StayTerms, Weekday,
}
import time { Date }
import ./helpers { Day, Nights, Span, choose_fault, shown_cells }

type Length = Int where 1 <= it <= 12
type BlockedDays = List<Day> where it.size <= 5
type ClosedWeekdays = List<Weekday> where it.size <= 6

// Each window begins on a Thursday. `ends_on` is the last day of the month that it begins in.
table Window | year: Int | month: Int | begins_on: Int | ends_on: Int {
  one_month  | 2027      | 7          | 1              | 31
  month_end  | 2027      | 9          | 16             | 30
  year_end   | 2027      | 12         | 16             | 31
  leap_day   | 2028      | 2          | 17             | 29
}

fn Window.date(self, day: Day) -> Date {
  number = @begins_on + day - 1
  date = if number <= @ends_on {
    Date.of(@year, @month, number)
  } else {
    Date.of(@year + @month / 12, @month % 12 + 1, number - @ends_on)
  }

  date else panic("the window has that day")
}

type Bookings = List<Span> where it.size <= 4

// An empty list closes the season.
type OpenWeekdays = List<Weekday> where it.size <= 4

data ModelSeason { span: Span, min_nights: Nights?, start_on: OpenWeekdays?, end_on: OpenWeekdays? }

fn ModelSeason.dated(self, window: Window) -> Season {
  Season {
    first: window.date(@span.first),
    last: window.date(@span.last()),
    min_nights: @min_nights.map(nights => Int(nights)),
    start_weekdays: @start_on.map(weekdays => copy weekdays[..]),
    end_weekdays: @end_on.map(weekdays => copy weekdays[..]),
  }
}

type ModelSeasons = List<ModelSeason> where it.size <= 4

data ModelStayTerms {
  min_nights: Nights,
  lengths: Length?,  // How many different numbers of nights are allowed.
  bookings: Bookings,
  seasons: ModelSeasons,
  fill_gaps: Bool,
}

fn ModelStayTerms.dated(self, window: Window) -> StayTerms {
  StayTerms {
    min_nights: @min_nights,
    max_nights: @lengths.map(lengths => @min_nights + lengths - 1),
    bookings: @bookings.map(span => Booking {
      arrival: window.date(span.first),
      departure: window.date(span.last()),
    }),
    seasons: @seasons.map(season => season.dated(window)),
    fill_gaps: @fill_gaps,
  }
}

fn ModelStayTerms.seasons_on(self, day: Day) -> List<ModelSeason> {
  @seasons.filter(season => season.span.first <= day <= season.span.last())
}

fn ModelStayTerms.min_nights_on(self, day: Day) -> Int {
  @seasons_on(day).filter_map(season => season.min_nights).last() else @min_nights
}

fn ModelStayTerms.is_booked(self, night: Int) -> Bool {
  @bookings.any(span => span.first <= night < span.last())
}

fn ModelStayTerms.has_no_arrivals(self, day: Day) -> Bool {
  @seasons_on(day).filter_map(season => season.start_on?.size).last() == some(0)
}

fn ModelStayTerms.has_no_departures(self, day: Day) -> Bool {
  @seasons_on(day).filter_map(season => season.end_on?.size).last() == some(0)
}

fn ModelStayTerms.fills_gap(self, arrival: Day, departure: Day) -> Bool {
  for night in arrival..departure {
    if @is_booked(night) { return false }
  }

  @fill_gaps
    and arrival < departure
    and @is_booked(arrival - 1)
    and @is_booked(departure)
    and not @has_no_arrivals(arrival)
    and not @has_no_departures(departure)
}

fn ModelStayTerms.allows(self, arrival: Day, departure: Day) -> Bool {
  var nights = 0
  for night in arrival..departure {
    if @is_booked(night) { return false }
    nights += 1
  }

  (nights >= @min_nights_on(arrival) or @fills_gap(arrival, departure))
    and (if @lengths is some(lengths) { nights < @min_nights + lengths } else { true })
}

data ModelRules {
  today: Day,
  period: Period,
  limits: (Day, Day)?,  // The earliest and latest days, which may cross. None is the whole window.
  blocked: BlockedDays,
  min_days: Length,
  lengths: Length?,  // How many different lengths are allowed.
  no_start_on: ClosedWeekdays,
  no_end_on: ClosedWeekdays,
  stay_terms: ModelStayTerms?,
}

fn ModelRules.earliest(self) -> Day { @limits.map(limits => limits.0) else 1 }

fn ModelRules.latest(self) -> Day { @limits.map(limits => limits.1) else 31 }

fn ModelRules.dated(self, window: Window) -> Rules {
  Rules {
    today: window.date(@today),
    period: @period,
    earliest: window.date(@earliest()),
    latest: window.date(@latest()),
    blocked: @blocked.map(day => window.date(day)),
    min_days: @min_days,
    max_days: @lengths.map(lengths => @min_days + lengths - 1),
    start_weekdays: Weekday.all.filter(weekday => not @no_start_on.has(weekday)),
    end_weekdays: Weekday.all.filter(weekday => not @no_end_on.has(weekday)),
    stay_terms: @stay_terms.map(terms => terms.dated(window)),
  }
}

const first_week: [Weekday; 7] = [
  :thursday,
  :friday,
  :saturday,
  :sunday,
  :monday,
  :tuesday,
  :wednesday,
]

fn ModelRules.allows(self, first: Day, last: Day) -> Bool {
  var length = 0
  for day in first..=last {
    if @blocked.has(day) or day < @earliest() or day > @latest() { return false }
    if @period is :future and day < @today or @period is :past and day > @today { return false }
    length += 1
  }

  fills_gap = @stay_terms is some(terms) and terms.fills_gap(first, last)
  (fills_gap or length >= @min_days and @is_start_weekday(first) and @is_end_weekday(last))
    and (if @lengths is some(lengths) { length < @min_days + lengths } else { true })
    and (if @stay_terms is some(terms) { terms.allows(first, last) } else { true })
}

fn ModelRules.is_start_weekday(self, day: Day) -> Bool {
  weekday = first_week[(day - 1) % 7]
  if @stay_terms is some(terms)
      and terms.seasons_on(day).filter_map(season => season.start_on).last() is some(open) {
    return open.has(weekday)
  }

  not @no_start_on.has(weekday)
}

fn ModelRules.is_end_weekday(self, day: Day) -> Bool {
  weekday = first_week[(day - 1) % 7]
  if @stay_terms is some(terms)
      and terms.seasons_on(day).filter_map(season => season.end_on).last() is some(open) {
    return open.has(weekday)
  }

  not @no_end_on.has(weekday)
}

fn ModelRules.is_booked(self, night: Int) -> Bool {
  @stay_terms is some(terms) and terms.is_booked(night)
}

fn ModelRules.can_start(self, first: Day) -> Bool {
  for last in 1..=31 {
    if @allows(first, last) { return true }
  }

  false
}

// Returns the end at fault and its day. There's no last day while a first one is waiting.
fn ModelRules.fault(self, first: Day, last: Day?) -> (RangeEnd, Day)? {
  if not @can_start(first) { return (:first, first) }
  if last is some(day) and not @allows(first, day) { return (:last, day) }
  none
}

fn ModelRules.opening_day(self) -> Day {
  if @latest() < @earliest() { @today } else { @today.clamp(@earliest(), @latest()) }
}

data ModelPicker {
  rules: ModelRules,
  focus: Day,
  first: Day? = none,
  last: Day? = none,
  // The latest range to be finished, until it's cleared or ruled out. Escape goes back to it.
  kept: (Day, Day)? = none,
}

// Returns the first day that's waiting, if this day is judged as its last.
fn ModelPicker.first_for(self, day: Day) -> Day? {
  if @last is none and @first is some(first) and day >= first { first } else { none }
}

fn ModelPicker.is_available(self, day: Day) -> Bool {
  if @first_for(day) is some(first) { @rules.allows(first, day) } else { @rules.can_start(day) }
}

fn ModelPicker.click(edit self, day: Day) {
  @focus = day
  if not @is_available(day) { return }
  if @first_for(day) is some(first) {
    @last = day
    @kept = (first, day)
  } else {
    @first = day
    @last = none
  }
}

fn ModelPicker.escape(edit self) {
  @first = @kept.map(range => range.0)
  @last = @kept.map(range => range.1)
}

fn ModelPicker.clear(edit self) {
  @first = none
  @last = none
  @kept = none
}

fn ModelPicker.choose(edit self, first: Day, last: Day) -> (RangeEnd, Day)? {
  fault = @rules.fault(first, last)
  if fault is none {
    self = ModelPicker { rules: @rules, focus: first, first, last, kept: (first, last) }
  }

  fault
}

fn ModelPicker.set_rules(edit self, rules: ModelRules) -> (RangeEnd, Day)? {
  @rules = rules
  if @kept is some((first, last)) and not rules.allows(first, last) { @kept = none }
  fault = rules.fault(try @first, @last)
  if fault is not none { @clear() }
  fault
}

fn expect_same_fault(found: Fault?, expected: (RangeEnd, Day)?, rules: Rules, window: Window) {
  expect found.map(fault => (fault.end, fault.date))
    == expected.map(((end, day)) => (end, window.date(day)))

  if found is some(fault) and fault.end is :first {
    expect Picker(rules).cell(fault.date).reason == fault.reason
  }
}

fn expect_same_cells(picker: Picker, model: ModelPicker, window: Window) {
  cells = shown_cells(picker)
  expect picker.grids()[0].weeks.sum(week => week.count(place => place is not none))
    == window.ends_on

  before = window.begins_on - 1
  for cell in cells[..before] + cells[before + 31..] {
    expect not (cell.is_today
      or cell.is_focused
      or cell.is_chosen
      or cell.is_previewed
      or cell.is_night_booked
      or cell.is_night_before_booked
      or cell.is_available())
  }

  for day in 1..=31 {
    cell = cells[before + day - 1]
    expect cell.date == window.date(day)
    expect cell.is_today == (day == model.rules.today)
    expect cell.is_focused == (day == model.focus)
    expect cell.is_available() == model.is_available(day)
    expect cell.is_night_booked == model.rules.is_booked(day)
    expect cell.is_night_before_booked == model.rules.is_booked(day - 1)
    expect cell.is_chosen
      == (model.first is some(first) and first <= day <= (model.last else first))
    expect cell.is_previewed
      == (model.first_for(model.focus) is some(first)
        and model.is_available(model.focus)
        and first <= day <= model.focus)
  }
}

// Most days are unavailable under most rules, so `click_available` picks among those that aren't.
type Step =
  | click(Day)
  | click_available(u8)
  | hover(Day)
  | enter
  | escape
  | clear
  | choose(Day, Day)
  | set_rules(ModelRules)
  | block_only(Day)

fn expect_same_steps(rules: ModelRules, steps: [Step], window: Window) {
  var picker = Picker(rules.dated(window), months_shown: 2)
  var model = ModelPicker { rules, focus: rules.today }
  expect picker.focus() == window.date(rules.opening_day())

  // Coming back from a later month shows the one that the window begins in, and the next.
  _ = picker.press(:shift_page_down)
  picker.go_to(window.date(1))
  picker.hover(window.date(rules.today))
  expect_same_cells(picker, model, window)
  for step in steps {
    match step {
      :click(day) => {
        _ = picker.click(window.date(day))
        model.click(day)
      }
      :click_available(pick) => {
        days = List.filled_by(31, at => Day(at + 1)).filter(day => model.is_available(day))
        if days.is_empty() { continue }
        day = days[Int(pick) % days.size]
        expect picker.click(window.date(day)) is not :refused(_)
        model.click(day)
      }
      :hover(day) => {
        picker.hover(window.date(day))
        model.focus = day
      }
      :enter => {
        _ = picker.press(:enter)
        model.click(model.focus)
      }
      :escape => {
        _ = picker.press(:escape)
        model.escape()
      }
      :clear => {
        picker.clear()
        model.clear()
      }
      :choose(first, last) => {
        range = DateRange { first: window.date(first), last: window.date(last) }
        fault = choose_fault(edit picker, range)
        expect_same_fault(fault, model.choose(first, last), picker.rules(), window)
      }
      :set_rules(changed) => change_both(edit picker, edit model, changed, window)
      :block_only(day) => {
        changed = ModelRules { ..model.rules, blocked: [day] }
        change_both(edit picker, edit model, changed, window)
      }
    }

    expect_same_cells(picker, model, window)
  }
}

fn change_both(edit picker: Picker, edit model: ModelPicker, rules: ModelRules, window: Window) {
  fault = picker.set_rules(rules.dated(window))
  expect_same_fault(fault, model.set_rules(rules), picker.rules(), window)
}

test "every cell agrees with the model after every step" (rules: ModelRules, steps: List<Step>) {
  expect_same_steps(rules, steps, each(Window.all))
}

type FewSteps = List<Step> where it.size <= 4

// Generated steps seldom set a range aside, so here they come after that.
test "Escape agrees with the model, whatever happens after a range is set aside" (
  range: Span,
  restart: Day,
  between: FewSteps,
) {
  before: List<Step> = [:choose(range.first, range.last()), :click(restart)]
  expect_same_steps(any_range(), before + between + [:escape], each(Window.all))
}

fn any_range() -> ModelRules {
  ModelRules {
    today: 1,
    period: :any_time,
    limits: none,
    blocked: [],
    min_days: 1,
    lengths: none,
    no_start_on: [],
    no_end_on: [],
    stay_terms: none,
  }
}

// Returns the first reason that applies to a departure, under rules that have stay terms, and whose
// period and limits take in the whole window.
fn ModelRules.departure_reason(
  self,
  arrival: Day,
  departure: Day,
  ends: [Day],  // Every allowed departure from this arrival.
  window: Window,
) -> Reason? {
  terms = @stay_terms else panic("these rules have stay terms")
  if @blocked.has(departure) { return :blocked }
  for night in arrival..departure {
    if terms.is_booked(night) { return :night_booked(window.date(night)) }
  }

  for day in arrival..departure {
    if @blocked.has(day) { return :crosses_blocked(window.date(day)) }
  }

  if @allows(arrival, departure) { return none }
  if ends is [closing] and terms.fills_gap(arrival, closing) {
    return :whole_gap_only(window.date(closing))
  }

  if @length_reason(arrival, departure - arrival + 1) is some(reason) { return reason }
  if terms.has_no_departures(departure) { return :closed_to_departures }
  if @is_end_weekday(departure) { none } else { :not_an_end_weekday }
}

fn ModelRules.length_reason(self, arrival: Day, days: Int) -> Reason? {
  terms = @stay_terms else panic("these rules have stay terms")
  shortest = max(@min_days, terms.min_nights_on(arrival) + 1)
  if days < shortest {
    return if shortest == @min_days { :too_short(shortest) } else { :too_few_nights(shortest - 1) }
  }

  // The stricter maximum is the first that a lengthening stay comes to.
  for longest in 1..days {
    if @lengths == some(longest - @min_days + 1) { return :too_long(longest) }
    if terms.lengths == some(longest - terms.min_nights) { return :too_many_nights(longest - 1) }
  }

  none
}

// The same for an arrival.
fn ModelRules.arrival_reason(self, day: Day, window: Window) -> Reason? {
  if @blocked.has(day) { return :blocked }
  if @is_booked(day) { return :night_booked(window.date(day)) }
  if @can_start(day) { return none }
  if @stay_terms is some(terms) and terms.has_no_arrivals(day) { return :closed_to_arrivals }
  if @is_start_weekday(day) { :no_possible_end } else { :not_a_start_weekday }
}

// Generated rules often allow nothing, so here the stay terms do nearly all of the refusing.
fn ModelStayTerms.with_few_rules(self, blocked: Day?, no_end_on: ClosedWeekdays) -> ModelRules {
  ModelRules {
    ..any_range(),
    blocked: if blocked is some(day) { [day] } else { [] },
    no_end_on,
    stay_terms: self,
  }
}

fn expect_same_reasons(rules: ModelRules, window: Window) {
  var picker = Picker(rules.dated(window))
  for arrival in 1..=31 {
    picker.clear()
    expect picker.refusal(window.date(arrival)) == rules.arrival_reason(arrival, window)
    if picker.click(window.date(arrival)) is :refused(_) { continue }

    ends = List.filled_by(31, at => Day(at + 1)).filter(day => rules.allows(arrival, day))
    var soonest: Date? = none
    for departure in reverse arrival..=31 {
      reason = rules.departure_reason(arrival, departure, ends, window)
      expect picker.refusal(window.date(departure)) == reason
      if reason is none { soonest = window.date(departure) }
    }

    expect picker.soonest_end() == soonest
  }
}

test "every arrival and departure has the model's reason" (
  terms: ModelStayTerms,
  blocked: Day?,
  no_end_on: ClosedWeekdays,
) {
  expect_same_reasons(terms.with_few_rules(blocked, no_end_on), each(Window.all))
}

test "every departure has the model's reason under limits in both days and nights" (
  terms: ModelStayTerms,
  min_days: Length,
  lengths: Length?,
) {
  rules = ModelRules { ..any_range(), min_days, lengths, stay_terms: terms }
  expect_same_reasons(rules, :month_end)
}

// Generated bookings seldom leave a gap, so here two of them are put around one.
test "every arrival and departure in a gap has the model's reason" (
  drawn: ModelStayTerms,
  gap: Span,
  blocked: Day?,
  no_start_on: ClosedWeekdays,
  no_end_on: ClosedWeekdays,
) {
  before = Span { first: max(gap.first - 1, 1), more_days: 1 }
  after = Span { first: gap.last(), more_days: 1 }
  terms = ModelStayTerms { ..drawn, bookings: [before, after], fill_gaps: true }
  rules = ModelRules { ..terms.with_few_rules(blocked, no_end_on), no_start_on }
  expect_same_reasons(rules, each(Window.all))
}
