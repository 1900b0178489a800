// A calendar for choosing a first and last day, which shows ahead of each click which dates can
// still complete an allowed range.

pub module

must not panic

import time { Date, YearMonth }
import ./availability { Availability }
import ./dates { is_within, night_count, precedes }
import ./grid
import ./layout
import ./rules
import ./selection
import ./stay
import ./view { View }
import ./weekday

pub type Rules = rules.Rules
pub type Period = rules.Period
pub type Weekday = weekday.Weekday
pub type StayTerms = stay.StayTerms
pub type Booking = stay.Booking
pub type Season = stay.Season
pub type InvalidRules = rules.InvalidRules
pub type Reason = rules.Reason
pub type DateRange = selection.DateRange
pub type Selection = selection.Selection
pub type RangeEnd = selection.RangeEnd
pub type Fault = selection.Fault
pub type MonthCount = view.MonthCount
pub type Cell = grid.Cell
pub type MonthGrid = grid.MonthGrid

pub type Key =
  | left
  | right
  | up
  | down
  | home
  | end
  | page_up
  | page_down
  | shift_page_up
  | shift_page_down
  | enter
  | escape

// What a click did.
pub type Outcome = started(Date) | finished(DateRange) | refused(Reason)

pub type Picker {
  availability: Availability,
  pub readonly selection: Selection,
  // The finished range that a waiting first day replaced, which Escape brings back. `select` keeps
  // it in step with the selection.
  set_aside: DateRange? = none,
  view: View,
  week_start: Weekday,
}
  claim @selection.is_allowed_by(@availability.rules)
  // Escape never brings back a range that the present rules don't allow.
  claim if @set_aside is some(range) {
    @selection is :started(_) and @availability.rules.allows(range.first, range.last)
  }
  // Nobody is ever left holding a range that runs backward or has a blocked day in it.
  claim if @selection is :finished(range) {
    range.first <= range.last
      and every day in @availability.rules.blocked { day < range.first or range.last < day }
  }
  // Nor a stay of no nights, or one that overlaps somebody else's.
  claim if @selection is :finished(range) and @availability.rules.stay_terms is some(terms) {
    precedes(range.first, range.last)
      and every booking in terms.bookings { booking.is_clear_of(range.first, range.last) }
  }
  // Nothing stays chosen once `earliest` has overtaken `latest`.
  claim if @availability.rules.has_crossed_limits() { @selection is :nothing }
  // No event changes the shape of the calendar.
  claim every pub method {
    @week_start == old @week_start and @view.month_count == old @view.month_count
  }

pub fn Picker.new(
  take rules: Rules,
  months_shown: MonthCount = 1,
  week_start: Weekday = :monday,
) -> Picker fails InvalidRules {
  claim succeeds == (old rules).is_valid()
  claim if fails InvalidRules(mistake) { (old rules).has_mistake(mistake) }
  claim if succeeds { result.rules() == old rules and result.selection is :nothing }
  claim if succeeds {
    result.week_start == week_start
      and result.months().size == months_shown
      and result.view.opens_on_focus(looks_back: (old rules).period is :past)
  }

  claim if succeeds {
    if (old rules).has_crossed_limits() {
      result.focus() == (old rules).today
    } else {
      (old rules).is_nearest_to_today(result.focus())
    }
  }

  view = View(rules.opening_day(), months_shown, looks_back: rules.period is :past)
  Picker { availability: Availability(rules), selection: :nothing, view, week_start }
}

pub fn Picker.rules(self) -> read Rules { @availability.rules }

pub fn Picker.focus(self) -> Date { @view.focus }

// Returns the months that are shown, in order.
pub fn Picker.months(self) -> List<YearMonth> {
  claim result.has(@focus().year_month())
  claim result.size == @view.month_count
  claim every at, month in result { view.months_before(month) == @view.first_month + at }

  @view.months()
}

// Moves the focus to a day, and brings its month into view.
pub fn Picker.go_to(edit self, day: Date) {
  claim @focus() == day and @has_same_choice(old self) and @rules() == (old self).rules()
  claim @view.has_moved_to(day, old @view)

  @view.move_to(day)
}

// Moves the focus to the day under the pointer. The pointer and the keys share the focus so that
// Enter chooses what's previewed. An event that comes late, for a day that has since been paged
// away, mustn't bring its month back, and is ignored.
pub fn Picker.hover(edit self, day: Date) {
  claim @focus() == if (old self).months().has(day.year_month()) { day } else { (old self).focus() }
  claim @view.first_month == old @view.first_month
  claim @has_same_choice(old self) and @rules() == (old self).rules()

  if @view.shows(day) { @go_to(day) }
}

// Returns the range that a click on the focused day would finish.
pub fn Picker.preview(self) -> DateRange? {
  claim result
    == if @selection is :started(first) and @rules().allows(first, @focus()) {
      some(DateRange { first, last: @focus() })
    } else {
      none
    }

  range = try @selection.ending_on(@focus())
  if @refusal(@focus()) is none { range } else { none }
}

// Returns the first day that can finish a started range. With a long minimum, it may be some pages
// away, and `go_to` can show it.
pub fn Picker.soonest_end(self) -> Date? {
  claim if @selection is :started(first) {
    result is some(last) and @rules().allows(first, last) and every day: Date {
      if @rules().allows(first, day) { not precedes(day, last) }
    }
  } else {
    result is none
  }

  if @selection is :started(first) { @availability.soonest_end(first) } else { none }
}

// Returns the range once both of its ends have been chosen.
pub fn Picker.range(self) -> DateRange? {
  claim if result is some(range) {
    @selection == :finished(range)
  } else {
    @selection is not :finished(_)
  }

  if @selection is :finished(range) { range } else { none }
}

// Returns why a click on this day would be refused, or none if the day is available.
pub fn Picker.refusal(self, day: Date) -> Reason? {
  claim if @selection is :started(first) and not precedes(day, first) {
    (result is none) == @rules().allows(first, day)
      and if result is some(reason) { @rules().explains_end(reason, first, day) }
  } else {
    (result is none) == @rules().has_end(day)
      and if result is some(reason) { @rules().explains_start(reason, day) }
  }

  claim if result is some(reason) {
    if @selection is :started(first) and not precedes(day, first) {
      @rules().leads_at_end(reason, first, day)
    } else {
      @rules().leads_at_start(reason, day)
    }
  }

  // Whoever is told to take a gap whole can do so.
  claim if result is some(:whole_gap_only(closing)) {
    @selection is :started(first) and @rules().allows(first, closing)
  }

  if @selection.ending_on(day) is some(range) {
    @availability.last_day_refusal(range.first, range.last)
  } else {
    @availability.start_refusal(day)
  }
}

pub fn Picker.cell(self, day: Date) -> Cell {
  claim result.date == day and result.reason == @refusal(day)
  claim result.is_available() == (@refusal(day) is none)
  claim result.is_today == (day == @rules().today)
  claim result.is_focused == (day == @focus())
  claim result.is_chosen == @selection.has(day)
  claim result.is_previewed
    == (@selection is :started(first)
      and @rules().allows(first, @focus())
      and is_within(day, first, @focus()))

  claim result.is_night_booked == @rules().is_booked(day)
  claim result.is_night_before_booked
    == any night: Date { night_count(night, day) == 1 and @rules().is_booked(night) }

  // A blocked day never looks as if it could be had.
  claim if @rules().blocked.has(day) {
    not result.is_available() and not result.is_previewed and not result.is_chosen
  }

  // Nor does any day, once `earliest` has overtaken `latest`.
  claim if @rules().has_crossed_limits() { not result.is_available() }

  // Judging the preview costs as much as judging the day, so most cells are spared it.
  could_be_previewed = @selection.ending_on(@focus()) is some(range) and range.has(day)
  Cell {
    date: day,
    is_today: day == @rules().today,
    is_focused: day == @focus(),
    is_previewed: could_be_previewed and @preview() is not none,
    is_chosen: @selection.has(day),
    reason: @refusal(day),
    is_night_booked: @availability.is_booked(day),
    is_night_before_booked: @availability.is_booked_before(day),
  }
}

// Returns a grid for each month that's shown.
pub fn Picker.grids(self) -> List<MonthGrid> {
  claim result.size == @months().size
  claim every at, month in @months() { result[at] == @grid(month) }

  @months().map(month => @grid(month))
}

// Returns the grid of any month, whether or not it's shown.
pub fn Picker.grid(self, month: YearMonth) -> MonthGrid {
  claim result.month == month and result.headings[0] == @week_start
  claim result.holds_every_date() and result.has_each_cell_in_place()
  claim result.has_no_spare_week()
  claim every column in 1..7 {
    result.headings[column].number == result.headings[column - 1].number % 7 + 1
  }

  claim every week in result.weeks {
    every place in week {
      if place is some(cell) { cell == @cell(cell.date) }
    }
  }

  weeks = layout.weeks_of(month, @week_start).map(week => @cells_of(week))
  MonthGrid { month, headings: layout.headings(@week_start), weeks }
}

// Its claims keep a cell's workings out of the proof of `grid`, which `stet add` has to find again
// in each user's project, with a short search.
fn Picker.cells_of(self, week: layout.Week) -> [Cell?; 7] {
  claim every column, place in result { place?.date == week[column] }
  claim every place in result {
    if place is some(cell) { cell == @cell(cell.date) }
  }

  layout.across(column => week[column].map(day => @cell(day)))
}

// Chooses the last day if a first one is waiting and this day isn't before it, and otherwise starts
// a new range, which sets any finished one aside. The day gets the focus even if it's refused.
pub fn Picker.click(edit self, day: Date) -> Outcome {
  claim @focus() == day and @rules() == (old self).rules()
  claim @has_clicked(day, result, old self)

  // A click finishes a range whenever it can, and never finishes one that isn't allowed.
  claim (result is :finished(_))
    == (old @selection is :started(first) and @rules().allows(first, day))

  @go_to(day)
  if @refusal(day) is some(reason) { return :refused(reason) }
  if @selection.ending_on(day) is some(range) {
    @select(:finished(range))
    return :finished(range)
  }

  @select(:started(day))
  :started(day)
}

// What a click does, whether it comes from the pointer or from Enter.
spec fn Picker.has_clicked(self, day: Date, outcome: Outcome, before: Picker) -> Bool {
  @view.has_moved_to(day, before.view)
    and if before.refusal(day) is some(reason) {
      outcome == :refused(reason) and @has_same_choice(before)
    } else if before.selection is :started(first) and not precedes(day, first) {
      outcome == :finished(DateRange { first, last: day })
        and @selection == :finished(DateRange { first, last: day })
    } else {
      outcome == :started(day)
        and @selection == :started(day)
        and @set_aside == (before.range() else before.set_aside)
    }
}

spec fn Picker.has_same_choice(self, before: Picker) -> Bool {
  @selection == before.selection and @set_aside == before.set_aside
}

// Enter clicks the focused day, and is the only key with an outcome. Escape gives up a range that's
// been started, and brings back any that was set aside for it. The others move the focus.
pub fn Picker.press(edit self, key: Key) -> Outcome? {
  claim @rules() == (old self).rules()
  claim (result is not none) == (key is :enter)
  claim key is :enter | :escape or @has_same_choice(old self)
  claim match key {
    :left => @view.has_stepped(-1, old @view)
    :right => @view.has_stepped(1, old @view)
    :up => @view.has_stepped(-7, old @view)
    :down => @view.has_stepped(7, old @view)
    :home => @view.has_stepped(-layout.days_into_week((old self).focus(), @week_start), old @view)
    :end => @view.has_stepped(6 - layout.days_into_week((old self).focus(), @week_start), old @view)
    :page_up => @view.has_turned(-1, old @view)
    :page_down => @view.has_turned(1, old @view)
    :shift_page_up => @view.has_turned(-12, old @view)
    :shift_page_down => @view.has_turned(12, old @view)
    :enter => result is some(outcome) and @has_clicked((old self).focus(), outcome, old self)
    :escape => identical(@view, old @view)
      and @selection is not :started(_)
      and @range() == ((old self).range() else old @set_aside)
  }

  column = layout.column_of(@focus(), @week_start)
  match key {
    :left => @view.step(-1)
    :right => @view.step(1)
    :up => @view.step(-7)
    :down => @view.step(7)
    :home => @view.step(-column)
    :end => @view.step(6 - column)
    :page_up => @view.turn(-1)
    :page_down => @view.turn(1)
    :shift_page_up => @view.turn(-12)
    :shift_page_down => @view.turn(12)
    :enter => return @click(@focus())
    :escape => @escape()
  }

  none
}

// Gives up a first day that's waiting, and goes back to any range that was set aside for it.
fn Picker.escape(edit self) {
  if @selection is not :started(_) { return }
  @select(if @set_aside is some(range) { :finished(range) } else { :nothing })
}

// Chooses a whole range at once, such as one that was typed or saved, and focuses its first day.
pub fn Picker.choose(edit self, range: DateRange) fails Fault {
  claim succeeds == (old self).rules().allows(range.first, range.last)
  claim @rules() == (old self).rules()
  claim if fails Fault(fault) { Selection.finished(range).is_ruled_out_for(fault, @rules()) }
  claim if succeeds { @selection == :finished(range) } else { identical(self, old self) }
  claim if succeeds { @view.has_moved_to(range.first, old @view) }

  // Nobody is sent looking for another last day when there isn't one.
  claim if fails Fault(fault) and fault.end is :last { range.has_other_end(@rules()) }

  if @availability.fault(:finished(range)) is some(fault) { fail fault }
  @select(:finished(range))
  @go_to(range.first)
}

// Replaces the rules, as when midnight passes or a booking comes in. If they no longer allow the
// selection, it's cleared, and the result says which end is at fault, and why. A range that was set
// aside is silently forgotten if they rule out either it or the selection.
pub fn Picker.set_rules(edit self, take rules: Rules) -> Fault? fails InvalidRules {
  claim succeeds == (old rules).is_valid()
  claim if fails InvalidRules(mistake) { (old rules).has_mistake(mistake) }
  claim if fails { identical(self, old self) }
  claim identical(@view, old @view)
  claim if succeeds {
    @rules() == old rules
      and (result is none) == (old @selection).is_allowed_by(old rules)
      and @selection == if result is none { old @selection } else { :nothing }
  }

  // No other range is set aside, and one stays aside exactly if both it and the selection are
  // still allowed.
  claim @set_aside is none or @set_aside == old @set_aside
  claim if succeeds and old @set_aside is some(range) {
    (@set_aside is not none) == (result is none and @rules().allows(range.first, range.last))
  }

  claim if succeeds and result is some(fault) {
    (old @selection).is_ruled_out_for(fault, old rules)
  }

  // Nobody is sent looking for another last day when there isn't one.
  claim if succeeds and result is some(fault) and fault.end is :last {
    old @selection is :finished(range) and range.has_other_end(old rules)
  }

  availability = Availability(rules)
  fault = availability.fault(@selection)
  if fault is not none { @clear() }
  if @set_aside is some(range) and availability.fault(:finished(range)) is not none {
    @set_aside = none
  }

  @availability = availability
  fault
}

pub fn Picker.clear(edit self) {
  claim identical(self, Picker { ..old self, selection: :nothing, set_aside: none })

  @select(:nothing)
}

// Every change of the selection is made here. A finished range is set aside when a first day
// replaces it, and stays aside only for as long as a first day waits.
fn Picker.select(edit self, selection: Selection) {
  proved require selection.is_allowed_by(@rules())

  @set_aside = if selection is :started(_) { @range() else @set_aside } else { none }
  @selection = selection
}
