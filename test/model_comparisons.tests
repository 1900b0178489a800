// Runs the picker beside the slow model in model.tests, and expects the same answers from both.
import rangepicker {
  Booking, DateRange, Fault, Picker, RangeEnd, Rules, Season, StayTerms, Weekday,
}
import time { Date }
import ./helpers { Day, choose_fault, shown_cells }
import ./model { ModelPicker, ModelRules, ModelSeason, ModelStayTerms, Window }

// Returns the real rules that these stand for, with the window's dates for their days.
fn ModelRules.dated(self, window: Window) -> Rules {
  Rules {
    today: window.date(@today),
    period: @period,
    earliest: window.date(@earliest()),
    latest: window.date(@latest()),
    blocked: @blocked.map(day => window.date(day)),
    min_days: @min_days,
    max_days: @lengths.map(lengths => @min_days + lengths - 1),
    start_weekdays: Weekday.all.filter(weekday => not @no_start_on.has(weekday)),
    end_weekdays: Weekday.all.filter(weekday => not @no_end_on.has(weekday)),
    stay_terms: @stay_terms.map(terms => terms.dated(window)),
  }
}

fn ModelStayTerms.dated(self, window: Window) -> StayTerms {
  StayTerms {
    min_nights: @min_nights,
    max_nights: @lengths.map(lengths => @min_nights + lengths - 1),
    bookings: @bookings.map(span => Booking {
      arrival: window.date(span.first),
      departure: window.date(span.last()),
    }),
    seasons: @seasons.map(season => season.dated(window)),
    fill_gaps: @fill_gaps,
  }
}

fn ModelSeason.dated(self, window: Window) -> Season {
  Season {
    first: window.date(@span.first),
    last: window.date(@span.last()),
    min_nights: @min_nights.map(nights => Int(nights)),
    start_weekdays: @start_on.map(weekdays => copy weekdays[..]),
    end_weekdays: @end_on.map(weekdays => copy weekdays[..]),
  }
}

// Most days are unavailable under most rules, so `click_available` picks among those that aren't.
pub type Step =
  | click(Day)
  | click_available(u8)
  | hover(Day)
  | enter
  | escape
  | clear
  | choose(Day, Day)
  | set_rules(ModelRules)
  | block_only(Day)

pub fn expect_same_steps(rules: ModelRules, steps: [Step], window: Window) {
  var picker = Picker(rules.dated(window), months_shown: 2)
  var model = ModelPicker { rules, focus: rules.today }
  expect picker.focus() == window.date(rules.opening_day())

  // Coming back from a later month shows the one that the window begins in, and the next.
  _ = picker.press(:shift_page_down)
  picker.go_to(window.date(1))
  picker.hover(window.date(rules.today))
  expect_same_cells(picker, model, window)
  for step in steps {
    match step {
      :click(day) => {
        _ = picker.click(window.date(day))
        model.click(day)
      }
      :click_available(pick) => {
        days = List.filled_by(31, at => Day(at + 1)).filter(day => model.is_available(day))
        if days.is_empty() { continue }
        day = days[Int(pick) % days.size]
        expect picker.click(window.date(day)) is not :refused(_)
        model.click(day)
      }
      :hover(day) => {
        picker.hover(window.date(day))
        model.focus = day
      }
      :enter => {
        _ = picker.press(:enter)
        model.click(model.focus)
      }
      :escape => {
        _ = picker.press(:escape)
        model.escape()
      }
      :clear => {
        picker.clear()
        model.clear()
      }
      :choose(first, last) => {
        range = DateRange { first: window.date(first), last: window.date(last) }
        fault = choose_fault(edit picker, range)
        expect_same_fault(fault, model.choose(first, last), picker.rules(), window)
      }
      :set_rules(changed) => change_both(edit picker, edit model, changed, window)
      :block_only(day) => {
        changed = ModelRules { ..model.rules, blocked: [day] }
        change_both(edit picker, edit model, changed, window)
      }
    }

    expect_same_cells(picker, model, window)
  }
}

fn change_both(edit picker: Picker, edit model: ModelPicker, rules: ModelRules, window: Window) {
  fault = picker.set_rules(rules.dated(window))
  expect_same_fault(fault, model.set_rules(rules), picker.rules(), window)
}

fn expect_same_fault(found: Fault?, expected: (RangeEnd, Day)?, rules: Rules, window: Window) {
  expect found.map(fault => (fault.end, fault.date))
    == expected.map(((end, day)) => (end, window.date(day)))

  if found is some(fault) and fault.end is :first {
    expect Picker(rules).cell(fault.date).reason == fault.reason
  }
}

fn expect_same_cells(picker: Picker, model: ModelPicker, window: Window) {
  cells = shown_cells(picker)
  expect picker.grids()[0].weeks.sum(week => week.count(place => place is not none))
    == window.ends_on

  before = window.begins_on - 1
  for cell in cells[..before] + cells[before + 31..] {
    expect not (cell.is_today
      or cell.is_focused
      or cell.is_chosen
      or cell.is_previewed
      or cell.is_night_booked
      or cell.is_night_before_booked
      or cell.is_available())
  }

  for day in 1..=31 {
    cell = cells[before + day - 1]
    expect cell.date == window.date(day)
    expect cell.is_today == (day == model.rules.today)
    expect cell.is_focused == (day == model.focus)
    expect cell.is_available() == model.is_available(day)
    expect cell.is_night_booked == model.rules.is_booked(day)
    expect cell.is_night_before_booked == model.rules.is_booked(day - 1)
    expect cell.is_chosen
      == (model.first is some(first) and first <= day <= (model.last else first))
    expect cell.is_previewed
      == (model.first_for(model.focus) is some(first)
        and model.is_available(model.focus)
        and first <= day <= model.focus)
  }
}

pub fn expect_same_reasons(rules: ModelRules, window: Window) {
  var picker = Picker(rules.dated(window))
  for arrival in 1..=31 {
    picker.clear()
    expect picker.refusal(window.date(arrival)) == rules.arrival_reason(arrival, window)
    if picker.click(window.date(arrival)) is :refused(_) { continue }

    ends = List.filled_by(31, at => Day(at + 1)).filter(day => rules.allows(arrival, day))
    var soonest: Date? = none
    for departure in reverse arrival..=31 {
      reason = rules.departure_reason(arrival, departure, ends, window)
      expect picker.refusal(window.date(departure)) == reason
      if reason is none { soonest = window.date(departure) }
    }

    expect picker.soonest_end() == soonest
  }
}
