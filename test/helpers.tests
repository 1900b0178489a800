// What the tests share. Dates are in 2027 unless they say otherwise.
import rangepicker { Booking, Cell, DateRange, Fault, Picker, Rules, Season, StayTerms }
import time { Date }

pub fn date(text: Str) -> Date { Date.parse(text) else panic("that's a date") }

// July 2027 begins on a Thursday, so its Saturdays are the 3rd, 10th, 17th, 24th and 31st.
pub fn july(day: Int) -> Date { Date.of(2027, 7, day) else panic("July has that day") }

pub fn august(day: Int) -> Date { Date.of(2027, 8, day) else panic("August has that day") }

pub fn july_range(first: Int, last: Int) -> DateRange {
  DateRange { first: july(first), last: july(last) }
}

pub fn booking(arrival: Int, departure: Int) -> Booking {
  Booking { arrival: july(arrival), departure: july(departure) }
}

// Allows any range from July 1 on.
pub fn rental() -> Rules { Rules { today: july(1), period: :future } }

// July 8 and 9 are free, but too close to the 10th to start a range.
pub fn three_days_or_more() -> Rules { Rules { ..rental(), blocked: [july(10)], min_days: 3 } }

// A rental that's let by the night.
pub fn cottage(terms: StayTerms) -> Rules { Rules { ..rental(), stay_terms: terms } }

pub fn two_to_fourteen(seasons: List<Season>) -> Rules {
  cottage(StayTerms { min_nights: 2, max_nights: 14, seasons })
}

// Returns a picker in which this arrival is waiting for its departure.
pub fn arriving(day: Date, rules: Rules) -> Picker {
  var picker = Picker(rules)
  expect picker.click(day) == :started(day)
  picker
}

pub fn says(picker: Picker, day: Date) -> Text {
  picker.cell(day).reason.map(reason => "{reason}") else "available"
}

pub fn shown_months(picker: Picker) -> Text { picker.months().map(month => "{month}").join(" ") }

pub fn shown_cells(picker: Picker) -> List<Cell> {
  picker.grids().flat_map(grid => grid.weeks.flat_map(week => week.filter_map(place => place)))
}

// Lists the day numbers of the shown cells that pass a test.
pub fn days_where(picker: Picker, matches: fn(Cell) -> Bool) -> List<Int> {
  shown_cells(picker).filter(matches).map(cell => Int(cell.date.day))
}

// Calls `choose`, and returns the fault if it fails.
pub fn choose_fault(edit picker: Picker, range: DateRange) -> Fault? {
  picker.choose(range) catch fault { return fault }
  none
}

// Says what becomes of a range that's typed into a new picker.
pub fn choosing(range: DateRange, rules: Rules) -> Text {
  var picker = Picker(rules)
  choose_fault(edit picker, range).map(fault => "{fault}") else "chosen"
}

// Gives a picker new rules, and says what becomes of its selection.
pub fn changing_rules(edit picker: Picker, rules: Rules) -> Text {
  before = picker.selection
  fault = picker.set_rules(rules)
  expect picker.selection == if fault is none { before } else { :nothing }
  fault.map(found => "{found}") else "kept"
}

// The same for a range that was chosen under the old rules.
pub fn after_new_rules(range: DateRange, old_rules: Rules, new_rules: Rules) -> Text {
  var picker = Picker(old_rules)
  picker.choose(range)
  expect picker.selection == :finished(range)
  changing_rules(edit picker, new_rules)
}

// Generated tests draw from these, which are small so that days often meet.
pub type Day = Int where 1 <= it <= 31
pub type Nights = Int where 1 <= it <= 8

// Some days in a row, which stop at day 31.
pub data Span { first: Day, more_days: Int where 0 <= it <= 12 }

pub fn Span.last(self) -> Day { min(@first + @more_days, 31) }
