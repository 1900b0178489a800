// Helpers for the tests that let a cottage by the night.
import rangepicker { Booking, DateRange, Picker, Rules, StayTerms }
import time { Date }
import ./helpers { july, rental }

pub fn cottage(terms: StayTerms) -> Rules { Rules { ..rental(), stay_terms: terms } }

// Returns a picker in which this arrival is waiting for its departure.
pub fn arriving(day: Date, rules: Rules) -> Picker {
  var picker = Picker(rules)
  expect picker.click(day) == :started(day)
  picker
}

pub fn says(picker: Picker, day: Date) -> Text {
  picker.cell(day).reason.map(reason => "{reason}") else "available"
}

pub fn booking(arrival: Int, departure: Int) -> Booking {
  Booking { arrival: july(arrival), departure: july(departure) }
}

pub fn stay(arrival: Int, departure: Int) -> DateRange {
  DateRange { first: july(arrival), last: july(departure) }
}

pub fn choosing(range: DateRange, rules: Rules) -> Text {
  var picker = Picker(rules)
  picker.choose(range) catch fault { return "{fault}" }
  "chosen"
}
