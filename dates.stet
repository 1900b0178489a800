// The date arithmetic that claims are written in. No code calls it.
import time { Date }

pub spec fn precedes(a: Date, b: Date) -> Bool { time.epoch_day(a) < time.epoch_day(b) }

pub spec fn is_within(day: Date, first: Date, last: Date) -> Bool {
  not precedes(day, first) and not precedes(last, day)
}

pub spec fn length(first: Date, last: Date) -> Int {
  time.epoch_day(last) - time.epoch_day(first) + 1
}

pub spec fn days_apart(a: Date, b: Date) -> Int { (time.epoch_day(a) - time.epoch_day(b)).abs() }

// A night has the date of the day on which it begins.
pub spec fn is_night_of(night: Date, arrival: Date, departure: Date) -> Bool {
  not precedes(night, arrival) and precedes(night, departure)
}

pub spec fn night_count(arrival: Date, departure: Date) -> Int {
  time.epoch_day(departure) - time.epoch_day(arrival)
}
