// Looks up the terms that are in force on a day. The seasons are laid over the year-round rules
// just once, so an answer takes a binary search, however many there are and however they overlap.
import time { Date, DayNumber }
import ./dates { precedes }
import ./rules { Rules }
import ./stay
import ./timeline { Timeline }
import ./weekday { Weekday, falls_on }

pub type Seasons {
  min_nights: Timeline<Int>,
  start_weekdays: Timeline<List<Weekday>>,
  end_weekdays: Timeline<List<Weekday>>,
  // An end day is one that has an end weekday. These are the first between each change of those
  // weekdays and the next, in order. They let a search skip any number of closed seasons.
  reopenings: List<DayNumber>,
}
  claim @reopenings.is_sorted()
  claim are_end_days(@reopenings, @end_weekdays)
  claim leave_none_out(@reopenings, @end_weekdays)

pub fn Seasons.new(rules: Rules) -> Seasons {
  proved require rules.is_valid()

  claim result.agree_with(rules)

  // Only a season can close a day, since the year-round lists of weekdays aren't empty.
  prove not rules.has_mistake(:no_start_weekdays) and not rules.has_mistake(:no_end_weekdays)

  // Without stay terms, a range may be of one day, which has no night.
  var min_nights = Timeline<Int>.new(rules.stay_terms?.min_nights else 0)
  var start_weekdays = Timeline<List<Weekday>>.new(rules.start_weekdays)
  var end_weekdays = Timeline<List<Weekday>>.new(rules.end_weekdays)
  if rules.stay_terms is some(terms) {
    for at, season in terms.seasons {
      invariant every day: Date {
        min_nights.on(day.day_number())
          == stay.min_nights_under(terms.seasons[..at], terms.min_nights, day)
      }

      invariant every day: Date {
        start_weekdays.on(day.day_number())
          == stay.start_weekdays_under(terms.seasons[..at], rules.start_weekdays, day)
      }

      invariant every day: Date {
        end_weekdays.on(day.day_number())
          == stay.end_weekdays_under(terms.seasons[..at], rules.end_weekdays, day)
      }

      prove not rules.has_mistake(:season_ends_before_it_begins(season.first, season.last))
      (first, last) = (season.first.day_number(), season.last.day_number())
      if season.min_nights is some(nights) { min_nights.set(first, last, nights) }
      if season.start_weekdays is some(weekdays) { start_weekdays.set(first, last, weekdays) }
      if season.end_weekdays is some(weekdays) { end_weekdays.set(first, last, weekdays) }
    }
  }

  Seasons { min_nights, start_weekdays, end_weekdays, reopenings: reopenings(end_weekdays) }
}

pub fn Seasons.min_nights_on(self, arrival: Date) -> Int { @min_nights.on(arrival.day_number()) }

// If this list is empty, the day is closed to arrivals.
pub fn Seasons.start_weekdays_on(self, day: Date) -> [Weekday] {
  @start_weekdays.on(day.day_number())
}

// If this one is, it's closed to departures.
pub fn Seasons.end_weekdays_on(self, day: Date) -> [Weekday] { @end_weekdays.on(day.day_number()) }

// Returns the first end day from `from` on, in whichever season that is.
pub fn Seasons.next_end_day(self, from: Date) -> Date? {
  claim if result is some(next) { is_end_day(next, @end_weekdays) and not precedes(next, from) }
  claim every day: Date {
    if is_end_day(day, @end_weekdays) and not precedes(day, from) {
      result is some(next) and not precedes(day, next)
    }
  }

  if next_before_change(from, @end_weekdays) is some(day) { return day }
  number = from.day_number()
  proof @end_weekdays.has_latest_change(number)
  Date.from_day_number(try @reopenings.get(@reopenings.partition_point(day => day < number)))
}

fn reopenings(weekdays: Timeline<List<Weekday>>) -> List<DayNumber> {
  claim result.is_sorted() and are_end_days(result, weekdays) and leave_none_out(result, weekdays)

  weekdays.change_days()
    .filter_map(change => next_before_change(Date.from_day_number(change), weekdays)?.day_number())
    .sorted()
}

// Returns the first end day from `from` on, unless the weekdays change before it comes.
fn next_before_change(from: Date, weekdays: Timeline<List<Weekday>>) -> Date? {
  claim if result is some(next) {
    is_end_day(next, weekdays)
      and not precedes(next, from)
      and weekdays.is_steady(from.day_number(), next.day_number())
  }

  claim every day: Date {
    if is_end_day(day, weekdays) and not precedes(day, from) {
      if result is some(next) {
        not precedes(day, next)
      } else {
        not weekdays.is_steady(from.day_number(), day.day_number())
      }
    }
  }

  day = try next_on(from, weekdays.on(from.day_number()))
  if weekdays.is_steady(from.day_number(), day.day_number()) { day } else { none }
}

// Returns the first day from `from` on that's one of these weekdays, unless the calendar ends
// first.
fn next_on(from: Date, weekdays: [Weekday]) -> Date? {
  claim if result is some(next) { falls_on(next, weekdays) and not precedes(next, from) }
  claim every day: Date {
    if falls_on(day, weekdays) and not precedes(day, from) {
      result is some(next) and not precedes(day, next)
    }
  }

  from_weekday = from.weekday()
  soonest = try weekdays.min_by(weekday => (weekday.number - from_weekday).floor_mod(7))
  from.plus_days((soonest.number - from_weekday).floor_mod(7))
}

// Whether each lookup gives what the rules mean, on every day.
pub spec fn Seasons.agree_with(self, rules: Rules) -> Bool {
  every day: Date {
    @min_nights_on(day) == rules.min_nights_on(day)
      and falls_on(day, @start_weekdays_on(day)) == rules.is_start_weekday(day)
      and falls_on(day, @end_weekdays_on(day)) == rules.is_end_weekday(day)
      and (@start_weekdays_on(day).size == 0) == rules.is_closed_to_arrivals(day)
      and (@end_weekdays_on(day).size == 0) == rules.is_closed_to_departures(day)
  }
}

spec fn is_end_day(day: Date, weekdays: Timeline<List<Weekday>>) -> Bool {
  falls_on(day, weekdays.on(day.day_number()))
}

spec fn are_end_days(days: [DayNumber], weekdays: Timeline<List<Weekday>>) -> Bool {
  every number in days { is_end_day(Date.from_day_number(number), weekdays) }
}

// Whether the first end day between each change and the next is among `days`.
spec fn leave_none_out(days: [DayNumber], weekdays: Timeline<List<Weekday>>) -> Bool {
  every change in weekdays.change_days() {
    every day: Date {
      if is_end_day(day, weekdays)
          and change <= time.epoch_day(day)
          and weekdays.is_steady(change, day.day_number()) {
        any number in days { change <= number <= time.epoch_day(day) }
      }
    }
  }
}
