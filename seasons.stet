// Looks up the terms that are in force on a day. The seasons are laid over the year-round rules
// just once, so an answer takes a binary search, however many there are and however they overlap.
import time { Date, DayNumber }
import ./rules { Rules, Weekday, falls_on, precedes }
import ./timeline { Timeline }

pub type Seasons {
  min_nights: Timeline<Int>,
  start_weekdays: Timeline<List<Weekday>>,
  end_weekdays: Timeline<List<Weekday>>,
  // Days with an end weekday, in order, among them the first after each change of those weekdays.
  // They let a search skip any number of closed seasons.
  reopenings: List<DayNumber>,
}

pub fn Seasons.new(rules: Rules) -> Seasons {
  proved require rules.is_valid()

  claim every day: Date { result.min_nights_on(day) == rules.min_nights_on(day) }
  claim every day: Date { result.is_start_weekday(day) == rules.is_start_weekday(day) }
  claim every day: Date { result.is_end_weekday(day) == rules.is_end_weekday(day) }

  // Without stay terms, a range may be of one day, which has no night.
  var min_nights = Timeline<Int>.new(rules.stay_terms?.min_nights else 0)
  var start_weekdays = Timeline<List<Weekday>>.new(rules.start_weekdays)
  var end_weekdays = Timeline<List<Weekday>>.new(rules.end_weekdays)
  if rules.stay_terms is some(terms) {
    for season in terms.seasons {
      (first, last) = (season.first.day_number(), season.last.day_number())
      if season.min_nights is some(nights) { min_nights.set(first, last, nights) }
      if season.start_weekdays is some(weekdays) { start_weekdays.set(first, last, weekdays) }
      if season.end_weekdays is some(weekdays) { end_weekdays.set(first, last, weekdays) }
    }
  }

  Seasons { min_nights, start_weekdays, end_weekdays, reopenings: reopenings(end_weekdays) }
}

pub fn Seasons.min_nights_on(self, arrival: Date) -> Int { @min_nights.on(arrival.day_number()) }

pub fn Seasons.is_start_weekday(self, day: Date) -> Bool { is_open(day, @start_weekdays) }

pub fn Seasons.is_end_weekday(self, day: Date) -> Bool { is_open(day, @end_weekdays) }

// Returns the first day from `from` on that has an end weekday, in whichever season that is.
pub fn Seasons.next_end_day(self, from: Date) -> Date? {
  claim if result is some(next) { @is_end_weekday(next) and not precedes(next, from) }
  claim every day: Date {
    if @is_end_weekday(day) and not precedes(day, from) {
      result is some(next) and not precedes(day, next)
    }
  }

  soon = next_if_open(from, @end_weekdays)
  number = from.day_number()
  reopening = @reopenings.get(@reopenings.partition_point(day => day < number)) else return soon
  if soon is some(day) and day.day_number() < reopening {
    day
  } else {
    Date.from_day_number(reopening)
  }
}

fn reopenings(weekdays: Timeline<List<Weekday>>) -> List<DayNumber> {
  weekdays.change_days()
    .filter_map(
      day => next_if_open(Date.from_day_number(try DayNumber.of(day)), weekdays)?.day_number()
    )
    .sorted()
}

// Returns the next day by the weekdays that are in force on `from`, unless a change has closed it.
fn next_if_open(from: Date, weekdays: Timeline<List<Weekday>>) -> Date? {
  day = try next_on(from, weekdays.on(from.day_number()))
  if is_open(day, weekdays) { day } else { none }
}

// Returns the first day from `from` on that's one of these weekdays, unless the calendar ends
// first.
fn next_on(from: Date, weekdays: [Weekday]) -> Date? {
  claim if result is some(next) { falls_on(next, weekdays) and not precedes(next, from) }
  claim every day: Date {
    if falls_on(day, weekdays) and not precedes(day, from) {
      result is some(next) and not precedes(day, next)
    }
  }

  from_weekday = from.weekday()
  wait = try weekdays.map(weekday => (weekday.number - from_weekday).floor_mod(7)).min()
  from.plus_days(wait)
}

fn is_open(day: Date, weekdays: Timeline<List<Weekday>>) -> Bool {
  number = day.weekday()
  weekdays.on(day.day_number()).any(weekday => weekday.number == number)
}
