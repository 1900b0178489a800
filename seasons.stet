// Looks up the terms that are in force on a day. The seasons are laid over the year-round rules
// just once, so an answer takes a binary search, however many there are and however they overlap.
import time { Date, DayNumber }
import ./rules { Rules, Weekday, falls_on, precedes }
import ./timeline { Timeline }

pub type Seasons {
  min_nights: Timeline<Int>,
  start_weekdays: Timeline<List<Weekday>>,
  end_weekdays: Timeline<List<Weekday>>,
  // The first day with an end weekday between each change of those weekdays and the next, in order.
  // They let a search skip any number of closed seasons.
  reopenings: List<DayNumber>,
}

pub fn Seasons.new(rules: Rules) -> Seasons {
  proved require rules.is_valid()

  claim every day: Date { result.min_nights_on(day) == rules.min_nights_on(day) }
  claim every day: Date { result.is_start_weekday(day) == rules.is_start_weekday(day) }
  claim every day: Date { result.is_end_weekday(day) == rules.is_end_weekday(day) }

  // Without stay terms, a range may be of one day, which has no night.
  var min_nights = Timeline<Int>.new(rules.stay_terms?.min_nights else 0)
  var start_weekdays = Timeline<List<Weekday>>.new(rules.start_weekdays)
  var end_weekdays = Timeline<List<Weekday>>.new(rules.end_weekdays)
  if rules.stay_terms is some(terms) {
    for season in terms.seasons {
      (first, last) = (season.first.day_number(), season.last.day_number())
      if season.min_nights is some(nights) { min_nights.set(first, last, nights) }
      if season.start_weekdays is some(weekdays) { start_weekdays.set(first, last, weekdays) }
      if season.end_weekdays is some(weekdays) { end_weekdays.set(first, last, weekdays) }
    }
  }

  Seasons { min_nights, start_weekdays, end_weekdays, reopenings: reopenings(end_weekdays) }
}

pub fn Seasons.min_nights_on(self, arrival: Date) -> Int { @min_nights.on(arrival.day_number()) }

pub fn Seasons.is_start_weekday(self, day: Date) -> Bool { is_open(day, @start_weekdays) }

pub fn Seasons.is_end_weekday(self, day: Date) -> Bool { is_open(day, @end_weekdays) }

// Returns the first day from `from` on that has an end weekday, in whichever season that is.
pub fn Seasons.next_end_day(self, from: Date) -> Date? {
  claim if result is some(next) { @is_end_weekday(next) and not precedes(next, from) }
  claim every day: Date {
    if @is_end_weekday(day) and not precedes(day, from) {
      result is some(next) and not precedes(day, next)
    }
  }

  if next_before_change(from, @end_weekdays) is some(day) { return day }
  number = from.day_number()
  Date.from_day_number(try @reopenings.get(@reopenings.partition_point(day => day < number)))
}

fn reopenings(weekdays: Timeline<List<Weekday>>) -> List<DayNumber> {
  var days = List<DayNumber>()
  for change in weekdays.change_days() {
    from = DayNumber.of(change) else continue
    if next_before_change(Date.from_day_number(from), weekdays) is some(day) {
      days.push(day.day_number())
    }
  }

  days.sorted()
}

// Returns the first open day from `from` on, unless the weekdays change before it comes.
fn next_before_change(from: Date, weekdays: Timeline<List<Weekday>>) -> Date? {
  day = try next_on(from, weekdays.on(from.day_number()))
  if weekdays.is_steady(from.day_number(), day.day_number()) { day } else { none }
}

// Returns the first day from `from` on that's one of these weekdays, unless the calendar ends
// first.
fn next_on(from: Date, weekdays: [Weekday]) -> Date? {
  claim if result is some(next) { falls_on(next, weekdays) and not precedes(next, from) }
  claim every day: Date {
    if falls_on(day, weekdays) and not precedes(day, from) {
      result is some(next) and not precedes(day, next)
    }
  }

  from_weekday = from.weekday()
  for wait in 0..7 {
    number = (from_weekday + wait - 1) % 7 + 1
    if weekdays.any(weekday => weekday.number == number) { return from.plus_days(wait) }
  }

  none
}

fn is_open(day: Date, weekdays: Timeline<List<Weekday>>) -> Bool {
  number = day.weekday()
  weekdays.on(day.day_number()).any(weekday => weekday.number == number)
}
