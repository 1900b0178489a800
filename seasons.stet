// Looks up the terms that are in force on a day. The seasons are laid over the year-round rules
// just once, so an answer takes a binary search, however many there are and however they overlap.
import time { Date }
import ./rules { Rules, Weekday }
import ./timeline { Timeline }

pub type Seasons { min_nights: Timeline<Int>, start_weekdays: Timeline<List<Weekday>> }

pub fn Seasons.new(rules: Rules) -> Seasons {
  proved require rules.is_valid()

  claim every day: Date { result.min_nights_on(day) == rules.min_nights_on(day) }
  claim every day: Date { result.is_start_weekday(day) == rules.is_start_weekday(day) }

  // Without stay terms, a range may be of one day, which has no night.
  var min_nights = Timeline<Int>.new(rules.stay_terms?.min_nights else 0)
  var start_weekdays = Timeline<List<Weekday>>.new(rules.start_weekdays)
  if rules.stay_terms is some(terms) {
    for season in terms.seasons {
      (first, last) = (season.first.day_number(), season.last.day_number())
      if season.min_nights is some(nights) { min_nights.set(first, last, nights) }
      if season.start_weekdays is some(weekdays) { start_weekdays.set(first, last, weekdays) }
    }
  }

  Seasons { min_nights, start_weekdays }
}

pub fn Seasons.min_nights_on(self, arrival: Date) -> Int { @min_nights.on(arrival.day_number()) }

pub fn Seasons.is_start_weekday(self, day: Date) -> Bool {
  is_on(day, @start_weekdays.on(day.day_number()))
}

pub fn is_on(day: Date, weekdays: [Weekday]) -> Bool {
  number = day.weekday()
  weekdays.any(weekday => weekday.number == number)
}
