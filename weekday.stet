// The days of the week.
import time { Date }

// The numbers are those of `Date.weekday`.
pub table Weekday | number: Int {
  monday          | 1
  tuesday         | 2
  wednesday       | 3
  thursday        | 4
  friday          | 5
  saturday        | 6
  sunday          | 7
}

pub fn has_weekday_in(day: Date, weekdays: [Weekday]) -> Bool {
  claim result == falls_on(day, weekdays)

  number = day.weekday()
  weekdays.any(weekday => weekday.number == number)
}

pub spec fn falls_on(day: Date, weekdays: [Weekday]) -> Bool {
  any weekday in weekdays { weekday.number == time.weekday_of(day) }
}
