// The days of the week.
import time { Date }

// The numbers are those of `Date.weekday`.
pub table Weekday | number: Int {
  monday          | 1
  tuesday         | 2
  wednesday       | 3
  thursday        | 4
  friday          | 5
  saturday        | 6
  sunday          | 7
}

pub spec fn falls_on(day: Date, weekdays: [Weekday]) -> Bool {
  any weekday in weekdays { weekday.number == time.weekday_of(day) }
}
