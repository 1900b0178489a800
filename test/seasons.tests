// Lets a cottage whose minimum and weekdays change with the season.
import rangepicker { Picker, Rules, Season, StayTerms, Weekday }
import time { Date }
import ./helpers {
  after_new_rules, arriving, august, booking, cottage, date, july, july_range, says,
  two_to_fourteen,
}

fn september(day: Int) -> Date { Date.of(2027, 9, day) else panic("September has that day") }

test "a season's minimum may be above the maximum, and then nobody arrives in it" {
  rules = two_to_fourteen([Season { first: august(1), last: august(31), min_nights: 21 }])
  expect says(Picker(rules), each(july(31), september(1))) == "available"
  expect says(Picker(rules), august(each(1, 31))) == "no allowed range starts on this day"
  expect arriving(july(31), rules).soonest_end() == august(2)
}

test "a season may be looser than the year-round rules" {
  quiet = Season { first: july(5), last: july(9), min_nights: 1, start_weekdays: [:tuesday] }
  rules = Rules { ..two_to_fourteen([quiet]), start_weekdays: [:saturday] }
  expect arriving(july(6), rules).soonest_end() == july(7)
  expect Picker(rules).refusal(july(13)) == :not_a_start_weekday

  // It doesn't loosen a limit in days.
  expect arriving(july(6), Rules { ..rules, min_days: 3 }).soonest_end() == july(8)
}

fn summer() -> Season {
  Season {
    first: july(10),
    last: august(28),
    min_nights: 7,
    start_weekdays: [:saturday],
    end_weekdays: [:saturday],
  }
}

test "the arrival decides the minimum, and the departure the end weekdays" {
  rules = two_to_fourteen([summer()])
  expect says(Picker(rules), july(12)) == "a range can't start on this weekday"
  expect arriving(july(8), rules).soonest_end() == july(10)

  into_summer = arriving(july(9), rules)
  expect says(into_summer, july(10)) == "a stay has to be at least 2 nights long"
  expect says(into_summer, july(11)) == "a range can't end on this weekday"
  expect into_summer.soonest_end() == july(17)

  out_of_summer = arriving(august(28), rules)
  expect says(out_of_summer, september(3)) == "a stay has to be at least 7 nights long"
  expect says(out_of_summer, september(each(4, 5, 11))) == "available"
  expect says(out_of_summer, september(12)) == "a stay can be at most 14 nights long"
}

test "an arrival isn't offered if a booking comes before the next season's end weekday" {
  terms = StayTerms {
    min_nights: 2,
    max_nights: 14,
    bookings: [booking(15, 20)],
    seasons: [summer()],
  }

  expect says(Picker(cottage(terms)), july(8)) == "available"
  expect says(Picker(cottage(terms)), july(9)) == "no allowed range starts on this day"
}

test "a season with no weekdays closes its dates, unless a later one opens them" {
  closed = Season { first: july(17), last: july(17), start_weekdays: [], end_weekdays: [] }
  rules = two_to_fourteen([summer(), closed])
  expect says(Picker(rules), july(17)) == "this day is closed to arrivals"
  expect arriving(july(10), rules).soonest_end() == july(24)
  expect says(Picker(rules), july(9)) == "no allowed range starts on this day"

  (hidden, plain) = (two_to_fourteen([closed, summer()]), two_to_fourteen([summer()]))
  expect Picker(hidden).grids() == Picker(plain).grids()
  arrival = july(each(9, 10))
  expect arriving(arrival, hidden).grids() == arriving(arrival, plain).grids()
}

test "a season leaves what it doesn't give to the seasons before it" {
  rules = two_to_fourteen([summer(), Season { first: july(24), last: july(31), min_nights: 3 }])
  expect says(Picker(rules), july(26)) == "a range can't start on this weekday"

  picker = arriving(july(24), rules)
  expect says(picker, july(26)) == "a stay has to be at least 3 nights long"
  expect says(picker, july(27)) == "a range can't end on this weekday"
  expect picker.soonest_end() == july(31)
}

test "a season's end weekday may come before the year-round one" {
  open_day = Season { first: july(7), last: july(7), end_weekdays: [:wednesday] }
  rules = Rules { ..two_to_fourteen([open_day]), end_weekdays: [:saturday] }
  expect arriving(july(2), rules).soonest_end() == july(7)
}

test "the soonest end is found beyond a closed season, unless that runs to the calendar's end" {
  (last, soonest) =
    each<(Date, Date?)>((date("9999-12-30"), date("9999-12-31")), (date("9999-12-31"), none))
  closed = Season { first: date("0000-01-01"), last, end_weekdays: [] }
  var picker = Picker(cottage(StayTerms { seasons: [closed] }))
  _ = picker.click(july(5))
  expect picker.soonest_end() == soonest
}

test "a new season drops a stay, and names the end at fault" {
  expect after_new_rules(july_range(8, 12), two_to_fourteen([]), two_to_fourteen([summer()]))
    == "last day, 2027-07-12: a range can't end on this weekday"
}

test "seasons can keep changeovers to the summers" {
  closed = Season {
    first: date("0000-01-01"),
    last: date("9999-12-31"),
    start_weekdays: [],
    end_weekdays: [],
  }

  this_year = Season {
    first: july(1),
    last: august(31),
    start_weekdays: Weekday.all,
    end_weekdays: Weekday.all,
  }

  next_year = Season { ..this_year, first: date("2028-07-01"), last: date("2028-08-31") }
  rules = cottage(StayTerms { max_nights: 28, seasons: [closed, this_year, next_year] })
  expect says(Picker(rules), each(july(1), august(30), next_year.first)) == "available"
  expect says(Picker(rules), august(31)) == "no allowed range starts on this day"
  expect says(Picker(rules), september(1)) == "this day is closed to arrivals"
  expect says(arriving(august(30), rules), september(1)) == "this day is closed to departures"
}
