import ./test/helpers { date, july, rental }
import ./rules { Period }
import ./selection { DateRange }

// Returns why a range is refused, whichever end is at fault.
fn Availability.reason_for(self, first: Date, last: Date) -> Reason? {
  @fault(:finished(DateRange { first, last }))?.reason
}

test "limits may meet, and leave just one range" {
  days = Availability(Rules { ..rental(), earliest: july(9), latest: july(9), max_days: 1 })
  expect days.soonest_end(july(9)) == july(9)
}

test "limits may cross, and leave no range" {
  days = Availability(Rules { ..rental(), earliest: july(9), latest: july(6), blocked: [july(7)] })
  expect days.start_refusal(date("2027-06-30")) == :in_the_past
  expect days.start_refusal(july(each(1..=8))) == :too_early
  expect days.start_refusal(july(each(9, 10))) == :too_late
}

test "today is in both the future and the past" {
  future = Availability(Rules { today: july(10), period: :future })
  expect future.reason_for(july(10), july(11)) is none
  expect future.reason_for(july(9), july(11)) == :in_the_past

  past = Availability(Rules { today: july(10), period: :past })
  expect past.reason_for(july(9), july(10)) is none
  expect past.reason_for(july(9), july(11)) == :in_the_future

  any_time = Availability(Rules { today: july(10), period: :any_time })
  expect any_time.reason_for(date("0000-01-01"), date("9999-12-31")) is none
}

test "the earliest and latest days are allowed, and nothing beyond them" {
  days = Availability(Rules { ..rental(), earliest: july(5), latest: july(20) })
  expect days.reason_for(july(5), july(20)) is none
  expect days.reason_for(july(4), july(20)) == :too_early
  expect days.reason_for(july(5), july(21)) == :too_late
}

test "a range can't start on, end on or cross a blocked day" {
  days = Availability(Rules { ..rental(), blocked: [july(20), july(10), july(20), july(15)] })
  expect days.reason_for(july(11), july(14)) is none
  expect days.reason_for(july(10), july(14)) == :blocked
  expect days.reason_for(july(11), july(15)) == :blocked
  expect days.reason_for(july(11), july(25)) == :crosses_blocked(july(15))
}

test "a length counts both ends" {
  days = Availability(Rules { ..rental(), min_days: 3, max_days: 5 })
  expect days.reason_for(july(10), july(9)) == :before_start
  expect days.reason_for(july(10), july(11)) == :too_short(3)
  expect days.reason_for(july(10), july(each(12, 14))) is none
  expect days.reason_for(july(10), july(15)) == :too_long(5)
}

test "each end has its own weekdays" {
  days = Availability(Rules { ..rental(), start_weekdays: [:saturday], end_weekdays: [:friday] })
  expect days.reason_for(july(3), july(9)) is none
  expect days.reason_for(july(2), july(9)) == :not_a_start_weekday
  expect days.reason_for(july(3), july(10)) == :not_an_end_weekday
}

test "no start is offered between blocked days that are too close for any range" {
  days = Availability(Rules { ..rental(), blocked: [july(10), july(14), july(17)], min_days: 3 })
  expect days.start_refusal(july(11)) is none
  expect days.start_refusal(july(each(8, 9, 12, 13, 15, 16))) == :no_possible_end
  expect days.start_refusal(july(14)) == :blocked
}

test "a start isn't offered if its lengths all miss the end weekdays" {
  days = Availability(Rules { ..rental(), min_days: 2, max_days: 3, end_weekdays: [:sunday] })
  expect july(1).through(july(10)).filter(day => days.start_refusal(day) is none)
    == [july(2), july(3), july(9), july(10)]
}

test "a start isn't offered if a blocked day comes before its end weekday" {
  days = Availability(Rules { ..rental(), blocked: [july(10)], end_weekdays: [:saturday] })
  expect days.soonest_end(july(2)) == july(3)
  expect days.start_refusal(july(4)) == :no_possible_end
  expect days.soonest_end(july(11)) == july(17)
}

test "a report can't start so late that it would end after today" {
  days = Availability(Rules { today: july(20), period: :past, min_days: 7 })
  expect days.soonest_end(july(14)) == july(20)
  expect days.start_refusal(july(15)) == :no_possible_end
}

test "a range can't run off the end of the calendar" {
  days = Availability(Rules { ..rental(), min_days: 2 })
  expect days.start_refusal(date("9999-12-30")) is none
  expect days.start_refusal(date("9999-12-31")) == :no_possible_end

  endless = Availability(Rules { ..rental(), min_days: Int.max_value() })
  expect endless.start_refusal(july(1)) == :no_possible_end
}

// In each of these, a day breaks every rule that it can, and the rules are lifted one at a time.
test "a first day's reasons come in order" {
  (today, period, limits, by_today, by_limit) = each(
    (july(11), Period.future, (july(11), july(31)), Reason.in_the_past, Reason.too_early),
    (july(11), Period.future, (july(1), july(9)), Reason.in_the_past, Reason.too_late),
    (july(9), Period.past, (july(11), july(31)), Reason.in_the_future, Reason.too_early),
    (july(9), Period.past, (july(1), july(9)), Reason.in_the_future, Reason.too_late),
  )

  var rules = Rules {
    today,
    period,
    earliest: limits.0,
    latest: limits.1,
    blocked: [july(10), july(11)],
    min_days: 2,
    start_weekdays: [:monday],
  }

  expect Availability(rules).start_refusal(july(10)) == by_today
  rules.period = :any_time
  expect Availability(rules).start_refusal(july(10)) == by_limit
  rules = Rules { ..rules, earliest: none, latest: none }
  expect Availability(rules).start_refusal(july(10)) == :blocked
  rules.blocked = [july(11)]
  expect Availability(rules).start_refusal(july(10)) == :not_a_start_weekday
  rules.start_weekdays = [:saturday]
  expect Availability(rules).start_refusal(july(10)) == :no_possible_end
}

test "a last day's reasons come in order" {
  (min_days, max_days, by_length) = each((9, 9, Reason.too_short(9)), (3, 3, Reason.too_long(3)))
  var rules = Rules {
    ..rental(),
    blocked: [july(10), july(8), july(7), july(2)],
    min_days,
    max_days,
    end_weekdays: [:monday],
  }

  expect Availability(rules).last_day_refusal(july(5), july(2)) == :blocked
  expect Availability(rules).last_day_refusal(july(5), july(3)) == :before_start
  expect Availability(rules).last_day_refusal(july(5), july(10)) == :blocked
  rules.blocked = [july(8), july(7)]
  expect Availability(rules).last_day_refusal(july(5), july(10)) == :crosses_blocked(july(7))
  rules.blocked = []
  expect Availability(rules).last_day_refusal(july(5), july(10)) == by_length
  rules = Rules { ..rules, min_days: 1, max_days: none }
  expect Availability(rules).last_day_refusal(july(5), july(10)) == :not_an_end_weekday
}

test "a range is refused for its first day before its last" {
  days = Availability(Rules { ..rental(), latest: july(20), start_weekdays: [:saturday] })
  expect days.reason_for(july(5), july(21)) == :not_a_start_weekday
}
