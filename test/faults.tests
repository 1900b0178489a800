// Types ranges into `choose` and changes the rules, and reads which end is at fault.
import rangepicker { DateRange, Fault, Picker, Reason, Rules }
import ./helpers {
  after_new_rules, changing_rules, choose_fault, choosing, date, days_where, july, july_range,
  rental, three_days_or_more,
}

fn first_fault(day: Int, reason: Reason) -> Fault { Fault { end: :first, date: july(day), reason } }

fn last_fault(day: Int, reason: Reason) -> Fault { Fault { end: :last, date: july(day), reason } }

test "a saved range is held to the same rules as a clicked one" {
  var picker = Picker(Rules { ..rental(), blocked: [july(10)] })
  picker.choose(july_range(5, 8))
  expect choose_fault(edit picker, july_range(8, 12)) == last_fault(12, :crosses_blocked(july(10)))
  expect choose_fault(edit picker, july_range(8, 5)) == last_fault(5, :before_start)
  expect picker.range() == july_range(5, 8) and picker.focus() == july(5)
}

test "a backward range can't be chosen, even from a first day that's waiting" {
  var picker = Picker(three_days_or_more())
  _ = picker.click(july(15))
  expect choose_fault(edit picker, july_range(15, 12)) == last_fault(12, :before_start)
  expect picker.selection == :started(july(15))
}

test "a typed range is told which end is at fault, and why" {
  (first, last, words) = each(
    (10, 14, "first day, 2027-07-10: this day is blocked"),
    (5, 10, "last day, 2027-07-10: this day is blocked"),
    (5, 12, "last day, 2027-07-12: the range would include 2027-07-10, which is blocked"),
    (9, 12, "first day, 2027-07-09: no allowed range starts on this day"),
    (15, 12, "last day, 2027-07-12: this day is before the first day"),
    (9, 5, "first day, 2027-07-09: no allowed range starts on this day"),
    (10, 10, "first day, 2027-07-10: this day is blocked"),
    (5, 5, "last day, 2027-07-05: a range has to be at least 3 days long"),
  )

  expect choosing(july_range(first, last), three_days_or_more()) == words
}

test "a fault doesn't depend on a first day that's waiting" {
  var picker = Picker(three_days_or_more())
  _ = picker.click(july(5))
  expect choose_fault(edit picker, july_range(9, 12)) == first_fault(9, :no_possible_end)
  expect choose_fault(edit picker, july_range(15, 16)) == last_fault(16, :too_short(3))
  expect picker.selection == :started(july(5))
}

test "a dropped range is told which end a newly blocked day has ruled out" {
  (day, words) = each(
    (5, "first day, 2027-07-05: this day is blocked"),
    (8, "last day, 2027-07-08: this day is blocked"),
    (7, "first day, 2027-07-05: no allowed range starts on this day"),
  )

  changed = Rules { ..three_days_or_more(), blocked: [july(10), july(day)] }
  expect after_new_rules(july_range(5, 8), three_days_or_more(), changed) == words
}

test "a saved range and a dropped one are told which rule they break" {
  // July 5 to 8 is Monday to Thursday.
  (changed, fault) = each(
    (Rules { ..rental(), today: july(6) }, first_fault(5, :in_the_past)),
    (Rules { today: july(7), period: :past }, last_fault(8, :in_the_future)),
    (Rules { ..rental(), earliest: july(6) }, first_fault(5, :too_early)),
    (Rules { ..rental(), latest: july(7) }, last_fault(8, :too_late)),
    (Rules { ..rental(), blocked: [july(5)] }, first_fault(5, :blocked)),
    (Rules { ..rental(), blocked: [july(8)] }, last_fault(8, :blocked)),
    (Rules { ..rental(), start_weekdays: [:thursday] }, first_fault(5, :not_a_start_weekday)),
    (Rules { ..rental(), blocked: [july(6)] }, last_fault(8, :crosses_blocked(july(6)))),
    (Rules { ..rental(), min_days: 5 }, last_fault(8, :too_short(5))),
    (Rules { ..rental(), max_days: 3 }, last_fault(8, :too_long(3))),
    (Rules { ..rental(), end_weekdays: [:monday] }, last_fault(8, :not_an_end_weekday)),
  )

  var picker = Picker(rental())
  picker.choose(july_range(5, 8))
  expect picker.set_rules(changed) == fault
  expect choose_fault(edit picker, july_range(5, 8)) == fault
}

test "a finished range is dropped if a day in it becomes blocked" {
  var picker = Picker(rental())
  picker.choose(july_range(5, 8))
  expect picker.set_rules(Rules { ..rental(), blocked: [july(9)] }) is none
  expect picker.range() == july_range(5, 8)
  expect picker.set_rules(Rules { ..rental(), blocked: [july(7)] })
    == last_fault(8, :crosses_blocked(july(7)))
  expect picker.selection == :nothing
}

test "a first day is dropped if it loses its last possible end, or midnight passes" {
  var picker = Picker(Rules { ..rental(), min_days: 3 })
  _ = picker.click(july(1))
  (changed, reason) = each(
    (Rules { ..picker.rules(), blocked: [july(3)] }, Reason.no_possible_end),
    (Rules { ..picker.rules(), today: july(2) }, Reason.in_the_past),
  )

  expect picker.set_rules(changed) == first_fault(1, reason)
  expect picker.selection == :nothing
}

// With a day's notice, nothing is left of a season on its last day.
fn season_over() -> Rules {
  last_day = date("2027-09-30")
  Rules {
    today: last_day,
    period: :future,
    earliest: date("2027-10-01"),
    latest: last_day,
    blocked: [last_day],
  }
}

test "the rules for a season's last day replace the old ones, and drop the selection" {
  last_day = date("2027-09-30")
  var picker = Picker(Rules {
    today: date("2027-09-29"),
    period: :future,
    earliest: last_day,
    latest: last_day,
  })

  if each(true, false) {
    picker.choose(DateRange { first: last_day, last: last_day })
  } else {
    _ = picker.click(last_day)
  }

  expect changing_rules(edit picker, season_over())
    == "first day, 2027-09-30: this day is too early"
  expect picker.rules() == season_over() and picker.selection == :nothing
}

test "a picker opens on a season's last day, and offers nothing" {
  picker = Picker(season_over(), months_shown: 2)
  expect picker.focus() == date("2027-09-30")
  expect picker.cell(date("2027-09-29")).reason == :in_the_past
  expect picker.cell(date("2027-09-30")).reason == :too_early
  expect picker.cell(date("2027-10-01")).reason == :too_late
  expect days_where(picker, cell => cell.is_available()) == []
}
