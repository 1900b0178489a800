import ./helpers { july, rental }

fn july_range(first: Int, last: Int) -> DateRange {
  DateRange { first: july(first), last: july(last) }
}

test "two clicks choose a range, and a third starts another" {
  var picker = Picker(rental())
  expect picker.click(july(5)) == :started(july(5))
  expect picker.range() is none
  expect picker.click(july(8)) == :finished(july_range(5, 8))
  expect picker.range()?.days() == 4
  expect picker.click(july(2)) == :started(july(2))
  expect picker.range() is none
}

test "two clicks on one day choose just that day, if that's long enough" {
  var picker = Picker(rental())
  _ = picker.click(july(5))
  expect picker.click(july(5)) == :finished(july_range(5, 5))

  var longer = Picker(Rules { ..rental(), min_days: 2 })
  _ = longer.click(july(5))
  expect longer.click(july(5)) == :refused(:too_short(2))
}

test "a refused click leaves the selection as it was" {
  var picker = Picker(Rules { ..rental(), blocked: [july(10)], min_days: 2 })
  expect picker.click(july(9)) == :refused(:no_possible_end)
  expect picker.selection == :nothing

  _ = picker.click(july(5))
  expect picker.click(july(4)) == :refused(:before_start)
  expect picker.click(july(11)) == :refused(:crosses_blocked(july(10)))
  expect picker.selection == :started(july(5))

  _ = picker.click(july(9))
  expect picker.click(july(10)) == :refused(:blocked)
  expect picker.range() == july_range(5, 9)
}

test "clearing makes the earlier days available again" {
  var picker = Picker(rental())
  _ = picker.click(july(5))
  picker.clear()
  expect picker.selection == :nothing and picker.refusal(july(4)) is none
}
