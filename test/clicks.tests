// Chooses a range by clicks and by Enter, and previews it on the way.
import rangepicker { Picker, Rules }
import ./helpers { date, days_where, july, july_range, rental, three_days_or_more }

test "two clicks choose a range, and a third starts another" {
  var picker = Picker(rental())
  expect picker.click(july(5)) == :started(july(5))
  expect picker.range() is none
  expect picker.click(july(8)) == :finished(july_range(5, 8))
  expect picker.range()?.days() == 4
  expect picker.click(july(2)) == :started(july(2))
  expect picker.range() is none
}

test "two clicks on one day choose just that day, if that's long enough" {
  var picker = Picker(rental())
  _ = picker.click(july(5))
  expect picker.click(july(5)) == :finished(july_range(5, 5))

  var longer = Picker(Rules { ..rental(), min_days: 2 })
  _ = longer.click(july(5))
  expect longer.click(july(5)) == :refused(:too_short(2))
}

test "a refused click leaves the selection as it was" {
  var picker = Picker(Rules { ..rental(), blocked: [july(10)], min_days: 2 })
  expect picker.click(july(9)) == :refused(:no_possible_end)
  expect picker.selection == :nothing

  _ = picker.click(july(5))
  expect picker.click(date("2027-06-30")) == :refused(:in_the_past)
  expect picker.click(july(11)) == :refused(:crosses_blocked(july(10)))
  expect picker.selection == :started(july(5))

  _ = picker.click(july(9))
  expect picker.click(july(10)) == :refused(:blocked)
  expect picker.range() == july_range(5, 9)
}

test "clearing makes every start available again" {
  var picker = Picker(three_days_or_more())
  _ = picker.click(july(5))
  expect picker.refusal(july(11)) == :crosses_blocked(july(10))
  picker.clear()
  expect picker.selection == :nothing and picker.refusal(july(each(4, 11))) is none
}

test "the days before a first day are judged as starts, and the rest as ends" {
  var picker = Picker(three_days_or_more())
  _ = picker.click(july(15))
  expect picker.cell(date("2027-06-30")).reason == :in_the_past
  expect picker.cell(july(5)).is_available()
  expect picker.cell(july(9)).reason == :no_possible_end
  expect picker.cell(july(10)).reason == :blocked
  expect picker.cell(july(14)).is_available()
  expect picker.cell(july(each(15, 16))).reason == :too_short(3)
  expect picker.cell(july(17)).is_available()
}

test "an earlier click begins again, if a range can start there" {
  var picker = Picker(three_days_or_more())
  _ = picker.click(july(15))
  picker.hover(july(5))
  expect picker.preview() is none and days_where(picker, cell => cell.is_previewed) == []

  expect picker.click(july(9)) == :refused(:no_possible_end)
  expect picker.selection == :started(july(15))

  expect picker.click(july(5)) == :started(july(5))
  expect days_where(picker, cell => cell.is_chosen) == [5]
  expect picker.soonest_end() == july(7)
  expect picker.click(july(8)) == :finished(july_range(5, 8))
}

test "an earlier day needs a start weekday, and Enter begins again there" {
  var picker =
    Picker(Rules { ..three_days_or_more(), start_weekdays: [:saturday], end_weekdays: [:friday] })
  _ = picker.click(july(24))
  expect picker.cell(july(23)).reason == :not_a_start_weekday
  _ = picker.press(:up)
  expect picker.press(:enter) == :started(july(17))
  expect picker.click(july(23)) == :finished(july_range(17, 23))
}

test "a range can be chosen by keys alone" {
  var picker = Picker(Rules { ..rental(), min_days: 3 })
  expect picker.press(:enter) == :started(july(1))
  expect picker.press(:right) is none
  expect picker.press(:enter) == :refused(:too_short(3))
  _ = picker.press(:down)
  expect picker.press(:enter) == :finished(july_range(1, 9))
}

test "hovering previews a range only where a click would finish it" {
  var picker = Picker(Rules { ..rental(), blocked: [july(10)], min_days: 2 })
  picker.hover(july(8))
  expect picker.focus() == july(8) and picker.preview() is none

  _ = picker.click(july(5))
  picker.hover(july(8))
  expect days_where(picker, cell => cell.is_previewed) == [5, 6, 7, 8]
  picker.hover(july(each(4, 5, 10, 11)))
  expect days_where(picker, cell => cell.is_previewed) == []
}

test "the keys go on from the pointer, and Enter chooses what's previewed" {
  var picker = Picker(rental())
  _ = picker.click(july(5))
  picker.hover(july(8))
  _ = picker.press(:down)
  expect picker.preview() == july_range(5, 15)
  expect picker.press(:enter) == :finished(july_range(5, 15))
  expect picker.preview() is none
}

test "the soonest end can be found when it's months away" {
  var picker = Picker(Rules { ..rental(), min_days: 90, end_weekdays: [:sunday] })
  expect picker.soonest_end() is none
  _ = picker.click(july(1))
  expect picker.soonest_end() == date("2027-10-03")
  picker.go_to(date("2027-10-10"))
  expect picker.soonest_end() == date("2027-10-03")
}
