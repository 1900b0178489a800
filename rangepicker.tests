import ./helpers { date, july, rental }

fn july_range(first: Int, last: Int) -> DateRange {
  DateRange { first: july(first), last: july(last) }
}

test "two clicks choose a range, and a third starts another" {
  var picker = Picker(rental())
  expect picker.click(july(5)) == :started(july(5))
  expect picker.range() is none
  expect picker.click(july(8)) == :finished(july_range(5, 8))
  expect picker.range()?.days() == 4
  expect picker.click(july(2)) == :started(july(2))
  expect picker.range() is none
}

test "two clicks on one day choose just that day, if that's long enough" {
  var picker = Picker(rental())
  _ = picker.click(july(5))
  expect picker.click(july(5)) == :finished(july_range(5, 5))

  var longer = Picker(Rules { ..rental(), min_days: 2 })
  _ = longer.click(july(5))
  expect longer.click(july(5)) == :refused(:too_short(2))
}

test "a refused click leaves the selection as it was" {
  var picker = Picker(Rules { ..rental(), blocked: [july(10)], min_days: 2 })
  expect picker.click(july(9)) == :refused(:no_possible_end)
  expect picker.selection == :nothing

  _ = picker.click(july(5))
  expect picker.click(july(4)) == :refused(:before_start)
  expect picker.click(july(11)) == :refused(:crosses_blocked(july(10)))
  expect picker.selection == :started(july(5))

  _ = picker.click(july(9))
  expect picker.click(july(10)) == :refused(:blocked)
  expect picker.range() == july_range(5, 9)
}

test "clearing makes the earlier days available again" {
  var picker = Picker(rental())
  _ = picker.click(july(5))
  picker.clear()
  expect picker.selection == :nothing and picker.refusal(july(4)) is none
}

fn Picker.month_names(self) -> Text { @months().map(month => "{month}").join(" ") }

test "a picker opens on today, facing the way that its period goes" {
  ahead = Picker(rental(), months_shown: 2)
  expect ahead.focus() == july(1) and ahead.month_names() == "2027-07 2027-08"

  behind = Picker(Rules { today: july(1), period: :past }, months_shown: 2)
  expect behind.focus() == july(1) and behind.month_names() == "2027-06 2027-07"
}

test "a picker opens on the nearest limit if today is outside its limits" {
  expect Picker(Rules { ..rental(), earliest: date("2028-05-01") }).focus() == date("2028-05-01")
  expect Picker(Rules { today: july(1), period: :past, latest: date("2026-12-31") }).focus()
    == date("2026-12-31")
}

test "a click moves the focus, even to a day that's refused" {
  var picker = Picker(rental())
  expect picker.click(date("2027-06-30")) == :refused(:in_the_past)
  expect picker.focus() == date("2027-06-30") and picker.month_names() == "2027-06"
}

// Lists the day numbers of the shown cells that pass a test.
fn Picker.days_where(self, matches: fn(Cell) -> Bool) -> List<Int> {
  @grids()
    .flat_map(shown => shown.weeks.flat_map(week => week.filter_map(place => place)))
    .filter(matches)
    .map(cell => Int(cell.date.day))
}

test "the cells show which starts, and then which ends, can complete a range" {
  saturdays: List<Weekday> = [:saturday]
  var picker = Picker(Rules {
    ..rental(),
    blocked: [july(21)],
    min_days: 8,
    start_weekdays: saturdays,
    end_weekdays: saturdays,
  })

  expect picker.days_where(cell => cell.is_available()) == [3, 10, 24, 31]
  expect picker.cell(july(17)).reason == :no_possible_end

  _ = picker.click(july(3))
  expect picker.days_where(cell => cell.is_available()) == [10, 17]
  expect picker.cell(july(24)).reason == :crosses_blocked(july(21))
}

test "the cells mark today, the focus and the chosen days" {
  var picker = Picker(rental())
  expect picker.days_where(cell => cell.is_chosen) == []
  _ = picker.click(july(5))
  expect picker.days_where(cell => cell.is_chosen) == [5]
  _ = picker.click(july(8))
  expect picker.days_where(cell => cell.is_chosen) == [5, 6, 7, 8]
  expect picker.days_where(cell => cell.is_focused) == [8]
  expect picker.days_where(cell => cell.is_today) == [1]
}

test "a grid's weeks start on the weekday that was asked for" {
  shown = Picker(rental(), week_start: :sunday).grids()[0]
  expect shown.headings[4] == :thursday and shown.weeks[0][4]?.date == july(1)
}
