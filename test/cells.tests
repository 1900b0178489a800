// Reads what the cells and the grids give a caller to draw.
import rangepicker { Cell, Picker, Rules, Weekday }
import ./helpers { date, days_where, july, rental, shown_cells }

test "the cells show which starts, and then which ends, can complete a range" {
  saturdays: List<Weekday> = [:saturday]
  var picker = Picker(Rules {
    ..rental(),
    blocked: [july(21)],
    min_days: 8,
    start_weekdays: saturdays,
    end_weekdays: saturdays,
  })

  expect days_where(picker, cell => cell.is_available()) == [3, 10, 24, 31]
  expect picker.cell(july(17)).reason == :no_possible_end

  _ = picker.click(july(3))
  expect days_where(picker, cell => cell.is_available()) == [10, 17]
  expect picker.cell(july(24)).reason == :crosses_blocked(july(21))
}

test "the cells mark today, the focus and the chosen days" {
  var picker = Picker(rental())
  expect days_where(picker, cell => cell.is_chosen) == []
  _ = picker.click(july(5))
  expect days_where(picker, cell => cell.is_chosen) == [5]
  _ = picker.click(july(8))
  expect days_where(picker, cell => cell.is_chosen) == [5, 6, 7, 8]
  expect days_where(picker, cell => cell.is_focused) == [8]
  expect days_where(picker, cell => cell.is_today) == [1]
}

// Like `days_where`, but with whole dates, for when several months are shown.
fn dates_where(picker: Picker, matches: fn(Cell) -> Bool) -> Text {
  shown_cells(picker).filter(matches).map(cell => "{cell.date}").join(" ")
}

test "a range is marked across the end of a month or a year" {
  (first, last, days) = each(
    ("2027-07-30", "2027-08-03", "2027-07-30 2027-07-31 2027-08-01 2027-08-02 2027-08-03"),
    ("2027-12-30", "2028-01-03", "2027-12-30 2027-12-31 2028-01-01 2028-01-02 2028-01-03"),
    ("2028-02-27", "2028-03-02", "2028-02-27 2028-02-28 2028-02-29 2028-03-01 2028-03-02"),
  )

  var picker = Picker(rental(), months_shown: 14)
  _ = picker.click(date(first))
  picker.hover(date(last))
  expect dates_where(picker, cell => cell.is_previewed) == days

  _ = picker.click(date(last))
  expect dates_where(picker, cell => cell.is_chosen) == days
  expect picker.range()?.days() == 5
}

test "a day's mark isn't repeated in another month or year" {
  var picker = Picker(rental(), months_shown: 14)
  _ = picker.click(july(5))
  picker.hover(july(6))
  expect dates_where(picker, cell => cell.is_today) == "2027-07-01"
  expect dates_where(picker, cell => cell.is_chosen) == "2027-07-05"
  expect dates_where(picker, cell => cell.is_focused) == "2027-07-06"
  expect dates_where(picker, cell => cell.is_previewed) == "2027-07-05 2027-07-06"
}

test "a grid's weeks start on the weekday that was asked for" {
  shown = Picker(rental(), week_start: :sunday).grids()[0]
  expect shown.headings[4] == :thursday and shown.weeks[0][4]?.date == july(1)
}
