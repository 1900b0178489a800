// Brings back a finished range by Escape, after another has been started.
import rangepicker { Booking, Fault, Picker, Rules, Selection, StayTerms }
import ./helpers { booking, changing_rules, cottage, date, july, july_range, rental, shown_months }

fn a_week_or_more() -> Rules { cottage(StayTerms { min_nights: 7 }) }

// July 10 to 17 was chosen, until a second click on its last day began another range.
fn double_clicked() -> Picker {
  var picker = Picker(a_week_or_more())
  for day in [10, 17, 17] { _ = picker.click(july(day)) }
  picker
}

fn escape(edit picker: Picker) -> Selection {
  expect picker.press(:escape) is none
  picker.selection
}

test "Escape gives up a started range, and keeps a finished one" {
  var picker = Picker(rental())
  _ = picker.click(july(5))
  _ = picker.press(:escape)
  expect picker.selection == :nothing

  for day in [5, 8] { _ = picker.click(july(day)) }
  _ = picker.press(:escape)
  expect picker.range() == july_range(5, 8)
}

test "Escape brings back the range that a double click set aside" {
  var picker = double_clicked()
  expect picker.selection == :started(july(17)) and picker.range() is none
  expect july(1).through(july(31)).filter(day => picker.cell(day).is_chosen) == [july(17)]

  // The second Escape changes nothing.
  for _ in 0..2 {
    expect escape(edit picker) == :finished(july_range(10, 17))
    expect picker.focus() == july(17)
  }
}

test "Escape brings back a typed range that Enter set aside, even without stay terms" {
  var picker = Picker(rental())
  picker.choose(july_range(10, 17))
  expect picker.press(:enter) == :started(july(10))
  expect escape(edit picker) == :finished(july_range(10, 17))
}

test "a range stays aside when the first day moves earlier, and the focus doesn't go back to it" {
  var picker = double_clicked()
  expect picker.click(july(5)) == :started(july(5))
  expect escape(edit picker) == :finished(july_range(10, 17))
  expect picker.focus() == july(5)
}

test "a range stays aside when a click, a typed range or new rules are refused" {
  var picker = double_clicked()
  expect picker.click(july(18)) == :refused(:too_few_nights(7))
  expect picker.choose(july_range(18, 19)) fails Fault { .. }
  expect picker.set_rules(Rules {
    ..a_week_or_more(),
    blocked: [july(12)],
    min_days: 0,
  }) fails :min_days_below_one

  expect escape(edit picker) == :finished(july_range(10, 17))
}

test "only the latest finished range comes back, whether it was clicked or typed" {
  var picker = double_clicked()
  if each(true, false) { _ = picker.click(july(24)) } else { picker.choose(july_range(17, 24)) }
  _ = picker.click(date("2027-08-02"))
  expect escape(edit picker) == :finished(july_range(17, 24))
}

test "clearing forgets the range that was set aside" {
  var picker = double_clicked()
  picker.clear()
  _ = picker.click(july(20))
  expect escape(edit picker) == :nothing
}

test "a range stays aside under new rules that allow it" {
  var picker = double_clicked()
  august = Booking { arrival: date("2027-08-07"), departure: date("2027-08-14") }
  expect picker.set_rules(cottage(StayTerms { min_nights: 7, bookings: [august] })) is none
  expect escape(edit picker) == :finished(july_range(10, 17))
}

test "a range that new rules rule out is forgotten silently, and for good" {
  var picker = double_clicked()
  expect picker.set_rules(Rules { ..a_week_or_more(), blocked: [july(12)] }) is none
  if each(true, false) { expect picker.set_rules(a_week_or_more()) is none }
  expect picker.selection == :started(july(17))
  expect escape(edit picker) == :nothing
}

test "a range is forgotten when new rules drop the waiting first day" {
  var picker = double_clicked()
  booked = cottage(StayTerms { min_nights: 7, bookings: [booking(17, 24)] })
  expect changing_rules(edit picker, booked)
    == "first day, 2027-07-17: the night of 2027-07-17 is booked"
  expect picker.selection == :nothing
  if each(true, false) { expect picker.click(july(24)) == :started(july(24)) }
  expect escape(edit picker) == :nothing
}

test "neither Escape nor new rules move the focus or the month" {
  var picker = Picker(rental())
  picker.choose(july_range(10, 17))
  _ = picker.click(date("2027-10-02"))
  expect escape(edit picker) == :finished(july_range(10, 17))
  expect shown_months(picker) == "2027-10" and picker.focus() == date("2027-10-02")

  expect changing_rules(edit picker, Rules { ..rental(), earliest: date("2027-12-01") })
    == "first day, 2027-07-10: this day is too early"
  expect shown_months(picker) == "2027-10" and picker.focus() == date("2027-10-02")
}

test "a range that was set aside is forgotten silently once its first day is past" {
  var picker = Picker(rental())
  picker.choose(july_range(1, 8))
  _ = picker.click(july(20))
  expect picker.set_rules(Rules { ..rental(), today: july(2) }) is none
  expect picker.selection == :started(july(20))
  expect escape(edit picker) == :nothing
}
