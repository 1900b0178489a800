// Opens a picker, and moves its focus and its months by keys, hovers and clicks.
import rangepicker { DateRange, Key, Picker, Rules, Weekday }
import ./helpers { august, date, july, rental, shown_months }

test "a picker opens on today, facing the way that its period goes" {
  ahead = Picker(rental(), months_shown: 2)
  expect ahead.focus() == july(1) and shown_months(ahead) == "2027-07 2027-08"

  behind = Picker(Rules { today: july(1), period: :past }, months_shown: 2)
  expect behind.focus() == july(1) and shown_months(behind) == "2027-06 2027-07"

  either = Picker(Rules { today: july(1), period: :any_time }, months_shown: 2)
  expect either.focus() == july(1) and shown_months(either) == "2027-07 2027-08"
}

test "a picker opens on the nearest limit if today is outside its limits" {
  expect Picker(Rules { ..rental(), earliest: date("2028-05-01") }).focus() == date("2028-05-01")
  expect Picker(Rules { today: july(1), period: :past, latest: date("2026-12-31") }).focus()
    == date("2026-12-31")
}

test "a picker opens on today if its limits have crossed" {
  today = july(each(1, 10, 15, 20, 31))
  expect Picker(Rules { ..rental(), today, earliest: july(20), latest: july(10) }).focus() == today
}

test "a click moves the focus, even to a day that's refused" {
  var picker = Picker(rental())
  expect picker.click(date("2027-06-30")) == :refused(:in_the_past)
  expect picker.focus() == date("2027-06-30") and shown_months(picker) == "2027-06"
}

fn focus_after(from: Str, key: Key, week_start: Weekday) -> Text {
  var picker = Picker(rental(), week_start: week_start)
  picker.go_to(date(from))
  _ = picker.press(key)
  "{picker.focus()}"
}

test focus_after {
  "2028-01-01", :left, :monday            => "2027-12-31"
  "2028-02-28", :right, :monday           => "2028-02-29"
  "2027-07-03", :up, :monday              => "2027-06-26"
  "2027-07-28", :down, :monday            => "2027-08-04"
  "2027-07-04", :home, :monday            => "2027-06-28"
  "2027-07-04", :home, :sunday            => "2027-07-04"
  "2027-07-04", :end, :monday             => "2027-07-04"
  "2027-07-04", :end, :sunday             => "2027-07-10"
  "2027-07-31", :page_up, :monday         => "2027-06-30"
  "2027-12-15", :page_down, :monday       => "2028-01-15"
  "2028-02-29", :shift_page_up, :monday   => "2027-02-28"
  "2027-07-15", :shift_page_down, :monday => "2028-07-15"
  "0000-01-01", :left, :monday            => "0000-01-01"
  "0000-01-31", :page_up, :monday         => "0000-01-31"
  "9999-12-28", :down, :monday            => "9999-12-28"
  "9999-01-01", :shift_page_down, :monday => "9999-01-01"
}

test "a page key turns all the shown months" {
  var picker = Picker(rental(), months_shown: 2)
  _ = picker.press(:page_down)
  expect shown_months(picker) == "2027-08 2027-09"

  picker.hover(date("2027-09-15"))
  _ = picker.press(:page_up)
  expect shown_months(picker) == "2027-07 2027-08" and picker.focus() == date("2027-08-15")

  picker.go_to(date("9999-12-01"))
  picker.go_to(date("9999-11-01"))
  _ = picker.press(:page_down)
  expect shown_months(picker) == "9999-11 9999-12" and picker.focus() == date("9999-12-01")
}

test "paging goes on from the last day of a shorter month" {
  var picker = Picker(rental())
  picker.go_to(date("2028-01-31"))
  for (key, focus) in [
    (Key.page_down, "2028-02-29"),
    (Key.page_down, "2028-03-29"),
    (Key.page_up, "2028-02-29"),
    (Key.page_up, "2028-01-29"),
  ] {
    _ = picker.press(key)
    expect picker.focus() == date(focus)
  }
}

test "a hover reaches every shown month, and no other" {
  var picker = Picker(rental(), months_shown: 3)
  picker.hover(date("2027-09-30"))
  picker.hover(date(each("2027-06-30", "2027-10-01", "2028-07-01")))
  expect picker.focus() == date("2027-09-30") and shown_months(picker) == "2027-07 2027-08 2027-09"
}

test "a late hover doesn't bring back a month that was paged away" {
  var picker = Picker(rental())
  _ = picker.press(:page_down)
  picker.hover(july(20))
  expect shown_months(picker) == "2027-08" and picker.focus() == date("2027-08-01")
}

test "a hover is ignored in a month that's only drawn by grid" {
  (months_shown, last) = each((1, july(28)), (2, august(4)))
  var picker = Picker(rental(), months_shown: months_shown)
  _ = picker.grid(august(1).year_month())
  _ = picker.click(july(28))
  picker.hover(august(4))
  _ = picker.press(:enter)
  expect picker.range() == DateRange { first: july(28), last }
}
