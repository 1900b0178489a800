import ./test/helpers { date, july }

fn View.names(self) -> Text { @months().map(month => "{month}").join(" ") }

test "a view opens on the focused month and those after or before it" {
  expect View(date("2027-12-31"), 2, looks_back: false).names() == "2027-12 2028-01"
  expect View(date("2027-01-01"), 2, looks_back: true).names() == "2026-12 2027-01"
}

test "a view stays inside the calendar" {
  expect View(date("9999-12-31"), 2, looks_back: false).names() == "9999-11 9999-12"
  expect View(date("0000-01-01"), 2, looks_back: true).names() == "0000-01 0000-02"
}

test "a view scrolls only when the focus leaves it" {
  var view = View(july(1), 2, looks_back: false)
  view.move_to(date("2027-08-31"))
  expect view.names() == "2027-07 2027-08"
  view.move_to(date("2027-09-01"))
  expect view.names() == "2027-08 2027-09"
  view.move_to(date("2027-02-14"))
  expect view.names() == "2027-02 2027-03"
}
