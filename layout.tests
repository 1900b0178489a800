import ./test/helpers { date }

// Writes each week as a line of day numbers, with 0 for a blank.
fn day_numbers(month: Str, week_start: Weekday) -> List<Text> {
  weeks_of(date("{month}-01").year_month(), week_start)
    .map(week => week.map(place => "{place?.day else 0}").join(" "))
}

test "the headings begin with the first day of the week" {
  expect headings(:sunday)
    == [:sunday, :monday, :tuesday, :wednesday, :thursday, :friday, :saturday]
}

test "a month can fill exactly four weeks" {
  expect day_numbers("2027-02", :monday)
    == ["1 2 3 4 5 6 7", "8 9 10 11 12 13 14", "15 16 17 18 19 20 21", "22 23 24 25 26 27 28"]
}

test "a month that ends in the last column has no blank week after it" {
  expect day_numbers("2027-04", :saturday).last() == "24 25 26 27 28 29 30"
}

test "a month can touch six weeks" {
  expect day_numbers("2027-01", :sunday) == [
    "0 0 0 0 0 1 2",
    "3 4 5 6 7 8 9",
    "10 11 12 13 14 15 16",
    "17 18 19 20 21 22 23",
    "24 25 26 27 28 29 30",
    "31 0 0 0 0 0 0",
  ]
}

test "February has a 29th only in a leap year" {
  expect day_numbers("2028-02", :monday).last() == "28 29 0 0 0 0 0"
  expect day_numbers("2000-02", :monday).last() == "28 29 0 0 0 0 0"
  expect day_numbers("2100-02", :sunday).last() == "28 0 0 0 0 0 0"
}

test "the calendar's first and last months are whole" {
  expect day_numbers("0000-01", :monday).first() == "0 0 0 0 0 1 2"
  expect day_numbers("9999-12", :monday).last() == "27 28 29 30 31 0 0"
}
