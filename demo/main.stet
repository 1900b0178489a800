// Books a cottage. Each argument is an event: a date to click, hover:DATE, or a key such as
// page_down. The calendar is drawn after the last one.
import rangepicker { Booking, Cell, Key, MonthGrid, Outcome, Picker, Rules, Season, StayTerms }
import time { Date }

fn july(day: Int) -> Date { Date.of(2027, 7, day) else panic("July has that day") }

// Stays are of 3 to 14 nights, and guests come and go on Mondays, Fridays and Saturdays. High
// summer is let by the week. A real program would take today's date from its user's time zone.
fn cottage_rules() -> Rules {
  high_summer = Season {
    first: july(24),
    last: Date.of(2027, 8, 28) else panic("August has that day"),
    min_nights: 7,
    start_weekdays: [:saturday],
    end_weekdays: [:saturday],
  }

  Rules {
    today: july(2),
    period: :future,
    start_weekdays: [:monday, :friday, :saturday],
    end_weekdays: [:monday, :friday, :saturday],
    stay_terms: StayTerms {
      min_nights: 3,
      max_nights: 14,
      bookings: [Booking { arrival: july(19), departure: july(24) }],
      seasons: [high_summer],
    },
  }
}

type UnknownEvent { event: Text }

UnknownEvent is Shown {
  fn text(self) -> Text { "{@event} isn't a date, hover:DATE or a key" }
}

fn send(edit picker: Picker, event: Str) -> Outcome? {
  if Date.parse(event) is some(day) { return picker.click(day) }
  if Key.from_name(event) is some(key) { return picker.press(key) }

  hovered = event.strip_prefix("hover:") else fail UnknownEvent { event }
  picker.hover(Date.parse(hovered) else fail UnknownEvent { event })
  none
}

fn describe(outcome: Outcome) -> Text {
  match outcome {
    :started(first) => "Arriving on {first}."
    :finished(range) => "Staying {range}, for {range.nights()} nights."
    :refused(reason) => "Refused: {reason}."
  }
}

fn draw_cell(cell: Cell) -> Text {
  focus = if cell.is_focused { ">" } else { " " }
  number = "{cell.date.day}".pad_start(2)
  if cell.is_chosen { return "{focus}[{number}]" }
  if cell.is_previewed { return "{focus}({number})" }

  before = if cell.is_night_before_booked { "=" } else { " " }
  after = if cell.is_available() { "*" } else if cell.is_night_booked { "=" } else { " " }
  "{focus}{before}{number}{after}"
}

fn draw_month(grid: MonthGrid) {
  Console.print("{time.month_names[grid.month.month - 1]} {grid.month.year}")
  Console.print(grid.headings.map(day => "  {day.name.first_bytes(2)}").join(" "))
  for week in grid.weeks {
    Console.print(week.map(place => place.map(draw_cell) else "     ").join("").trim_end())
  }
}

fn main() {
  var picker = Picker(cottage_rules())
  for event in Env.args() {
    if send(edit picker, event.utf8_lossy()) is some(outcome) { Console.print(describe(outcome)) }
  }

  for grid in picker.grids() { draw_month(grid) }
  Console.print("* available  > focused  ( ) previewed  [ ] chosen  = booked night")
  if picker.refusal(picker.focus()) is some(reason) { Console.print("{picker.focus()}: {reason}") }
}
