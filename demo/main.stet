// Books a cottage. Each argument is an event: a date to click, hover:DATE, or a key such as
// page_down. The calendar is drawn after the last one.
import rangepicker { Cell, Key, MonthGrid, Outcome, Picker, Rules }
import time { Date }

fn july(day: Int) -> Date { Date.of(2027, 7, day) else panic("July has that day") }

// Stays are of 3 to 14 nights, and guests come and go on Mondays, Fridays and Saturdays. A real
// program would take today's date from its user's time zone.
fn cottage_rules() -> Rules {
  Rules {
    today: july(2),
    period: :future,
    blocked: july(20).through(july(22)),
    min_days: 4,
    max_days: 15,
    start_weekdays: [:monday, :friday, :saturday],
    end_weekdays: [:monday, :friday, :saturday],
  }
}

type UnknownEvent { event: Text }

UnknownEvent is Shown {
  fn text(self) -> Text { "{@event} isn't a date, hover:DATE or a key" }
}

fn send(edit picker: Picker, event: Str) -> Outcome? {
  if Date.parse(event) is some(day) { return picker.click(day) }
  if Key.from_name(event) is some(key) { return picker.press(key) }

  hovered = event.strip_prefix("hover:") else fail UnknownEvent { event }
  picker.hover(Date.parse(hovered) else fail UnknownEvent { event })
  none
}

fn describe(outcome: Outcome) -> Text {
  match outcome {
    :started(first) => "Arriving on {first}."
    :finished(range) => "Staying {range}, for {range.days() - 1} nights."
    :refused(reason) => "Refused: {reason}."
  }
}

fn draw_cell(cell: Cell) -> Text {
  focus = if cell.is_focused { ">" } else { " " }
  number = "{cell.date.day}".pad_start(2)
  if cell.is_chosen { return "{focus}[{number}]" }
  if cell.is_previewed { return "{focus}({number})" }
  if cell.is_available() { "{focus} {number}*" } else { "{focus} {number} " }
}

fn draw_month(grid: MonthGrid) {
  Console.print("{time.month_names[grid.month.month - 1]} {grid.month.year}")
  Console.print(grid.headings.map(day => "  {day.name.first_bytes(2)}").join(" "))
  for week in grid.weeks {
    Console.print(week.map(place => place.map(draw_cell) else "     ").join("").trim_end())
  }
}

fn main() {
  var picker = Picker(cottage_rules())
  for event in Env.args() {
    if send(edit picker, event.utf8_lossy()) is some(outcome) { Console.print(describe(outcome)) }
  }

  for grid in picker.grids() { draw_month(grid) }
  Console.print("* available  > focused  ( ) previewed  [ ] chosen")
  if picker.refusal(picker.focus()) is some(reason) { Console.print("{picker.focus()}: {reason}") }
}
