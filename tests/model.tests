// Compares the picker with a slow model that tries every range. The model knows a day only as its
// number in July 2027, and does no date arithmetic of the package's or of std's.
import rangepicker { DateRange, Period, Picker, Rules, Selection, Weekday }
import ../helpers { july }

type Day = Int where 1 <= it <= 31
type Length = Int where 1 <= it <= 12
type BlockedDays = List<Day> where it.size <= 5
type ClosedWeekdays = List<Weekday> where it.size <= 6

data Terms {
  today: Day,
  period: Period,
  blocked: BlockedDays,
  min_days: Length,
  lengths: Length?,  // How many different lengths are allowed.
  no_start_on: ClosedWeekdays,
  no_end_on: ClosedWeekdays,
}

fn Terms.rules(self) -> Rules {
  Rules {
    today: july(@today),
    period: @period,
    earliest: july(1),
    latest: july(31),
    blocked: @blocked.map(day => july(day)),
    min_days: @min_days,
    max_days: @lengths.map(lengths => @min_days + lengths - 1),
    start_weekdays: Weekday.all.filter(weekday => not @no_start_on.has(weekday)),
    end_weekdays: Weekday.all.filter(weekday => not @no_end_on.has(weekday)),
  }
}

const first_week: [Weekday; 7] = [
  :thursday,
  :friday,
  :saturday,
  :sunday,
  :monday,
  :tuesday,
  :wednesday,
]

fn Terms.allows(self, first: Day, last: Day) -> Bool {
  var length = 0
  for day in first..=last {
    if @blocked.has(day) { return false }
    if @period is :future and day < @today or @period is :past and day > @today { return false }
    length += 1
  }

  length >= @min_days
    and (if @lengths is some(lengths) { length < @min_days + lengths } else { true })
    and not @no_start_on.has(first_week[(first - 1) % 7])
    and not @no_end_on.has(first_week[(last - 1) % 7])
}

fn Terms.can_start(self, first: Day) -> Bool {
  for last in 1..=31 {
    if @allows(first, last) { return true }
  }

  false
}

data Model { terms: Terms, focus: Day, first: Day? = none, last: Day? = none }

fn Model.waiting_first(self) -> Day? {
  if @last is none { @first } else { none }
}

fn Model.is_available(self, day: Day) -> Bool {
  if @waiting_first() is some(first) { @terms.allows(first, day) } else { @terms.can_start(day) }
}

fn Model.click(edit self, day: Day) {
  @focus = day
  if not @is_available(day) { return }
  if @waiting_first() is none {
    @first = day
    @last = none
  } else {
    @last = day
  }
}

fn Model.clear(edit self) {
  @first = none
  @last = none
}

fn Model.change_terms(edit self, terms: Terms) {
  @terms = terms
  first = @first else return
  holds = if @last is some(last) { terms.allows(first, last) } else { terms.can_start(first) }
  if not holds { @clear() }
}

fn expect_same_cells(picker: Picker, model: Model) {
  cells = picker.grids()[0].weeks.flat_map(week => week.filter_map(place => place))
  expect cells.size == 31
  for day in 1..=31 {
    cell = cells[day - 1]
    expect cell.date == july(day)
    expect cell.is_today == (day == model.terms.today)
    expect cell.is_focused == (day == model.focus)
    expect cell.is_available() == model.is_available(day)
    expect cell.is_chosen
      == (model.first is some(first) and first <= day <= (model.last else first))
    expect cell.is_previewed
      == (model.waiting_first() is some(first)
        and model.is_available(model.focus)
        and first <= day <= model.focus)
  }
}

// Most days are unavailable under most terms, so `click_available` picks among those that aren't.
type Step = click(Day) | click_available(u8) | hover(Day) | enter | escape | change_terms(Terms)

test "every cell agrees with the model after every step" (terms: Terms, steps: List<Step>) {
  var picker = Picker(terms.rules()), model = Model { terms, focus: terms.today }
  expect_same_cells(picker, model)
  for step in steps {
    match step {
      :click(day) => {
        _ = picker.click(july(day))
        model.click(day)
      }
      :click_available(pick) => {
        days = List.filled_by(31, at => Day(at + 1)).filter(day => model.is_available(day))
        if days.is_empty() { continue }
        day = days[Int(pick) % days.size]
        expect picker.click(july(day)) is not :refused(_)
        model.click(day)
      }
      :hover(day) => {
        picker.hover(july(day))
        model.focus = day
      }
      :enter => {
        _ = picker.press(:enter)
        model.click(model.focus)
      }
      :escape => {
        _ = picker.press(:escape)
        if model.last is none { model.clear() }
      }
      :change_terms(changed) => {
        _ = picker.set_rules(changed.rules())
        model.change_terms(changed)
      }
    }

    expect_same_cells(picker, model)
  }
}
