# rangepicker
A calendar for choosing a first and last day, which shows ahead of each click which dates can still complete an allowed range. You give it rules and events, and it gives you month grids to draw. It reads no clock and draws nothing itself.

Add it to your program with `stet add PATH/TO/THIS/FOLDER local/rangepicker`.

```stet
import time { Date }
import local/rangepicker { Picker, Rules }

fn july(day: Int) -> Date { Date.of(2027, 7, day) else panic("July has that day") }

fn main() {
  rules = Rules { today: july(1), period: :future, blocked: [july(10)], min_days: 3 }
  var picker = Picker(rules)
  Console.print("{picker.click(july(8))}")  // refused(no allowed range starts on this day)

  _ = picker.click(july(5))
  picker.hover(july(8))
  for week in picker.grids()[0].weeks {
    for place in week {
      if place is some(cell) and cell.is_previewed { Console.print("{cell.date}") }  // 5th to 8th
    }
  }

  _ = picker.press(:enter)
  if picker.range() is some(range) { Console.print("{range}") }  // 2027-07-05 to 2027-07-08
}
```

demo/main.stet is a small program that draws the grids as text, for a cottage that's let by the night. Its arguments are clicks, hovers and keys:

    stet build demo/main.stet -o tmp/demo
    tmp/demo 2027-07-09 hover:2027-07-16
    tmp/demo right enter down enter page_down

## Rules
| Field | Meaning | Default |
|-|-|-|
| `today` | Today's date, where your user is | |
| `period` | `:future` for a rental, `:past` for a report, or `:any_time`. Each includes today | |
| `earliest`, `latest` | The first and last days that a range may include | none |
| `blocked` | Days that no range may include, even as its last, in any order | none |
| `min_days`, `max_days` | Limits on the length. **Both ends count,** so three nights are four days | 1, none |
| `start_weekdays`, `end_weekdays` | The weekdays on which a range may start and end | all |
| `stay_terms` | Terms for letting by the night, as below | none |

`Picker(rules, months_shown: 1, week_start: :monday)` fails with `InvalidRules` if `min_days` is below 1, `max_days` is below `min_days`, or one of these two lists of weekdays is empty. The passing of time never makes rules invalid.

Valid rules may still allow no range, and then every day is unavailable. For example, Saturday to Saturday is eight days, so it can't be had with `max_days: 7`. Nor is there a range if `latest` is before `earliest`, as when a day's notice overtakes the end of a season.

## Letting by the night
With `stay_terms`, a range is a stay. Its first day is the arrival and its last the departure, and it takes the night of each of its days but the last. `range.nights()` counts them. All the rules above still apply, so limits in days count both ends, and a blocked day is closed even for a departure. List other guests' stays as bookings, and not as blocked days.

```stet
import time { Date }
import local/rangepicker { Booking, Picker, Rules, Season, StayTerms }

fn july(day: Int) -> Date { Date.of(2027, 7, day) else panic("July has that day") }

fn main() {
  terms = StayTerms {
    min_nights: 2,
    bookings: [Booking { arrival: july(3), departure: july(10) }],
    seasons: [Season { first: july(10), last: july(31), min_nights: 7 }],
  }

  var picker = Picker(Rules { today: july(1), period: :future, stay_terms: terms })
  Console.print("{picker.click(july(3))}")  // refused(the night of 2027-07-03 is booked)
  _ = picker.click(july(10))
  if picker.soonest_end() is some(day) { Console.print("{day}") }  // 2027-07-17
}
```

| Field | Meaning | Default |
|-|-|-|
| `min_nights`, `max_nights` | The year-round limits on a stay's nights | 1, none |
| `bookings` | Each has an `arrival` and a `departure`, and no stay may take one of its nights. So a stay may end as a booking begins, or begin as one ends. They may overlap and be in any order, and one with equal dates takes no night | none |
| `seasons` | Each runs from `first` through `last`, and may give `min_nights`, `start_weekdays` and `end_weekdays` | none |
| `fill_gaps` | Lets a gap between two bookings be taken whole, as below | false |

What a season gives replaces the year-round rule, whether it's stricter or looser. The arrival date decides the minimum and the start weekdays, and the departure date decides the end weekdays. Where seasons overlap, each of the three comes from the last-listed one that gives it. An empty list closes a season to arrivals or to departures, though a stay may run through it. If its minimum is above `max_nights`, nobody can arrive under it, except to fill a gap.

Terms fail with `InvalidRules` if a `min_nights` is below 1, `max_nights` is below the year-round minimum, or a booking or a season ends before it begins. A bad booking or season is named by its two dates, in `:booking_ends_before_it_begins(arrival, departure)`, `:season_min_nights_below_one(first, last)` or `:season_ends_before_it_begins(first, last)`. They're looked for in that order, and if several have the mistake, the first listed is named.

Terms add the reasons `:night_booked(date)`, `:too_few_nights(n)` and `:too_many_nights(n)`. Where the list of weekdays in force is empty, `:closed_to_arrivals` takes the place of `:not_a_start_weekday`, and `:closed_to_departures` that of `:not_an_end_weekday`. If a stay breaks both the minimum in days and the one in nights, or both maximums, the stricter is named. N nights are N + 1 days, and in a tie the days are named.

With 5,000 bookings and 500 seasons, taking the rules and drawing a year takes a millisecond or two. If you have tens of thousands of seasons, list them in date order where you can, since they're much slower to take in otherwise.

### Filling gaps
A gap is a run of free nights with a booked night straight before it and straight after it. It opens on the day that one party leaves, and closes on the day that the next one comes. With `fill_gaps: true`, a guest can take a gap whole, whatever its weekdays, and no minimum in days or nights applies. So if July 3 to 10 and July 13 to 20 are booked, July 10 to 13 can be had under a minimum of seven nights. Part of a gap is allowed only if it would be without the setting.

The maximums, the period, `earliest`, `latest` and blocked days still apply, so a blocked day rules a gap out, at either end or inside. So does a season's empty list of start weekdays on the opening day, or of end weekdays on the closing day. A gap that these rule out is judged as if the setting were off.

Where the whole gap is the only stay from its opening day, each earlier departure gives `:whole_gap_only(closing_day)` in place of any reason about length or weekday. It prints as "this gap has to be taken whole, until 2027-07-13".

### Closing for the winter, or for a week
Give your first and last open days as `earliest` and `latest`, and block each closed day between them. No stay can then include a closed day, even with no maximum, or to fill a gap. Nobody can leave on a blocked day, so the last departure is on the day before a closure.

```stet
import time { Date }
import local/rangepicker { Picker, Rules, StayTerms }

fn date(text: Str) -> Date { Date.parse(text) else panic("that's a date") }

fn main() {
  // It's open from June to August in 2027 and 2028, apart from one week.
  winter = date("2027-09-01").through(date("2028-05-31"))
  week_off = date("2027-07-12").through(date("2027-07-18"))
  var picker = Picker(Rules {
    today: date("2027-07-01"),
    period: :future,
    earliest: date("2027-06-01"),
    latest: date("2028-08-31"),
    blocked: winter + week_off,
    stay_terms: StayTerms { min_nights: 7 },
  })

  Console.print("{picker.click(date("2027-08-28"))}")  // refused(no allowed range starts on this day)
  Console.print("{picker.click(date("2027-07-03"))}")  // started(2027-07-03)
  Console.print("{picker.click(date("2027-07-20"))}")  // refused(the range would include 2027-07-12, which is blocked)
}
```

**Don't close by a season with empty lists of weekdays.** That's for days with no changeover, and a stay or a gap may run straight through it.

## Events
| Call | What it does |
|-|-|
| `click(day)` | Chooses the first day, and then the last. Another click starts a new range, and so does one before a first day that's waiting. It returns `:started(day)`, `:finished(range)` or `:refused(reason)` |
| `hover(day)` | Moves the focus. Once there's a first day, the range up to the focus is previewed if it's allowed |
| `press(key)` | `:left` and `:right` move a day, `:up` and `:down` a week, and `:home` and `:end` to the ends of the week. `:page_up` and `:page_down` turn a month, and `:shift_page_up` and `:shift_page_down` a year. `:enter` clicks the focused day, and `:escape` gives up a started range, and brings back any finished one that it replaced |
| `go_to(day)` | Focuses a day and shows its month |
| `clear()` | Forgets the selection, and any range that was set aside. Give it a button, since it's how someone without a keyboard takes back a first day to start on a later one |
| `choose(range)` | Sets a typed or saved range, or fails with a `Fault` if it isn't allowed |
| `set_rules(rules)` | Takes new rules, as after midnight or someone else's booking. If they rule out the selection, it clears all of it and returns a `Fault`. If they're invalid, it fails with `InvalidRules`, and **the old rules and selection stay,** so stop taking choices |

When a click or Enter starts a range, any finished one is set aside, and no longer counts as chosen. Escape brings it back, even if the waiting first day has since moved earlier, and leaves the focus where it is. It's silently forgotten when another range is finished or accepted by `choose`, when you call `clear()`, or when new rules rule out either it or the waiting first day.

**The picker can't tell a double click or a held key from a deliberate repeat,** so filter those out before you call `click` or press `:enter`. Otherwise a repeat on the last day can start a new range there, and if one day is long enough, a further repeat finishes it, and the old range is gone.

A `Fault` tells a form which field to mark. It has the `end` at fault (`:first` or `:last`), that end's `date` and the `reason`, and prints as "last day, 2027-07-10: this day is blocked". The first day is at fault if it wouldn't be offered as a start, even if that's only because it has no allowed end. So the last day is at fault only if another last day would do.

## What to draw
`grids()` returns a `MonthGrid` for each shown month, with its `month`, the weekday `headings` and four to six `weeks` of seven places. A place is none outside the month, and otherwise a `Cell` with `date`, `is_today`, `is_focused`, `is_previewed`, `is_chosen`, `is_available()` and, when it's unavailable, a `reason`. It also has `is_night_booked` and `is_night_before_booked`, so that you can draw a changeover half shaded. Without stay terms, both are false.

Available means that the next click on it would be accepted. While a first day waits, the days before it are judged as first days, and the rest as last days. So a chosen day can be unavailable, as the first day is when one day is too short. A `Reason` prints as English, or you can match its cases, which are in rules.stet, to word it yourself.

You can also read `selection`, `range()`, `preview()`, `focus()`, `months()`, `cell(day)` and `refusal(day)`. If the minimum is long, `soonest_end()` says where the available last days begin.

## What's proved
These hold for any rules that the picker accepts, and for every date in the years 0 to 9999. A range is *allowed* if it keeps to the rules above, including those for nights, bookings, seasons and gaps. `Rules.allows` in rules.stet is the exact definition.

They're about the last rules that the picker accepted. A new booking or blocked day counts only once `set_rules` has taken it, and if that call fails, none of the new rules count.
- While a first day is waiting, that day and each later one is judged as an end, and is available exactly when it finishes an allowed range. Otherwise a day is judged as a start, and is available exactly when some allowed end exists for it, even in another season.
- `choose` accepts exactly the allowed ranges, and `soonest_end()` gives the earliest allowed end.
- A finished range is always an allowed one, and never includes a blocked day. A waiting first day always has an allowed end. `set_rules` clears a selection exactly when the new rules don't allow it.
- A finished stay has at least one night and overlaps no booking.
- With `fill_gaps` on, a whole gap is allowed unless a maximum, the period, `earliest`, `latest` or a blocked day rules it out, or its opening day is closed to arrivals, or its closing day to departures. Turning the setting on takes no stay away, and adds only whole gaps. If you're told to take a gap whole, that stay is allowed, and is the only one from its opening day.
- A click is accepted exactly when its cell is available, and a refused one leaves the selection alone. An accepted one finishes the range if its day is judged as an end, and otherwise makes it the first day. Enter does just what a click on the focused day does.
- Escape brings back the range that was set aside, and moves neither the focus nor the months. That range is always one that the present rules allow, and it's forgotten in just the cases listed above.
- The reason from a cell, a click, `choose` or `set_rules` is true. If several apply to that day, it's the first in the order of `Reason.position` in rules.stet.
- The weekday is never blamed where the list of weekdays in force is empty, and only there is a day called closed to arrivals or to departures.
- If you're told a minimum or a maximum, no stricter one applies to your stay. In a tie, you're told the days.
- A `Fault` names the first day exactly when that has no allowed end, and gives the date of the end that it names. If it names the last day, some other last day would do.
- If `latest` is before `earliest`, no day is available and nothing stays chosen.
- A cell is marked as today, focused, previewed or chosen exactly when it is, in any month. A blocked day is never available, previewed or chosen. A cell says that its night, or the night before, is booked exactly when a booking takes it.
- Each month's grid holds every one of its dates exactly once, under the right weekday. Its headings run in order from `week_start`, and it has no blank week.
- The picker shows `months_shown` months in a row, and the focused day's month is always one of them. It opens where NOTES.md says, and each key, hover and click moves the focus and the months as this page and NOTES.md say.
- Rules are refused as invalid in just the cases listed above, and the mistake that's named is one that they have. Any dates in it are those of a listed booking or season with that mistake. Rules without stay terms are refused only if `min_days` is below 1 or they'd allow no range. Changing `today`, `earliest`, `latest` or `blocked` never makes valid rules invalid.
- No call panics, given arguments that fit their types.

The proofs take std's date arithmetic as given. They cover the values that the package returns. They don't cover how you draw those, how much memory or time a call takes, or that it ends. None of these rules is left to a check at run time.

Only tested:
- The English words of each `Reason` and `InvalidRules`, and how a range and a `Fault` print. The proofs stop at the case, such as `:in_the_past`.
- Which mistake is named when rules have several, and that it's the first listed booking or season to have it.
- The defaults, such as all weekdays, no maximum and `fill_gaps` being off. The proofs start from the values that the picker is given.
- That each `Weekday` has the right name. The proofs know a weekday by its number.
- That the proofs' definitions mean what SPEC.md does. A model that tries every range, with no date arithmetic, is compared with the cells and the ends at fault inside one month, and across a month's end, a year's end and a leap day. For stays, it's compared with the reasons and the soonest ends too.
- That rules without stay terms, or without `fill_gaps`, allow the ranges that they did before those were added.
- That the way to close shown above takes away each stay with a closed day in it, and no other. The proofs start from the list of blocked days.
- The largest input. A script checks all 120,000 months with 900,000 blocked days, with and without a first day waiting, and the end at fault in a range from each day. It takes about five seconds. Another times a year with 5,000 bookings and 500 seasons, checks all the months with 260,000 of each, and takes each of 900,000 gaps whole.
- The demo.
