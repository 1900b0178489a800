# rangepicker
This package runs a calendar for choosing a first and a last day, such as a rental period or a reporting window. Ahead of each click, it shows which dates can still complete an allowed range, so nobody is led to a dead end.

You give it your rules and your user's clicks, hovers and keys, and it gives you month grids to draw. It reads no clock and draws nothing itself.

## Choosing a range
Add the package to your program with `stet add PATH/TO/THIS/FOLDER local/rangepicker`, which can take a minute or more. Then make a `Picker`, send it events, and draw its grids after each one.

```stet
import time { Date }
import local/rangepicker { Picker, Rules }

fn july(day: Int) -> Date { Date.of(2027, 7, day) else panic("July has that day") }

fn main() {
  rules = Rules { today: july(1), period: :future, blocked: [july(10)], min_days: 3 }
  var picker = Picker(rules)
  Console.print("{picker.click(july(8))}")  // refused(no allowed range starts on this day)

  _ = picker.click(july(5))
  picker.hover(july(8))
  for week in picker.grids()[0].weeks {
    for place in week {
      if place is some(cell) and cell.is_previewed { Console.print("{cell.date}") }  // 5th to 8th
    }
  }

  _ = picker.press(:enter)
  if picker.range() is some(range) { Console.print("{range}") }  // 2027-07-05 to 2027-07-08
}
```

A picker shows one month and starts its weeks on Monday, unless you pass `months_shown` or `week_start`. The demo draws one as text, and takes events as its arguments:

    stet build demo/main.stet -o tmp/demo
    tmp/demo 2027-07-09 hover:2027-07-16

## Events
| Call | What it does |
|-|-|
| `click(day)` | It chooses the first day, and then the last. Another click starts a new range, and so does one before a first day that's waiting. It returns `:started(day)`, `:finished(range)` or `:refused(reason)`. |
| `hover(day)` | It moves the focus. Once there's a first day, the range up to the focus is previewed if it's allowed. |
| `press(key)` | `:left` and `:right` move a day, `:up` and `:down` a week, and `:home` and `:end` to the ends of the week. `:page_up` and `:page_down` turn a month, and `:shift_page_up` and `:shift_page_down` a year. `:enter` clicks the focused day. `:escape` gives up a started range, and brings back any finished one that it replaced. |
| `go_to(day)` | It focuses a day and shows its month. |
| `clear()` | It forgets the selection. Give it a button, since someone without a keyboard needs it to take back a first day. |
| `choose(range)` | It sets a typed or saved range, or fails with a `Fault` if that isn't allowed. |
| `set_rules(rules)` | It takes new rules, as after midnight or a new booking. If they rule out the selection, it clears all of it and returns a `Fault`. |

A `Fault` tells a form which field to mark. It has the `end` at fault (`:first` or `:last`), that end's `date` and the `reason`. It prints as "last day, 2027-07-10: this day is blocked".

## What to draw
`grids()` returns a `MonthGrid` for each shown month, with its `month`, the weekday `headings` and four to six `weeks` of seven places. A place outside the month is none. Any other holds a `Cell`, which has `date`, `is_today`, `is_focused`, `is_previewed`, `is_chosen` and `is_available()`.

A day is available if the next click on it would be accepted, so even a chosen day can be unavailable. An unavailable cell has a `reason`. That prints as English, or you can word it yourself by matching the cases in rules/reasons.stet.

You can also read `selection`, `range()`, `preview()`, `focus()`, `months()`, `cell(day)` and `refusal(day)`. If the minimum is long, `soonest_end()` says where the available last days begin.

## Rules
| Field | Meaning | Default |
|-|-|-|
| `today` | This is today's date, where your user is. | |
| `period` | Use `:future` for a rental, `:past` for a report, or `:any_time`. Each includes today. | |
| `earliest`, `latest` | These are the first and last days that a range may include. | none |
| `blocked` | No range may include these days, even as its last. They may be in any order. | none |
| `min_days`, `max_days` | These limit the length. **Both ends count,** so three nights are four days. | 1, none |
| `start_weekdays`, `end_weekdays` | A range may start and end only on these weekdays. | all |
| `stay_terms` | These are the terms for letting by the night. | none |

`Picker` and `set_rules` fail with `InvalidRules` for a mistake such as a maximum below the minimum. NOTES.md lists those mistakes, and the picker's finer points.

## Letting by the night
With `stay_terms`, a range is a stay from an arrival to a departure. It takes the night of each of its days but the last, and `range.nights()` counts them. The rules above still apply, so list other guests' stays as bookings, and not as blocked days. A cell's `is_night_booked` and `is_night_before_booked` let you draw a changeover half shaded.

```stet
import time { Date }
import local/rangepicker { Booking, Picker, Rules, Season, StayTerms }

fn july(day: Int) -> Date { Date.of(2027, 7, day) else panic("July has that day") }

fn main() {
  terms = StayTerms {
    min_nights: 2,
    bookings: [Booking { arrival: july(3), departure: july(10) }],
    seasons: [Season { first: july(10), last: july(31), min_nights: 7 }],
  }

  var picker = Picker(Rules { today: july(1), period: :future, stay_terms: terms })
  Console.print("{picker.click(july(3))}")  // refused(the night of 2027-07-03 is booked)
  _ = picker.click(july(10))
  if picker.soonest_end() is some(day) { Console.print("{day}") }  // 2027-07-17
}
```

| Field | Meaning | Default |
|-|-|-|
| `min_nights`, `max_nights` | These are the year-round limits on a stay's nights. | 1, none |
| `bookings` | No stay may take a night of these, but one may end as a booking begins, or begin as one ends. | none |
| `seasons` | Each runs from `first` through `last`. It may replace the year-round `min_nights`, `start_weekdays` or `end_weekdays`, and an empty list closes it to arrivals or to departures. | none |
| `fill_gaps` | This lets a guest take a gap whole, whatever the minimums and its weekdays. | false |

A gap is a run of free nights with a booked night straight before it and straight after it. If July 3 to 10 and July 13 to 20 are booked, `fill_gaps` lets a guest have July 10 to 13 under a minimum of seven nights.

To close for a winter or a week, give your first and last open days as `earliest` and `latest`, and block each closed day between them, as in `blocked: first_closed.through(last_closed)`. Don't close by a season with empty lists of weekdays, since a stay may run straight through that.

## Cautions
- **Stop taking choices if `set_rules` fails.** The old rules and selection stay, so none of the new bookings count.
- **Filter out double clicks and a held Enter.** The picker can't tell them from deliberate repeats, which can replace a finished range with a new one.
- **Keep a finished booking in the list if it opens a gap.** Without it, the free nights after it are no longer a gap, and a short stay in them is dropped.
- **Leave out the guest's own booking.** Otherwise their stay is dropped, because its nights are booked.
- **A hover counts only in a shown month.** `grid(month)` draws any month, but doesn't make it a shown one, so use `months_shown` for a calendar of several.
- **Save a range as its two dates,** since a `DateRange` can't be written as JSON.
- **List seasons in date order if you have tens of thousands.** They're much slower to take in otherwise.

## What's proved
The three promises in SPEC.md are proved, for any rules that the picker accepts, and for every date in the years 0 to 9999:
1. **A day is offered as a start only if some allowed end exists for it.** Every day that has one is offered, unless it's being judged as the last day of a started range.
2. **A finished range never includes a blocked day.**
3. **Each month's grid holds every one of its dates exactly once, under the right weekday.**

A range is *allowed* if it keeps to the last rules that the picker accepted. `Rules.allows` in rules.stet is the exact definition. These are proved too:
- A waiting first day always has an allowed end. That day and each later one is available exactly when it would finish an allowed range, and `soonest_end()` gives the earliest.
- A finished range is always allowed, even one that Escape brings back. A finished stay has at least one night and overlaps no booking.
- A click is accepted exactly when its cell is available, and a refused one leaves the selection alone. `choose` accepts exactly the allowed ranges, and `set_rules` clears a selection exactly when the new rules don't allow it.
- Turning `fill_gaps` on takes no stay away, and adds only whole gaps. A whole gap is then never refused for being too short.
- Each reason is true, and is the first that applies in the order of `Reason.position` in rules/reasons.stet. A minimum or a maximum is named only if no stricter one applies, and the weekday is never blamed where the list of weekdays is empty.
- A `Fault` names the first day exactly when that has no allowed end. If it names the last day, some other last day would do.
- A cell is marked as today, focused, previewed, chosen or booked exactly when it is.
- The focused day's month is always shown. The picker opens where NOTES.md says, and each event changes the focus, the months and the selection as this page and NOTES.md say.
- Rules are refused in just the cases that NOTES.md lists, and the mistake that's named is one that they have. The passing of time never makes them invalid.
- No call panics, given arguments that fit their types.

The proofs take std's date arithmetic as given, and cover the values that the package returns. They don't cover how you draw those, how much memory or time a call takes, or that it ends.

## What's only tested
- Tests check the English words of each reason and mistake, how a range and a `Fault` print, the weekdays' names, the defaults and the demo.
- They check which mistake is named when rules have several.
- They check that closing as described above takes away each stay with a closed day in it, and no other.
- To check that the proofs' definitions mean what SPEC.md does, they compare the picker with a slow model that tries every range, across a month's end, a year's end and a leap day.
- Two scripts check all 120,000 months, with over 900,000 blocked days or bookings. One also times a year with 5,000 bookings and 500 seasons, which takes a millisecond or two to take in and draw.
