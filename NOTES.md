# Notes

## Open questions
- **Should `latest` before `earliest` be an error?** It is, since it's usually a mistake. But with a day's notice and a season that ends on September 30, it comes about by itself on the 30th. Then `Picker` fails, and `set_rules` fails and keeps yesterday's rules, so a caller that carries on still offers the 30th, even if the new rules blocked it. The alternative is to accept such rules and offer no day, as already happens when today is after `latest`.
- **Should a range's reason name its day?** It doesn't. If July 5 to 8 is chosen and someone books the 5th, `set_rules` says "this day is blocked", while the focus is on the 8th, which is free. `choose` says the same for either end. The alternative is a date in these cases, as in `:blocked(day)`, which changes what callers match on.
- **Should rules that allow no range at all be refused?** Only the plain mistakes are. Saturday to Saturday with `min_days` and `max_days` of 7, from counting nights, is accepted, and someone can page forever without finding a first day. The alternatives are to refuse lengths that fit no pair of weekdays, or to add a call that finds the nearest available start, if there is one.
- **What does today rule out?** SPEC.md names rentals, which lie ahead, and reports, which lie behind. So the caller has to say which it wants, with `period`. Today itself is allowed either way.
- **Is a length counted in days or in nights?** It's in days, with both ends counted. So a range can't end on a blocked day, even as a morning of departure.
- **Should a click before the first day begin a new range?** It doesn't. That day can't complete the range, so it's shown as unavailable and the click is refused. Escape or `clear` begins again.
- **Should a first day outlive the rest of its range?** It doesn't. If July 5 to 15 is chosen and someone books the 14th, `set_rules` clears all of it. The alternative is to keep the 5th as a started range.

## What must always hold
1. I'm offered a first day only if there's a last day that goes with it.
2. My finished range never includes a blocked day, and keeps to the other rules too, even if they change while I'm choosing.
3. No allowed range is kept from me.
4. A click does what the cell said that it would, and the reason that I'm given for an unavailable day, or for a range that's refused or dropped, is true.
5. Each month shows every one of its dates exactly once, under the right weekday.
6. I can always see the day that has the focus.
7. The days that are marked as today, focused, previewed or chosen are just the ones that are, in every month.

## Other rules
- A picker opens on today, or on `earliest` or `latest` if today is outside them. When several months are shown, the others come before that month for a `:past` period, and after it otherwise.
- The focus can rest on an unavailable day, so that its reason can be read out. A refused click moves the focus too.
- An arrow key scrolls only when the focus leaves the shown months. A page key turns them all.
- Paging from the 31st to a shorter month lands on its last day, and the next page goes on from that day.
- A key that would take the focus outside the years 0 to 9999 leaves it where it is.
- The pointer and the keys share one focus, so a preview stays when the pointer leaves the calendar. Hovering never scrolls, and a hover on a day that isn't shown is ignored.
- Of several reasons for a day, I'm given the first by `Reason.position` in rules.stet, and of several blocked days in a range, the earliest. A whole range, from `choose` or `set_rules`, is refused for a fault of its first day before any of its last.
- New rules never move the focus.
