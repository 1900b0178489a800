# Notes

## Open questions
- **What does today rule out?** SPEC.md names rentals, which lie ahead, and reports, which lie behind. So the caller has to say which it wants, with `period`. Today itself is allowed either way.
- **Is a length counted in days or in nights?** It's in days, with both ends counted. So a range can't end on a blocked day, even as a morning of departure.
- **Should a click before the first day begin a new range?** It doesn't. That day can't complete the range, so it's shown as unavailable and the click is refused. Escape or `clear` begins again.

## What must always hold
1. I'm offered a first day only if there's a last day that goes with it.
2. My finished range never includes a blocked day, and keeps to the other rules too, even if they change while I'm choosing.
3. No allowed range is kept from me.
4. A click does what the cell said that it would, and the reason that I'm given for an unavailable day, or for a range that's refused or dropped, is true.
5. Each month shows every one of its dates exactly once, under the right weekday.
6. I can always see the day that has the focus.
7. The days that are marked as today, focused, previewed or chosen are just the ones that are, in every month.

## Other rules
- A picker opens on today, or on `earliest` or `latest` if today is outside them. When several months are shown, the others come before that month for a `:past` period, and after it otherwise.
- The focus can rest on an unavailable day, so that its reason can be read out. A refused click moves the focus too.
- An arrow key scrolls only when the focus leaves the shown months. A page key turns them all.
- Paging from the 31st to a shorter month lands on its last day, and the next page goes on from that day.
- A key that would take the focus outside the years 0 to 9999 leaves it where it is.
- The pointer and the keys share one focus, so a preview stays when the pointer leaves the calendar. Hovering never scrolls, and a hover on a day that isn't shown is ignored.
- Of several reasons for a day, I'm given the first by `Reason.position` in rules.stet, and of several blocked days in a range, the earliest. A whole range, from `choose` or `set_rules`, is refused for a fault of its first day before any of its last.
- New rules that rule out any part of the selection clear all of it, even if its first day could still start a range. They never move the focus.
