# Notes

## What must always hold
1. I'm offered a first day exactly when there's a last day that goes with it, even one in another season, and I never hold a first day that has no allowed end.
2. My finished range keeps to the present rules, even if they change while I'm choosing, or Escape brings it back. So it never includes a blocked day, and my stay never takes a booked night.
3. No allowed range is kept from me. With `fill_gaps` on, a whole gap is never kept from me for being too short.
4. A click does what the cell said that it would.
5. The reason that I'm given for an unavailable day, or for a range that's refused or dropped, is true, and doesn't mislead me:
   - I'm told to change my last day only if some other last day would do.
   - I'm never told that the weekday is wrong on a day that an empty list of weekdays closes.
   - When I'm told a minimum or a maximum, no stricter one applies to my stay.
6. Each month shows every one of its dates exactly once, under the right weekday.
7. I can always see the day that has the focus.
8. The days that are marked as today, focused, previewed or chosen are just the ones that are, in every month.
9. The passing of time never makes my rules invalid.

## Other rules
- A picker opens on today, or on `earliest` or `latest` if today is outside them. If `latest` is before `earliest`, it opens on today. When several months are shown, the others come before that month for a `:past` period, and after it otherwise.
- The focus can rest on an unavailable day, so that its reason can be read out. A refused click moves the focus too.
- An arrow key scrolls only when the focus leaves the shown months. A page key turns them all.
- Paging from the 31st to a shorter month lands on its last day, and the next page goes on from that day.
- A key that would take the focus outside the years 0 to 9999 leaves it where it is.
- The pointer and the keys share one focus, so a preview stays when the pointer leaves the calendar. Hovering never scrolls, and a hover on a day that isn't shown is ignored.
- Of several reasons for a day, I'm given the first by `Reason.position` in rules.stet, and of several blocked days or booked nights in a range, the earliest. A booked night is named ahead of a blocked day that the range would cross, even an earlier one.
- Rules with `latest` before `earliest` are valid, and allow no range. As new rules, they replace the old ones and drop any selection.
- When `choose` refuses a range or `set_rules` drops a selection, I'm told the end at fault, its date and the reason. The first day is at fault exactly when it wouldn't be offered as a start, with the reason that its cell would give if nothing were chosen. Otherwise the last day is.
- While a first day waits for its last, each day before it is judged as a first day, and previews nothing. If it's available, a click or Enter makes it the new first day.
- When new rules rule out a finished range, all of it is dropped, even if only its last day is at fault.
- New rules never move the focus.
- With stay terms, a range is a stay, which takes the night of each of its days but the last. So it may end on the day that a booking begins, or begin on the day that one ends. A blocked day is closed even for a departure.
- The limits in days apply beside the limits in nights, and no season loosens them. Limits in days and nights that contradict each other are valid, and allow no stay, except a whole gap under `fill_gaps`.
- A stay's minimum of nights and its start weekdays go by its arrival date, and its end weekdays by its departure date. Each comes from the last-listed season that covers the date and gives it, or else from the year-round rules.
- A season with an empty list of weekdays, or a minimum above the maximum, is valid. A stay may still run through it.
- A cell says whether its night and the night before are booked even if its day is past, blocked or outside the limits.
- An empty list of weekdays rules a gap out only if it's the list in force for arrivals on its opening day, or for departures on its closing day. One that a later season replaces doesn't, and nor does one in the middle of the gap.
- I'm told that a gap has to be taken whole even if it would be the only stay from its opening day with `fill_gaps` off, as a free week is under a minimum of seven nights. A typed range that runs backward from an opening day is still refused for that.
