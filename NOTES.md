# Notes

## What must always hold
1. I'm offered a first day exactly when there's a last day that goes with it, even one in another season, and I never hold a first day that has no allowed end.
2. My finished range keeps to the present rules, even if they change while I'm choosing, or Escape brings it back. So it never includes a blocked day, and my stay never takes a booked night.
3. No allowed range is kept from me. With `fill_gaps` on, a whole gap is never kept from me for being too short.
4. A click does what the cell said that it would.
5. The reason that I'm given for an unavailable day, or for a range that's refused or dropped, is true, and doesn't mislead me:
   - I'm told to change my last day only if some other last day would do.
   - I'm never told that the weekday is wrong on a day that an empty list of weekdays closes.
   - When I'm told a minimum or a maximum, no stricter one applies to my stay.
6. Each month shows every one of its dates exactly once, under the right weekday.
7. I can always see the day that has the focus.
8. The days that are marked as today, focused, previewed or chosen are just the ones that are, in every month.
9. The passing of time never makes my rules invalid.

## Other rules
### The focus and the months
- A picker opens on today, or on `earliest` or `latest` if today is outside them. If `latest` is before `earliest`, it opens on today. When several months are shown, the others come before that month for a `:past` period, and after it otherwise.
- The focus can rest on an unavailable day, so that its reason can be read out. A refused click moves the focus too, and an accepted `choose` moves it to the first day. Escape and new rules move neither the focus nor the months.
- An arrow key scrolls only when the focus leaves the shown months. A page key turns them all.
- Paging from the 31st to a shorter month lands on its last day, and the next page goes on from that day.
- A key that would take the focus outside the years 0 to 9999 leaves it where it is.
- The pointer and the keys share one focus, so a preview stays when the pointer leaves the calendar. Hovering never scrolls.

### The selection
- While a first day waits, it and each later day is judged as a last day. Each earlier day is judged as a first day, and previews nothing.
- When a click or Enter starts a range, any finished one is set aside, and no longer counts as chosen. Escape brings it back, even if the waiting first day has since moved earlier. It's silently forgotten when another range is finished or accepted by `choose`, on `clear()`, or when new rules rule out either it or the waiting first day.
- A cell says whether its night and the night before are booked even if its day is past, blocked or outside the limits. Without stay terms, neither is.

### Reasons
- Of several blocked days or booked nights in a range, I'm told the earliest. A booked night is named ahead of a blocked day that the range would cross, even an earlier one.
- When a `Fault` names the first day, its reason is the one that the day's cell would give if nothing were chosen.
- When a limit in days and one in nights are equally strict, I'm told the days. N nights are N + 1 days.
- I'm told that a day is closed to arrivals, or to departures, only where the list of weekdays in force is empty. A minimum above the maximum doesn't close it in that sense.
- Where a whole gap is the only stay from its opening day, each earlier departure tells me to take it whole, in place of any reason about length or weekday. That's so even if it would be the only stay with `fill_gaps` off, as a free week is under a minimum of seven nights. A typed range that runs backward from an opening day is still refused for that.

### Stays and gaps
- Bookings may overlap and be in any order, and one with equal dates takes no night.
- The limits in days apply beside the limits in nights, and no season loosens them.
- A stay's minimum of nights and its start weekdays go by its arrival date, and its end weekdays by its departure date. Each comes from the last-listed season that covers the date and gives it, whether that's stricter or looser, or else from the year-round rules.
- A gap opens on the day that one party leaves, and closes on the day that the next one comes. `fill_gaps` waives nothing for a part of it.
- The maximums, the period, `earliest`, `latest` and blocked days apply to a whole gap, at either end or inside. An empty list of weekdays rules it out only if it's the list in force for arrivals on its opening day, or for departures on its closing day. A gap that's ruled out is judged as if `fill_gaps` were off.

### Invalid rules
- Rules are invalid in just these cases, and I'm told the first that applies. A bad booking or season is named by its two dates, and of several with that mistake, the first listed is named.
  1. `min_days` is below 1.
  2. `max_days` is below `min_days`.
  3. The year-round `start_weekdays` is empty.
  4. The year-round `end_weekdays` is empty.
  5. The year-round `min_nights` is below 1.
  6. `max_nights` is below the year-round `min_nights`.
  7. A booking ends before it begins.
  8. A season's `min_nights` is below 1.
  9. A season ends before it begins.
- Valid rules may allow no range, as when `latest` is before `earliest`, or Saturday to Saturday has `max_days: 7`. Every day is then unavailable. As new rules, they replace the old ones and drop any selection.
- Limits in days and nights that contradict each other are valid, and allow no stay. A season's minimum above the maximum is valid too, and nobody can arrive under it, though a stay may run through the season. In both cases, `fill_gaps` still lets a whole gap be taken if it's within the maximums.
