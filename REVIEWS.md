# Reviews

## 2027-01-06, at 1fb951b
**No bug found.**

### What was tried
- A caller in a new project, which took the package by `stet add`, was compared with a separate model in Python that tries every range and has its own calendar. They agreed on every cell, reason, fault, preview, soonest end, focus and grid, after each of 80,000 random events on 4,000 pickers.
- Those rules had overlapping, repeated, shuffled and empty bookings, overlapping and closed seasons, gaps, crossed limits, and lengths up to the largest Int. They changed in the middle of a choice. The dates included both ends of the calendar, the start of 1970, and February of 1900, 2000 and 2100.
- README.md's three examples, the demo with good and bad arguments, and both scripts in test/ did as they should.
- Taking 5,000 bookings and 500 seasons and drawing a year took under 1.4 ms, with the seasons sorted, reversed or shuffled. With 500,000 copies of one booking and of one blocked day, it took 48 ms.

### For the owner to decide
Each of these is what README.md, NOTES.md or the ticket calls for, but could hurt a user. The worst is first. Dates are in 2027 unless they say otherwise.

1. **One bad booking keeps out the good ones that come with it.** Choose July 10 to 17. Then give `set_rules` a booking for that same week, and an old one that runs backward, from 2026-03-09 to 2026-03-02. It fails with "a booking ends before it begins", and doesn't say which. July 10 to 17 stays chosen, and `choose` still accepts July 11 to 14. A caller that misses README.md's warning and carries on lets the week twice. Should the picker stop taking choices by itself, and should the failure name the booking?
2. **A closed season can be let.** Open June to August in 2027 and 2028, as README.md shows, with a minimum of 7 nights and no maximum. August 28 is offered as an arrival, and its soonest end is 2028-06-01. With `fill_gaps`, and bookings that end on August 28 and begin on 2028-06-01, August 31 says "this gap has to be taken whole, until 2028-06-01", and that stay is accepted. README.md's advice to set a maximum doesn't help with a short closure: with July 12 to 18 closed and a maximum of 28 nights, July 10 to 20 is accepted. Should a season be able to close its nights too?
3. **A blocked day rules out a whole gap,** which is the open question in NOTES.md. With `fill_gaps`, a minimum of 7 nights, July 3 to 10 and July 13 to 20 booked, and July 13 blocked, no allowed range starts on July 10. Three free nights stand empty.
4. **A gap is lost if the caller lists only the bookings that have nights to come.** On July 1, with `fill_gaps`, a minimum of 7 nights, and June 26 to July 1 and July 4 to 20 booked, choose July 1 to 4. New rules without the finished booking drop it, with "no allowed range starts on this day". README.md doesn't warn callers to keep that booking.
5. **Nothing leads a guest to the first available day, or says that there's none.** README.md's summer-only picker opens on January, where no day is available and the reason given is "a range can't start on this weekday", as if another weekday would do. Saturday to Saturday with `max_days: 7` is valid, and offers no day in any year. Should a closed season have its own reason, and should there be a call that finds the next available start?
6. **A reason can name the looser of two limits.** With 3 to 30 days and 7 to 14 nights, click July 10. July 11 says "a range has to be at least 3 days long", but July 12 is refused too, for the 7 nights. August 20 says "a range can be at most 30 days long", though the real limit is 14 nights.
7. **Very many seasons out of date order are slow,** as README.md warns. In reverse order, 5,000 took 0.1 s, 20,000 took 2 s and 50,000 took 18 s, against 0.06 s for 50,000 in order. A real cottage is unlikely to have that many.
