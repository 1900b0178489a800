# Reviews

## 2027-01-06, at 1fb951b
**No bug found.**

### What was tried
- A caller in a new project, which took the package by `stet add`, was compared with a separate model in Python that tries every range and has its own calendar. They agreed on every cell, reason, fault, preview, soonest end, focus and grid, after each of 80,000 random events on 4,000 pickers.
- Those rules had overlapping, repeated, shuffled and empty bookings, overlapping and closed seasons, gaps, crossed limits, and lengths up to the largest Int. They changed in the middle of a choice. The dates included both ends of the calendar, the start of 1970, and February of 1900, 2000 and 2100.
- README.md's three examples, the demo with good and bad arguments, and both scripts in test/ did as they should.
- Taking 5,000 bookings and 500 seasons and drawing a year took under 1.4 ms, with the seasons sorted, reversed or shuffled. With 500,000 copies of one booking and of one blocked day, it took 48 ms.

### For the owner to decide
Each of these is what README.md, NOTES.md or the ticket calls for, but could hurt a user. The worst is first. Dates are in 2027 unless they say otherwise.

1. **One bad booking keeps out the good ones that come with it.** Choose July 10 to 17. Then give `set_rules` a booking for that same week, and an old one that runs backward, from 2026-03-09 to 2026-03-02. It fails with "a booking ends before it begins", and doesn't say which. July 10 to 17 stays chosen, and `choose` still accepts July 11 to 14. A caller that misses README.md's warning and carries on lets the week twice. Should the picker stop taking choices by itself, and should the failure name the booking?
2. **A closed season can be let.** Open June to August in 2027 and 2028, as README.md shows, with a minimum of 7 nights and no maximum. August 28 is offered as an arrival, and its soonest end is 2028-06-01. With `fill_gaps`, and bookings that end on August 28 and begin on 2028-06-01, August 31 says "this gap has to be taken whole, until 2028-06-01", and that stay is accepted. README.md's advice to set a maximum doesn't help with a short closure: with July 12 to 18 closed and a maximum of 28 nights, July 10 to 20 is accepted. Should a season be able to close its nights too?
3. **A blocked day rules out a whole gap,** which is the open question in NOTES.md. With `fill_gaps`, a minimum of 7 nights, July 3 to 10 and July 13 to 20 booked, and July 13 blocked, no allowed range starts on July 10. Three free nights stand empty.
4. **A gap is lost if the caller lists only the bookings that have nights to come.** On July 1, with `fill_gaps`, a minimum of 7 nights, and June 26 to July 1 and July 4 to 20 booked, choose July 1 to 4. New rules without the finished booking drop it, with "no allowed range starts on this day". README.md doesn't warn callers to keep that booking.
5. **Nothing leads a guest to the first available day, or says that there's none.** README.md's summer-only picker opens on January, where no day is available and the reason given is "a range can't start on this weekday", as if another weekday would do. Saturday to Saturday with `max_days: 7` is valid, and offers no day in any year. Should a closed season have its own reason, and should there be a call that finds the next available start?
6. **A reason can name the looser of two limits.** With 3 to 30 days and 7 to 14 nights, click July 10. July 11 says "a range has to be at least 3 days long", but July 12 is refused too, for the 7 nights. August 20 says "a range can be at most 30 days long", though the real limit is 14 nights.
7. **Very many seasons out of date order are slow,** as README.md warns. In reverse order, 5,000 took 0.1 s, 20,000 took 2 s and 50,000 took 18 s, against 0.06 s for 50,000 in order. A real cottage is unlikely to have that many.

## 2027-01-06, at d731a2b
**No bug found.** This review looked where the one above didn't.

### What was tried
- **Older versions.** One caller was built against today's package, the one before stay terms (a83ef0a) and the one before `fill_gaps` (2555183). On rules that an older version can take, it printed the same as today's after each of 40,000 random events.
- **The same rules, written another way.** On 2,000 pickers, no answer changed when bookings were cut into single nights, an empty booking was added on every day, seasons were cut into single days and terms, and their weekdays were repeated.
- **Rival guests.** In 300 cottages with `fill_gaps`, three guests at a time chose from the same rules, and then confirmed in turn by `set_rules`, until no arrival was offered. Of 6,471 stays, just the 1,673 that overlapped an earlier one were dropped, and every night was let exactly once.
- **Every grid** of the years 1 to 9999, under all seven week starts, matched Python's calendar.
- **Getting around the rules.** A caller can't write to `selection`, edit what `rules()` returns or call a private module. Changing its own copy of the rules doesn't change the picker, and a copied picker keeps its own rules and selection.
- **Shipping.** `stet release` passed for the package and for a program that adds it, and `stet prove deps` there proved all 171 claims without the saved proofs.
- **The ticket.** Its six cases gave the right answers. With 5,000 bookings and 500 seasons, a year redraws in about 0.1 ms, as it did before `fill_gaps`. The slowest was from the opening day of a year-long gap, at 0.34 ms against 0.14 ms.

It wasn't tried in a web page, or from another language.

### For the owner to decide
None of these breaks a written rule, but each could hurt a user. The worst is first. Dates are in 2027 unless they say otherwise, and the numbers go on from the list above.

8. **A double click replaces a finished range, with no way back.** With a minimum of 7 nights, click July 10, and then July 17 twice. The stay is gone, July 17 is a new arrival, and Escape then leaves nothing chosen. With the default lengths, a held Enter on the last day of July 5 to 12 can leave a finished range of July 12 alone, which a report would run on. Should a repeat on the last day do nothing, or Escape bring back the old range?
9. **A season's minimum is escaped by arriving a day early.** The minimum is 2 nights, and 7 from December 24 to 31. December 24 to 27 is refused, but December 23 to 26 is accepted, and breaks up the Christmas week. Should a season be able to set a minimum for any stay that takes one of its nights?
10. **`fill_gaps` still leaves some short runs of nights empty.** The minimum is 7 nights. With July 3 to 10 and July 16 to 23 booked, once `earliest` reaches July 11, none of the five remaining nights can be let, much as in the ticket's case 5. With July 3 to 10 booked, and July 14 to 20 blocked for the owner's own use, July 10 to 13 is refused, since only a booking closes a gap. Should the first open day, or a blocked one, bound a gap too?
11. **After a click on a gap's opening day, every later week looks booked.** In the ticket's case 1, July 24 is available. Click July 10, and July 24 and September 4 both say "the night of 2027-07-13 is booked". Unless the caller has followed README.md's advice to give `clear()` a button, a guest with no keyboard has to finish the unwanted stay first. Should a day beyond every allowed end begin a new range, as an earlier day does?
12. **A guest's own booking rules out their stay.** Choose July 10 to 17, and then give `set_rules` the bookings with that stay among them. It's dropped with "the night of 2027-07-10 is booked", and `choose` won't restore it, so a confirmed booking looks like a failed one. README.md says to list "other guests' stays", but doesn't warn of this.
13. **A hover is ignored in a month that's drawn only by `grid(month)`.** With July shown, draw August by `grid`, click July 28, hover on August 4 and press Enter. With the default lengths, that chooses July 28 to 28. `grid` is public and offers "any month, whether or not it's shown", so a scrolling calendar might well use it.
14. **A `DateRange` can't be saved as JSON,** though `Rules` can, and README.md speaks of a saved range. The compiler refuses it, even as a field of the caller's record. Saving its two dates works.
15. **`stet add` is slow.** It passed, but took 49 s on four cores, and nearly four minutes on one. README.md doesn't say to expect that.
