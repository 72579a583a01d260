# Notes

## Rules that must always hold
1. Every active card is in exactly one stage, and has one refill on order if its bin is away from the line.
2. A repeated scan that isn't dated after its bin's delivery never orders a second refill, however late it arrives. A scan that's in a card's list never moves that card or orders a refill when it's sent again, whatever came in between.
3. No scan of a first fill counts against another card.
4. A card is retired only when its bin is empty, and then it never moves again.
5. Nobody sees or changes another factory's data, and a supplier reaches only the loops that it supplies. Its replies don't depend on what's in the others.
6. A reduction is never recommended if the replay shows it would have left the line waiting, or if the line really waited in the period, by its calendar. Even without its spares, it keeps more bins than were away at any one time in the period, counting each stray until its recorded first overtaking.
7. No calendar, however wrong, leads to a reduction below what would be recommended without it.
8. A replay with more bins never waits longer.
9. If all of a loop's bins were at the line before its first trip, none is missing or retired, and all are back by now, replaying that many by its calendar waits exactly `real_waiting_seconds`.
10. Carrying out a reduction never takes a loop below the number asked for, even if it's sent twice, or by two engineers at once. It never retires a card while it leaves an empty bin in use that was overtaken more often. The cards in its `retired`, and their refills, are all that it changes.

## Other rules
### Loops and cards
- A factory has one loop for each part and station.
- Changing `parts_per_bin` also changes the stock in bins that are already full, and a new supplier takes over the loop's open refills and history.
- A card's code is 1 to 64 ASCII letters, digits, hyphens or underscores, and case matters.
- A retired card stays in its factory's list. A new scan of it is 409 `retired`, and retiring it again changes nothing. Its refill's `canceled_at` is never before its `emptied_at`, or the card's first overtaking.
- The id of a card, a refill or a scan is unique in its factory, and grows with time. It has up to 16 digits, and says nothing of how many others there are.

### Scans
- A time more than a minute ahead of the server's clock is refused, as is one before year 0 in UTC.
- Scans with the same time count in the order of a trip, but a bin can't be emptied at the very time that it was delivered.
- A card's list of scans has the repeated and stale ones, but not those that were refused. A supplier's `emptied` scan is 403 even if it's in that list.
- A card is first overtaken at the `scanned_at` of the first scan to arrive that counts against it since it last moved or was found, even if one that arrives later is dated earlier.

### Calendars
- A shift's times are written as `HH:MM`, and its days as `mon` to `sun`. A time zone is an IANA name, and case matters.
- A calendar's lists are shown as they were sent, and a day or a date that's repeated counts once. Calendars may share a name.
- Every role that sees a loop sees its `calendar_id`.

### Reports
- Reports look back 1 to 366 days.
- Trip times cover the refills delivered in the period, including first fills. They go by the wall clock, and a percentile is the nearest rank.
- A replay covers the refills that were open at any time in the period. Those that began earlier are all replayed from its start, so by a calendar the one that ends first goes first. None of them counts in `emptied_off_hours`.
- If no trip has finished, the median time that an undelivered refill is given is 0.
- A scan that's dated ahead of the server's clock is replayed at its own time. An open refill whose card isn't missing lasts past the loop's latest emptying, even if that's dated ahead.

### Data from older versions
- If it wasn't recorded whether a card had been overtaken when it was retired, its bin isn't a stray.
- If it wasn't recorded when a stray was first overtaken, later overtakings don't supply that time, and the median stands.
- A card from before joinings were recorded still has the time of its own, if it joined as `delivered` and hadn't moved by then.
