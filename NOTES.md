# Notes

## Open questions
- **Should real waiting also clear `kept_for_strays` when the strays alone already make the advice `keep`?** The ticket changes only what would be `reduce`, and leaves other advice unchanged. So such a `keep` still shows its `kept_for_strays`, though the waiting would have kept those bins too.

## Rules that must always hold
1. Every active card is in exactly one stage.
2. A repeated scan that isn't dated after its bin's delivery never orders a second refill, however late it arrives. A scan that's in a card's list never moves that card or orders a refill when it's sent again, whatever came in between.
3. A card is retired only when its bin is empty, and then it never moves again.
4. A reduction is never recommended if the replay shows it would have left the line waiting. Even without its spares, it keeps more bins than were away at any one time in the period, counting each stray until its recorded first overtaking.
5. Every active card whose bin is away from the line has one refill on order.
6. Nobody sees or changes another factory's data, and a supplier reaches only the loops that it supplies. Its replies don't depend on what's in the others.
7. If all of a loop's bins were at the line before its first trip, none is missing or retired, and all are back by now, replaying that many by its calendar waits exactly `real_waiting_seconds`.
8. A replay with more bins never waits longer.
9. No calendar, however wrong, leads to a reduction below what would be recommended without it.
10. Carrying out a reduction never takes a loop below the number asked for, even if it's sent twice, or by two engineers at once.
11. The cards in a reduction's `retired`, and their refills, are all that it changes.
12. No reduction is recommended from a period in which the line really waited, by its calendar.
13. No scan of a first fill counts against another card.
14. A reduction never retires a card while it leaves an empty bin in use that was overtaken more often.

## Other rules
- A time more than a minute ahead of the server's clock is refused, as is one before year 0 in UTC. A scanner whose clock is behind has its scans taken as stale, if that dates them before the card's last move.
- Scans with the same time count in the order of a trip, but a bin can't be emptied at the very time that it was delivered.
- A card's list of scans has the repeated and stale ones, but not those that were refused. A supplier's `emptied` scan is 403 even if it's in that list.
- The id of a card, a refill or a scan is unique in its factory, and grows with time. It has up to 16 digits, and says nothing of how many others there are.
- A card's code is 1 to 64 ASCII letters, digits, hyphens or underscores, and case matters. A factory never reuses one, and retired cards stay in its list.
- A new scan of a retired card is 409 `retired`. Retiring it again changes nothing. Its refill's `canceled_at` is never before its `emptied_at`, or the card's first overtaking.
- A factory has one loop for each part and station. Changing `parts_per_bin` also changes the stock in bins that are already full, and a new supplier takes over the loop's open refills and history.
- A missing card stays in its stage, but its parts aren't counted as stock, and its bin isn't one of those in use.
- Reports look back 1 to 366 days. Trip times cover the refills delivered in that time, by the wall clock, and a percentile is the nearest rank.
- A reduction needs 10 finished trips in the period, and at least one for each bin in use. An increase doesn't.
- A replay covers the refills that were open at any time in the period. One that began earlier is replayed from the period's start.
- A new card's first fill counts in trip times, but isn't replayed as consumption.
- An undelivered refill is replayed with the median trip time, or with none if no trip has finished. If it's open and its card isn't missing, it lasts at least until now, and past the loop's latest emptying, which a scanner may have dated ahead.
- A canceled refill lasts at least until it was canceled, unless its card's `overtaken` was above 0 then, as for a bin that was lost or set aside. Where that wasn't recorded, it counts as 0.
- A card is first overtaken at the `scanned_at` of the first scan to arrive that counts against it since it last moved or was found, even if one that arrives later is dated earlier. If old data lacks that time, later overtakings don't supply it, and the median stands.
- A shift's times are written as `HH:MM`, and its days as `mon` to `sun`. A time zone is an IANA name, and case matters. A calendar's lists are shown as they were sent, and a day or a date that's repeated counts once. Calendars may share a name.
- Every role that sees a loop sees its `calendar_id`.
- Trips that began before the period are all replayed from its start, so by a calendar the one that ends first goes first. None of them counts in `emptied_off_hours`.
- A scan that's dated ahead of the server's clock is replayed at its own time, but real waiting ends now.
- A card from before joinings were recorded still has the time of its own, if it joined as `delivered` and hadn't moved by then.
- A reduction that's retried under the same `Idempotency-Key` gets its first reply, and retires nothing more. Sending it again to take more cards needs a new key, or none.
