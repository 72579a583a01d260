# Notes

## Open questions
- **How long is a bin away if it never comes back?** If it's missing, or was overtaken and then retired, it takes the median trip time, so that a loss isn't taken for slow supply. That can hide a stoppage: if all 6 bins are away for days, and 3 then overtake the others, which are replaced, the advice is to reduce to 5. Counting them as away until they were overtaken would prevent that, but would ask for more bins after most losses. A bin that's retired with nothing having passed it is away until then, so holding back many empties and retiring them together can ask for more bins for the rest of the period.
- **How is a full bin that's lost for good written off?** SPEC.md retires only empty bins, and no exception is made. Its card stays active, and is reported as missing. To be rid of it, an engineer scans it on to `emptied` and retires it, which the replay counts as one bin consumed. If it was lost as `filled`, that also records a delivery, and so one very long trip, which can ask for a bin more.
- **When is the line waiting?** Scans don't say when a bin is opened, or when a shift ends. So the line is taken to wait whenever it has no full bin, even at night. That errs toward more bins.
- **Do scanners work offline for long?** Scans are judged as they arrive, and never again. If a bin's `filled` and `delivered` scans both arrive after its next `emptied` one, that was taken for a repeat, and has to be sent again. Until then nothing is ordered, and the bin's collection is refused. A true repeat that arrives after the delivery looks just the same, if a slow clock has dated the delivery before it. It then does order a refill, against rule 2. Ignoring a scan that's already in the card's list would stop some of those, but the offline case would then take a new scan, with a later time.
- **May a `collected` card be retired?** Its bin is empty by its last scan, so it may. But the supplier may have filled it without a scan, or offline. Its refill is then canceled, and its delivery is refused. Allowing only `emptied` would prevent most of that, but a bin lost at the supplier would be harder to retire.
- **Does the line use its oldest bin first?** That's assumed. If it takes the newest, the full bins behind are soon reported as missing, and drop out of the stock and the bins in use.
- **May a supplier know how many loops, accounts and factories there are?** Those are numbered in turn, since people type their ids. So a supplier's own ids tell it how many were set up earlier, though nothing about them. Hiding that would take long ids, like those of cards.

## Rules that must always hold
1. Every active card is in exactly one stage.
2. A repeated scan never orders a second refill, however late it arrives. A scan that's in a card's list never moves that card or orders a refill when it's sent again, whatever came in between.
3. A card is retired only when its bin is empty, and then it never moves again.
4. A reduction is never recommended if the replay shows it would have left the line waiting.
5. Every active card whose bin is away from the line has one refill on order.
6. Nobody sees or changes another factory's data, and a supplier reaches only the loops that it supplies. Its replies don't depend on what's in the others.

## Other rules
- A time more than a minute ahead of the server's clock is refused, as is one before year 0 in UTC. A scanner whose clock is behind has its scans taken as stale, if that dates them before the card's last move.
- Scans with the same time count in the order of a trip, but a bin can't be emptied at the very time that it was delivered.
- A card's list of scans has the repeated and stale ones, but not those that were refused. A supplier's `emptied` scan is 403 even if it's in that list.
- The id of a card, a refill or a scan is unique in its factory, and grows with time. It has up to 16 digits, and says nothing of how many others there are.
- A card's code is 1 to 64 ASCII letters, digits, hyphens or underscores, and case matters. A factory never reuses one, and retired cards stay in its list.
- A new scan of a retired card is 409 `retired`. Retiring it again changes nothing. Its refill's `canceled_at` is never before its `emptied_at`.
- A factory has one loop for each part and station. Changing `parts_per_bin` also changes the stock in bins that are already full, and a new supplier takes over the loop's open refills and history.
- A missing card stays in its stage, but its parts aren't counted as stock, and its bin isn't one of those in use.
- Reports look back 1 to 366 days. Trip times cover the refills delivered in that time, by the wall clock, and a percentile is the nearest rank.
- A reduction needs 10 finished trips in the period, and at least one for each bin in use. An increase doesn't.
- A replay covers the refills that were open at any time in the period. One that began earlier is replayed from the period's start.
- A new card's first fill counts in trip times, but isn't replayed as consumption.
- An undelivered refill is replayed with the median trip time, or with none if no trip has finished. If it's open and its card isn't missing, it lasts at least until now, and past the loop's latest emptying, which a scanner may have dated ahead.
- A canceled refill lasts at least until it was canceled, unless its card's `overtaken` was above 0 then, as for a bin that was lost or set aside. Where that wasn't recorded, it counts as 0.
