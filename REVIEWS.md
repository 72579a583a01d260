# Reviews

## 2027-01-08, at 98b81e9

### Tried
- 300 random loops, with late, repeated and lost scans, retirements and reductions, against a separate model of README.md and NOTES.md. The scans and 2,400 recommendations agreed, by the wall clock and by calendars in 11 zones, except in Havana and Casablanca, where the model's zone data is older.
- Odd text, times, numbers and pages, and 598 zone names. Strangers, each role, a revoked token, and retries under a key.
- Scans and reductions that race on two copies, and a kill and a restart during a reduction of 3,000 cards.
- A million trips in a loop, 20 busy loops in a page, 200 of the largest calendars, and up to 600 factories in a database.

### Bug: a busy loop's recommendation times out if the database has many small factories
**Input.** On a new database (Postgres 15), set up 600 factories, each with an engineer. Then give loop 1 the 1,000 cards and the year of trips that README.md allows, and each other loop 10 cards and 50 trips:

    insert into parts_loop (factory_id, part, station, parts_per_bin)
    select f, 'p1', 's', 10 from generate_series(1, 600) f;
    insert into card (factory_id, loop_id, code, stage, since)
    select factory_id, id, id || '-' || n, 'delivered', now()
    from parts_loop, generate_series(0, case id when 1 then 999 else 9 end) n;
    alter table refill disable trigger user;
    insert into refill (factory_id, loop_id, card_code, is_first_fill, emptied_at, delivered_at)
    select factory_id, id, id || '-' || n % (case id when 1 then 1000 else 10 end), false, at - interval '1 hour', at
    from parts_loop, generate_series(1, case id when 1 then 525600 else 50 end) n,
      lateral (select now() - n * (interval '365 days' / (case id when 1 then 525600 else 50 end)) as at) d
    order by at;
    alter table refill enable trigger user;
    vacuum analyze factory, account, parts_loop, card, refill, scan, calendar;

Start the server, and send `GET /factories/1/loops/1/recommendation` eight times in turn, on one connection.

**The right answer** is the same 200 each time, in well under a second. Nothing changed between the calls, and the default 30 days have 43,200 trips, where README.md says that a million are answered.

**The program** answered the first five in under 0.1 s each. The sixth took 30 s and was 504 `the request took too long`. The last two were quick again. The same happened with 200 factories of 10 loops, whose small loops had 20 trips. On a third database, of about 600 factories, it happened after 8 starts out of 8, and on the busy loop's very first call if a small loop had been asked 30 times before. A loop of 200 cards and 20,000 trips among 100 factories took 2 s in place of 0.01 s. It depends on the mix: the busy loop wasn't slowed among 300 factories of one loop, or 60 of 50.

### For the owner to decide
Each was seen, and none is counted as a bug. Loops have the default settings, and times are in hours.
1. **A reduction is still advised after a stoppage,** if the strays were overtaken before it, as README.md's limits say. After 12 quick trips of A to F, A, B and C are emptied at 20, 22 and 24, are each overtaken, and never return. D, E and F are emptied at 27 to 29, and come back at 171. Three new cards join. The advice is `reduce` from 6 to 5, beside a `real_waiting_seconds` of 511,200. Should real waiting hold a reduction back?
2. **A lost full bin can come back into the count,** since its card has to be left missing. With three good bins and one lost, the advice is `keep` 3. If the supplier marks the lost card found, or `missing_after` is raised to 10, it's `reduce` from 4 to 3, which would leave two real bins. Should a supplier be able to find a bin at the line, and should there be a way to write one off?
3. **Carrying out a reduction keeps the bin that's likeliest to be lost.** A has been `emptied` since 1, and was overtaken twice. B and C are emptied at 4 and 5. Reducing to 1 retires C and B, as the ticket's order asks, and nothing is left to show that A is missing. Should overtaken cards go first?
4. **Following the advice can reverse it.** After 12 half-hour trips, the advice is `reduce` from 6 to 3. Three bins are emptied an hour apart and held back, and one call retires them. The advice is then `increase` to 5. README.md's limits warn of this, but a call that only takes empty bins invites it.
5. **A reduction that falls short is still 200.** With one empty bin of six, reducing to 3 leaves 5. This is NOTES.md's open question.
6. **A long reduction can hold up other factories too.** While 60 scans waited behind a 3 s reduction, another factory's scans took 2.7 s. README.md names only the factory's own.
7. **A full page of busy loops is 504.** With 20 loops of 525,600 trips and a calendar, `GET /recommendations?days=366` ran out of time. With `limit=10` it took 16 s. README.md's limits don't mention it.

These gaps can hurt too, but the owner has already accepted them, and they behave as README.md says:
- Late uploads turn a real emptying into `repeated`, so no refill is ordered, and the empty bin counts as stock.
- A refused `emptied` scan orders a second refill if it's sent again after a delivery that's dated before it.
- A reduction may retire a `collected` card whose bin has been filled, and its `filled` scan is then 409.
- A line that always uses its newest bin has the other five of six reported missing.

## 2027-01-08, a second review, at 80b1977
The code is the same as in the review above, so its bug is still open.

### Tried
- 36 simulated lines, with fixed lead times or daily trucks, each run again with the bins that were advised. `real_waiting_seconds` was exact in all of them, and none of their reductions left the line waiting. Eleven of their 22 increases did (item 1).
- Upgrades from 6b1daa3, e398852 and 0d8efd4, with the old copy still taking scans, and a dump and restore. The lists, stock, trip times and advice matched a new installation's.
- 211 cuts in the link to the database, during 1,600 scans and 49 reductions that were retried. Nothing was lost or done twice.
- About 6,900 recommendations during scans, none of which saw half a scan. Tokens that are revoked or replaced while they scan, and settings, calendars and cards that change at the same time.
- Odd `PATCH` bodies, a change of supplier, and a trip that began in year 1.
- The speed of scans, lists, stock and trip times: among many small factories, while one grows from nothing to 1,000 loops, and when 1,000 bins are collected in reverse order. None took a second. Up to 24 reports on a million trips at once were all answered.

### Bug, a small one: a very large reduction's retry doesn't get its first reply
**Input.** Give a loop 17,000 `emptied` cards with codes of 64 characters (these were loaded by SQL, with their first fills). Send `POST /loops/:id/reduce` with `{"bins": 1}` twice, under one `Idempotency-Key`.

**The right answer** is the same 200 both times. NOTES.md says that such a retry gets its first reply, and gives no limit.

**The program** answered the first with 200 in 23 s, and the second with 409 `already_done`. With 10,000 cards it was right, so a real factory is unlikely to meet this.

### For the owner to decide
Each was seen, and none is counted as a bug. Loops have the default settings, and bare times are in hours.
1. **With a daily truck, an engineer who adds enough is still told to take them out.** A line works 06:00 to 22:00 on weekdays, as its calendar says, and uses a bin an hour. Empties are collected at 10:00, and are back at 06:00 on the next working day. It needs 29 bins. After three weeks with 2, the advice is `increase` to 17, since both were always emptied before the truck came. Once 27 are added, it's `reduce` from 29 to 17. With 17, the simulated line waits for 84 of its 240 hours. A fixed lead time of 50 hours gets 18 where 35 are needed. The replay is as its ticket asked, but README.md warns of several increases only without a calendar. Should a period with real waiting lead to a reduction at all?
2. **Adding new cards as `emptied` can make every other bin missing.** A and B are `collected`, and C and D `emptied`. The advice is `increase`, so E, F and G join as `emptied`, and the supplier scans them `filled`. All four old cards are then missing until they next move, even the two in a stage that no new card was scanned in. In a loop with 12 earlier trips, whose line had stood for five hours, the advice went from `increase` to 6, to `keep` 3. Should a first fill overtake anything?
3. **A reduction is advised while the line has no parts.** After 12 half-hour trips, all three bins have been empty for five hours. Three new cards join as `emptied`, so all six are empty. The advice is `reduce` from 6 to 5, and the replay with 6 has no waits. README.md names this gap: a first fill's bin is in use, but isn't away. Should open first fills hold a reduction back?
4. **Using a lost full bin erases the real waiting.** Two bins make 12 four-hour trips, as in case 2 of the calendars ticket, while a third is missing at the line. The engineer follows `increase` to 6. Then the lost bin turns up, and makes one ordinary trip. `real_waiting_seconds` falls from 64,800 to 0, and the advice is `reduce` from 7 to 4, where 5 are needed. Should the time that a bin was missing stay out of the count?
5. **A supplier can hide its lateness, and so cause a reduction.** Five bins make 12 four-hour trips an hour apart, and the advice is `keep` 5. If the supplier dates its `filled` and `delivered` scans 3.5 hours early, each is `moved`, and the advice is `reduce` to 3. README.md warns only of deliveries that are scanned late. Should a report show scans that are dated long before they arrive?
6. **A card that's added to the wrong loop can't be put right.** If it joined as `delivered`, retiring it takes a false `emptied` scan. Its code is then 409 `code_taken` in the right loop, so the card has to be printed again.
7. **A supplier can tell by timing that another's loop is busy.** Its `GET /refills?loop_id=` took about 0.3 s for another's loop of a million trips, and 0.002 s for one that doesn't exist. Both lists were empty. README.md names this gap.
8. **One factory's reports can hold up another's scans.** During 12 recommendations at once on a million trips, a scan elsewhere took up to 2.8 s, and during 24 it took up to 8.9 s.
