# Reviews

## 2027-01-08, at 98b81e9

### Tried
- 300 random loops, with late, repeated and lost scans, retirements and reductions, against a separate model of README.md and NOTES.md. The scans and 2,400 recommendations agreed, by the wall clock and by calendars in 11 zones, except in Havana and Casablanca, where the model's zone data is older.
- Odd text, times, numbers and pages, and 598 zone names. Strangers, each role, a revoked token, and retries under a key.
- Scans and reductions that race on two copies, and a kill and a restart during a reduction of 3,000 cards.
- A million trips in a loop, 20 busy loops in a page, 200 of the largest calendars, and up to 600 factories in a database.

### Bug: a busy loop's recommendation times out if the database has many small factories
**Input.** On a new database (Postgres 15), set up 600 factories, each with an engineer. Then give loop 1 the 1,000 cards and the year of trips that README.md allows, and each other loop 10 cards and 50 trips:

    insert into parts_loop (factory_id, part, station, parts_per_bin)
    select f, 'p1', 's', 10 from generate_series(1, 600) f;
    insert into card (factory_id, loop_id, code, stage, since)
    select factory_id, id, id || '-' || n, 'delivered', now()
    from parts_loop, generate_series(0, case id when 1 then 999 else 9 end) n;
    alter table refill disable trigger user;
    insert into refill (factory_id, loop_id, card_code, is_first_fill, emptied_at, delivered_at)
    select factory_id, id, id || '-' || n % (case id when 1 then 1000 else 10 end), false, at - interval '1 hour', at
    from parts_loop, generate_series(1, case id when 1 then 525600 else 50 end) n,
      lateral (select now() - n * (interval '365 days' / (case id when 1 then 525600 else 50 end)) as at) d
    order by at;
    alter table refill enable trigger user;
    vacuum analyze factory, account, parts_loop, card, refill, scan, calendar;

Start the server, and send `GET /factories/1/loops/1/recommendation` eight times in turn, on one connection.

**The right answer** is the same 200 each time, in well under a second. Nothing changed between the calls, and the default 30 days have 43,200 trips, where README.md says that a million are answered.

**The program** answered the first five in under 0.1 s each. The sixth took 30 s and was 504 `the request took too long`. The last two were quick again. The same happened with 200 factories of 10 loops, whose small loops had 20 trips. On a third database, of about 600 factories, it happened after 8 starts out of 8, and on the busy loop's very first call if a small loop had been asked 30 times before. A loop of 200 cards and 20,000 trips among 100 factories took 2 s in place of 0.01 s. It depends on the mix: the busy loop wasn't slowed among 300 factories of one loop, or 60 of 50.

### For the owner to decide
Each was seen, and none is counted as a bug. Loops have the default settings, and times are in hours.
1. **A reduction is still advised after a stoppage,** if the strays were overtaken before it, as README.md's limits say. After 12 quick trips of A to F, A, B and C are emptied at 20, 22 and 24, are each overtaken, and never return. D, E and F are emptied at 27 to 29, and come back at 171. Three new cards join. The advice is `reduce` from 6 to 5, beside a `real_waiting_seconds` of 511,200. Should real waiting hold a reduction back?
2. **A lost full bin can come back into the count,** since its card has to be left missing. With three good bins and one lost, the advice is `keep` 3. If the supplier marks the lost card found, or `missing_after` is raised to 10, it's `reduce` from 4 to 3, which would leave two real bins. Should a supplier be able to find a bin at the line, and should there be a way to write one off?
3. **Carrying out a reduction keeps the bin that's likeliest to be lost.** A has been `emptied` since 1, and was overtaken twice. B and C are emptied at 4 and 5. Reducing to 1 retires C and B, as the ticket's order asks, and nothing is left to show that A is missing. Should overtaken cards go first?
4. **Following the advice can reverse it.** After 12 half-hour trips, the advice is `reduce` from 6 to 3. Three bins are emptied an hour apart and held back, and one call retires them. The advice is then `increase` to 5. README.md's limits warn of this, but a call that only takes empty bins invites it.
5. **A reduction that falls short is still 200.** With one empty bin of six, reducing to 3 leaves 5. This is NOTES.md's open question.
6. **A long reduction can hold up other factories too.** While 60 scans waited behind a 3 s reduction, another factory's scans took 2.7 s. README.md names only the factory's own.
7. **A full page of busy loops is 504.** With 20 loops of 525,600 trips and a calendar, `GET /recommendations?days=366` ran out of time. With `limit=10` it took 16 s. README.md's limits don't mention it.

These gaps can hurt too, but the owner has already accepted them, and they behave as README.md says:
- Late uploads turn a real emptying into `repeated`, so no refill is ordered, and the empty bin counts as stock.
- A refused `emptied` scan orders a second refill if it's sent again after a delivery that's dated before it.
- A reduction may retire a `collected` card whose bin has been filled, and its `filled` scan is then 409.
- A line that always uses its newest bin has the other five of six reported missing.
