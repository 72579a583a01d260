# Cards in the Parts Loop

This is an HTTP service that follows reusable parts bins around a factory. It finds the ones that have gone missing, and recommends how many bins each part needs. With too few, the production line waits for parts. With too many, stock sits idle.

## Bins, cards and loops
A **bin** is a reusable box of one kind of part, such as 50 bolts. The production line, or just **the line**, takes its parts from full bins. Emptying a bin is the signal to fill it again, and the order to do that is a **refill**.

Each bin carries a **card** with a code. People **scan** the card as the bin reaches each of four **stages**: it's `emptied` at the line, `collected` by the supplier, `filled`, and `delivered` back to the line. Once around is a **trip**, and the bin is **away** from its emptying until its delivery.

A **loop** is the bins that carry one part to one station on the line, around and around. To give a loop another bin, you add a card. If that bin starts empty, its first trip is its **first fill**. To take a bin out, you **retire** its card while it's empty. A card is **active** until then, and an active card's bin is **in use** unless it has gone missing.

The **integrator** runs the service, and sets up factories and their accounts. A factory's **engineers** set up its loops and decide how many bins they have. Its **operators** and **suppliers** scan the cards.

## Running it
`stet build` writes the program to tmp/main. It needs Postgres 14 or later, named by `DATABASE_URL`, and makes its own tables. `ADMIN_TOKEN` is the integrator's token, of at least 16 bytes. It listens on `HOST` and `PORT`, by default 127.0.0.1:8080, and any number of copies can share a database.

## An example: are six bins too many?
Run these commands in one shell, from the project's folder. They need curl, jq and openssl. Leave `DATABASE_URL` unset, so that they start a new development database, whose ids begin at 1.

```sh
stet build
export ADMIN_TOKEN=$(openssl rand -hex 16)
DATA=$(mktemp -d) kit/bin/with-database tmp/main > tmp/server.log 2>&1 &
curl -s --retry 60 --retry-delay 1 --retry-connrefused 127.0.0.1:8080/healthz > /dev/null
```

The integrator sets up a factory and its engineer, Ann, and gets a token for her. `call` sends a POST if it's given a body, and otherwise a GET.

```sh
call() { curl -s "127.0.0.1:8080$2" -H "Authorization: Bearer $1" ${3:+--json} ${3:+"$3"}; echo; }
call $ADMIN_TOKEN /factories '{"name": "North"}'
call $ADMIN_TOKEN /accounts '{"factory_id": 1, "name": "Ann", "role": "engineer"}'
ANN=$(call $ADMIN_TOKEN /accounts/1/token '{}' | jq -r .token)
```
```json
{"id":1,"name":"North"}
{"id":1,"factory_id":1,"name":"Ann","role":"engineer"}
```

Ann sets up a loop for bolts, and gives it six cards, whose bins were full at the line a day ago. `at` gives the time a number of minutes after that. The reply shows the loop with its default settings.

```sh
START=$(($(date +%s) - 24 * 3600))
at() { jq -n "$START + $1 * 60 | todate"; }

call $ANN /factories/1/loops '{"part": "M8 bolt", "station": "Press 1", "parts_per_bin": 50}'
for code in A B C D E F; do
  call $ANN /factories/1/loops/1/cards '{"code": "'$code'", "stage": "delivered", "since": '$(at 0)'}'
done > /dev/null
```
```json
{"id":1,"part":"M8 bolt","station":"Press 1","parts_per_bin":50,"missing_after":3,"batch_seconds":300,"spare_bins":1}
```

An hour later, bin A makes a trip of 90 minutes. Its first scan orders a refill, and the others move it on. Operators and suppliers would usually send these, but an engineer may too.

```sh
scan() { call $ANN /factories/1/cards/$1/scans '{"stage": "'$2'", "scanned_at": '$(at $3)'}'; }
trip() {
  scan $1 emptied $2
  scan $1 collected $(($2 + 20))
  scan $1 filled $(($2 + 60))
  scan $1 delivered $(($2 + 90))
}
trip A 60 | jq -c '{outcome, stage: .card.stage}'
```
```json
{"outcome":"ordered","stage":"emptied"}
{"outcome":"moved","stage":"collected"}
{"outcome":"moved","stage":"filled"}
{"outcome":"moved","stage":"delivered"}
```

The line goes on emptying a bin every hour, until there have been 12 trips. Then Ann asks for a recommendation.

```sh
minute=120
for code in B C D E F A B C D E F; do
  trip $code $minute > /dev/null
  minute=$((minute + 60))
done
call $ANN /factories/1/loops/1/recommendation | jq -c 'del(.replays), .replays[]'
```
```json
{"loop_id":1,"action":"reduce","bins_in_use":6,"missing_bins":0,"recommended_bins":4,"kept_for_strays":0,"bins_consumed":12,"finished_trips":12}
{"bins":2,"waits":11,"waiting_seconds":19800}
{"bins":3,"waits":0,"waiting_seconds":0}
{"bins":4,"waits":0,"waiting_seconds":0}
{"bins":5,"waits":0,"waiting_seconds":0}
{"bins":6,"waits":0,"waiting_seconds":0}
{"bins":7,"waits":0,"waiting_seconds":0}
{"bins":8,"waits":0,"waiting_seconds":0}
```

The advice is to `reduce` the loop from six bins to four. To find that, the service **replays** the 12 trips with other numbers of bins. A bin leaves every hour and is away for 90 minutes, so two are away together for half of each hour. With only two bins, the line would have waited 11 times, for 5.5 hours in all. Three would always have left it a bin, and the loop's `spare_bins` adds one more. No bin is missing, so none has to be kept to allow for that.

A card can only be retired while its bin is empty. So as the next two bins are emptied, Ann carries out the reduction, which retires their cards and cancels their refills. The advice is then to keep the four that are left.

```sh
for code in A B; do scan $code emptied $((24 * 60)); done > /dev/null
call $ANN /factories/1/loops/1/reduce '{"bins": 4}'
call $ANN /factories/1/loops/1/recommendation | jq -c '{action, recommended_bins}'
```
```json
{"retired":["A","B"],"bins_in_use":4}
{"action":"keep","recommended_bins":4}
```

This stops the server and its database.

```sh
kill $!
```

## Routes
Bodies are JSON, and times are RFC 3339. An error has `error`, and may have a `code` or a `field`. A list has `items`, and a `next` to pass as `?after=` if there are more. It also takes `?limit=`. A write may be retried under an `Idempotency-Key` header. Optional inputs are in brackets.

| For the integrator | Input |
|-|-|
| `POST /factories`, `GET /factories` | `name` |
| `POST /accounts` | `factory_id`, `name`, and a `role` of `engineer`, `operator` or `supplier` |
| `GET /accounts` | [`factory_id`] |
| `POST /accounts/:id/token`, `DELETE /accounts/:id/token` | None. Either ends the last token |

The rest are under `/factories/:factory`, where a GET shows the factory. A supplier reaches only the loops whose `supplier_id` is its account's id.

| For engineers | Input |
|-|-|
| `POST /calendars`, `PATCH /calendars/:id` | `name`, a `time_zone` such as `Europe/Berlin`, 1 to 50 `shifts`, [up to 1,000 `closed` dates] |
| `GET /calendars`, `GET /calendars/:id` | |
| `POST /loops`, `PATCH /loops/:id` | `part`, `station`, `parts_per_bin`, [`supplier_id`, `calendar_id`, `missing_after` = 3, `batch_seconds` = 300, `spare_bins` = 1] |
| `POST /loops/:id/cards` | `code`, `stage` (`delivered`, or `emptied` to order its first fill), [`since` = now] |
| `POST /cards/:code/retire` | None. It cancels the refill, or is 409 `not_empty` |
| `POST /loops/:id/reduce` | `bins`, the number to leave in use, which is at least 1 |
| `GET /loops/:id/recommendation` | [`days` = 30, and another number of `bins` to replay] |
| `GET /recommendations` | [`days` = 30] |

| For every role | Input |
|-|-|
| `POST /cards/:code/scans` | `stage`, `scanned_at`. A supplier may not scan `emptied` |
| `GET /loops`, `GET /loops/:id`, `GET /loops/:id/stock` | |
| `GET /loops/:id/trip-times` | [`days` = 30] |
| `GET /cards` | [`loop_id`, `stage`] |
| `GET /cards/:code`, `GET /cards/:code/scans` | |
| `GET /refills` | [`loop_id`, and a `status` of `open`, `delivered` or `canceled`] |
| `GET /missing` | [`loop_id`] |
| `POST /cards/:code/found` | |

## How it decides
**Scans.** A card goes from `emptied` to `collected`, `filled` and `delivered`, and around again. A scanner that retries has to send the same `scanned_at`. A scan that's older than the card's last move has the `outcome` `stale`, and changes nothing. Any other with the same `stage` and `scanned_at` as one in the card's list is `repeated`, whoever sends it, and is never 409. For the rest:

| The card is | Scanned `emptied` | `collected` | `filled` | `delivered` |
|-|-|-|-|-|
| `emptied` | repeated | moved | moved | 409 |
| `collected` | repeated | repeated | moved | moved |
| `filled` | 409 | repeated | repeated | moved |
| `delivered` | **ordered** | 409 | 409 | repeated |

The 409 is `out_of_order`, and asks for the missed step to be scanned first. Then scan the refused step anew, with a later time, since a retry with its first time would be `stale`.

**Missing cards.** A card is overtaken when another reaches its stage more than `batch_seconds` after it did, and leaves first. After `missing_after` of those it's missing, until it moves, is found or is retired. A missing card stays in its stage, but its parts aren't counted as stock, and its bin isn't one of those in use. A card on its first fill overtakes nothing, up to and including the scan that delivers it, though it can be overtaken.

**Recommendations.** A recommendation is drawn from a period, which is the last 30 days unless you pass `days`. Without a calendar, it goes by the wall clock, so nights and weekends count like any other time. The replay empties each bin when it really was emptied, and brings it back when it really came. The line waits whenever all of the bins are away. The `action` is `increase` if the bins in use would have left it waiting, and `reduce` if there are more than the fewest that never wait plus `spare_bins`. Both recommend that sum. Otherwise it's `keep`. But `reduce` and `keep` need 10 finished trips in the period, and at least one for each bin in use, and are `too_few_trips` without them. An increase needs only that a bin was consumed. `replays` shows the waits with numbers of bins near today's and the recommended one. Nothing changes until the engineer adds or retires cards.

**Strays.** A bin is stray if its card is missing, or had been overtaken when it was retired. The replay gives its undelivered trip the median time, so that a loss isn't taken for slow supply. Counting the bins that were away like that, by the wall clock, is the first count. It can hide a stoppage, so a reduction is checked against a second count, in which a stray is away until it was first overtaken, or for the median time if that's longer. The advice is `reduce` to the fewest bins that never wait in that count plus `spare_bins`, if that's below `bins_in_use`, and otherwise `keep`. `kept_for_strays` is how many more bins are recommended than without this check. The check never asks for an increase, and doesn't change the waits in `replays`.

**Calendars.** A calendar says when a loop's line works, so that its time off isn't taken for waiting. A shift is like `{"days": ["mon", "tue"], "from": "06:00", "to": "22:00"}`, and a closed date like `2026-12-25`. `from` is before `to`, which may be `24:00`, so a night shift is written as two. Shifts may overlap. A moment is working time if the local clock then shows a time in one of that day's shifts, including `from` but not `to`, and the local date isn't closed. A loop's `calendar_id` changes only its recommendation, and `null` clears it.

**Real waiting.** A bin is at the line from its delivery, or its joining as `delivered`, until it's next emptied. A missing card's present stay doesn't count. Where old data lacks when a card joined, it was there from the period's start. With a calendar, a recommendation has `real_waiting_seconds`, which is the working time with no bin at the line, from the start of the first replayed trip until now. It also has `emptied_off_hours`, which is how many bins were emptied in the period but outside working time. If that's large, the calendar is wrong.

**The replay by a calendar.** A line that waits uses parts more slowly, so this replay leaves the real waiting out. It takes the same trips, in their real order, with the shorter by the wall clock first in a tie. From one emptying to the next, the line runs for the working time between them, less the real waiting. Each bin is away for its own trip's working time. When an emptying leaves all of the bins away, the line stops until one is back, which puts off every later emptying. `waits` counts those stops, and `waiting_seconds` adds them up. The advice comes from this replay, but a reduction is checked against both counts by the wall clock too. It goes to the largest of the three numbers, with spares, or becomes `keep` if that isn't below `bins_in_use`. `kept_for_strays` is still the difference that the second count alone makes.

**After a shortage.** The scans can't tell what a starved line needs. So while `real_waiting_seconds` is above 0, advice that would be `reduce` after all of those checks is `keep`, with `recommended_bins` equal to `bins_in_use`, and `kept_for_strays` 0. Other advice stays as it is. So if the strays alone make the advice `keep`, it still shows its `kept_for_strays` beside the real waiting.

**Carrying out a reduction.** `POST /loops/:id/reduce` retires cards, and cancels their refills, until the loop has no more than `bins` in use. That needn't be the recommended number. Missing cards are neither counted nor taken. Of the empty bins, it takes the highest `overtaken` first. Among equals it takes `emptied` cards before `collected` ones, the latest `since` first within a stage, and in a tie goes by `code` in ASCII order. The reply has `retired`, which is the codes in the order that they were taken, and `bins_in_use` as the loop then stands. It never takes a full bin, or more than 1,000 cards. So if too few are empty, or more should go, the reply is still 200, but `bins_in_use` is above `bins`. Send it again to take more, once they're empty. That needs a new `Idempotency-Key`, or none, since a retry under the same key gets the first reply, and retires nothing more.

NOTES.md has the finer rules.

## Limits
- **Scans are judged once, as they arrive.** If late uploads made a real emptying look like a repeat, scan it anew, so that it has a new time.
- **Scanners need right clocks.** A second `emptied` scan that first arrives after a delivery that's dated before it counts as a real emptying.
- **Empty means empty by the last scan.** So a `collected` card may be retired, even if the supplier has filled its bin without a scan.
- **A full bin that's lost can't be retired.** Leave its card missing, and add another. Don't scan it on, which distorts the replay.
- **A lost full bin is in use again** if it's marked found, if it's used, or if `missing_after` is raised enough. Its whole stay then counts as time at the line. That can erase real waiting, and bring a reduction to too few bins.
- **A card can't be moved to another loop,** and its factory can't use its code again, even once it's retired.
- **Empties that are held back count as away** until they're retired, if nothing overtakes them first. So retire each card as its bin is emptied.
- **The line is taken to use its oldest bin first,** and to wait whenever it has no full bin. Without a calendar, that's even at night.
- **A starved loop may need several increases,** even with a calendar.
- **Any real waiting in the period holds a reduction back.** To be advised one after a shortage, ask only for the `days` since then. Without a calendar, real waiting holds no reduction back.
- **A calendar applies to the whole period as it stands now.** After changing its shifts, ask only for the `days` since then.
- **Deliveries that are scanned late look like waiting,** and raise the advice.
- **Deliveries that are dated early shorten trips,** and can bring a reduction.
- **A card on its first fill is in use, but isn't replayed as away.** So without a calendar, a reduction can be advised while every bin is empty.
- **A stray that was overtaken before a stoppage can hide part of it.**
- **A period with too many trips is 507.** A million in one loop are answered, and about 1.5 million aren't, so ask for fewer `days`.
- **A page of recommendations for very busy loops can be 504.** Ask for fewer `days` or a smaller `limit`.
- **One call retires at most 1,000 cards,** the first in its order. To take the rest, send it again under a new `Idempotency-Key`, or none.
- **A reduction holds up its factory's scans,** by about a second if it retires 1,000 cards.
- **One factory's heavy reports or reductions can hold up another's scans.**
- **Time zones are built into the program.** If a country changes its clocks' rules, build it again with a newer Stet.
- **A supplier can tell from its own ids** how many loops, accounts and factories were set up earlier, and from its loops' `calendar_id` how many calendars.
- **Nothing limits how many requests an account sends.**

## What's proved, checked and tested
A rule that's proved holds for every input, and `stet prove` checks that. One that's only tested has been tried on chosen or generated cases, by `stet test --scripts`.

Each proof takes it that the request isn't refused, and that the right data was loaded. Which rows a SQL statement reads or writes is only tested.

**Proved of scans and retirement:**
- Every scan is looked for in its card's list. One that's found there moves nothing and orders nothing, whatever came in between. Listing a scan, and finding it again, are only tested.
- Any other scan orders a refill exactly when a delivered bin is emptied after it arrived, by the scanner's time, and never orders two. A scan that has moved a card does nothing if it's sent again, even without the list.
- A card is retired only when it's `emptied` or `collected`, and no scan moves it afterward.
- A scan is judged against the card that it names. What a scan or a retirement makes of a card is saved, and is what the reply shows.
- Whatever the route, only a scan or a retirement moves or retires a card, and neither takes it back to an earlier scan. The only other writes to a card add it, count its overtakings or mark it found, and what those write is only tested.
- A refill is ordered only for a new card, or for one that a scan has just emptied.

**Proved of carrying out a reduction:**
- It never takes a loop below the number asked for, and never takes a full bin. It takes all of the extra bins, all of the empty ones or 1,000, whichever is fewest.
- It takes them in the order above, and leaves no empty bin that should have gone first. So it never retires a card while it leaves an empty bin in use that was overtaken more often.
- It retires exactly the cards in `retired`, each as if it were retired by hand, and does nothing else. `bins_in_use` is the number that are left.
- The codes in its reply fit in the 1 MiB that's kept for a retry. That a retry gets that reply is only tested.

**Proved of the stock:** each active card is counted once, under its own stage, and a stage's parts are those in its full bins that aren't missing.

**Proved of a recommendation.** These rules leave out a new card's first fill, so that bin doesn't count as away or expected. With a calendar, working out the times to replay is only tested.
- Every bin that was consumed in the period is replayed. By the wall clock, a delivered trip keeps its real times, from the period's start on. Any other takes the median time, or as long as it was waited for if that's longer: until now, or until its card was retired.
- But a stray bin's undelivered trip takes just the median time in the replay. In the second count, it lasts until its recorded first overtaking, if that's later.
- A replay reports no waits exactly when a bin is at the line at every moment.
- All of `replays` comes from one replay, and agrees with `action` and `recommended_bins`. A change is shown with its own replay, and no replay with the recommended bins or more has a wait.
- Even without its spare bins, a reduction would never have left the line waiting, in the replay or in either count by the wall clock. It keeps more bins than were away at any one time in the period, counting each stray until its recorded first overtaking, and more than are expected now, apart from strays.
- No reduction is recommended while `real_waiting_seconds` is above 0.
- A reduction is recommended whenever the replay and both counts have a bin too many, there are enough trips to show it, and no real waiting is reported. An increase is recommended whenever bins were consumed and those in use would have left the line waiting in the replay.
- The second count can only make a reduction keep more bins, or turn it into `keep`. `kept_for_strays` is the difference in bins, or 0 if real waiting then holds the reduction back.
- A replay with more bins never waits longer, with or without a calendar.
- No calendar, however wrong, leads to a reduction below what would be recommended without it.

**Proved of the replay by a calendar,** given the trips and the arrivals in working time:
- After each emptying, the line stops for exactly as long as all of the bins are away. `waits` and `waiting_seconds` are the number and the sum of those stops.
- If all of a loop's bins were at the line before its first trip, none is missing or retired, and all are back by now, replaying that many waits exactly `real_waiting_seconds`.

**Checked by the database at each write:**
- A card has exactly one stage. It only moves on in its trip, or from `delivered` to a later `emptied`, and its `since` never goes back.
- A card is retired only if it was already empty, and then it never changes.
- A card has one open refill if it's active and away from the line, and otherwise none. It never has two refills for one emptying.
- A refill has its card's loop and time of emptying, and never changes once it's delivered or canceled.

**These are only tested:**
- Which requests are refused, and which scans move a card on in its trip.
- Loading and saving, including which refills are loaded for a replay, which cards are in use, missing or stray, when each was first overtaken, and when bins came to the line. src/model.tests compares those with a plain model.
- Which cards a scan overtakes, and that no scan of a first fill counts against another card.
- Who may reach what. src/suppliers.tests expects a supplier to get the same replies on every route, with and without another loop's cards, scans and refills. It doesn't compare how long they take, and the id of a supplier's own loop does tell how many were set up before it.
- That reductions which are repeated, race or meet a crash leave the right number, and that retiring a card changes no row but its own and its open refill's.
- The times in a replay by a calendar: working time, including across changes of the clocks, the order of the bins, how long each is away, and the time between emptyings.
- That `real_waiting_seconds` and `emptied_off_hours` are what really happened.
- Trip times, how often and how long the line waits without a calendar, scans that race or meet a crash, and reports on a year of half a million trips.
- That a busy loop's reports stay quick among many small factories, whatever plan Postgres has kept or makes.
