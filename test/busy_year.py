#!/usr/bin/env python3
"""Reports on the longest period, for a loop of 1,000 cards that empties a bin every minute."""
import time
from datetime import date, datetime, timedelta, timezone

from support.service import ALWAYS, EVERY_DAY, load, running

TRIPS = 365 * 24 * 60

# Half a million trips would take too long to scan, so they're written to the tables.
HISTORY = f"""
insert into card (factory_id, loop_id, code, stage, since)
select factory_id, id, 'bin-' || n, 'delivered', now() - (n + 1) * interval '1 minute'
from parts_loop, generate_series(0, 999) n;

alter table refill disable trigger user;
insert into refill (factory_id, loop_id, card_code, is_first_fill,
                    emptied_at, collected_at, filled_at, delivered_at)
select factory_id, id, 'bin-' || n % 1000, false,
       at - interval '10 hours', at - interval '9 hours', at - interval '2 hours', at
from parts_loop, generate_series({TRIPS - 1}, 0, -1) n,
     lateral (select now() - (n + 1) * interval '1 minute' as at) delivery;
alter table refill enable trigger user;
analyze
"""

# For 200 hours, a bin strayed every hour, and was first overtaken a day later.
STRAYS = """
with added as (
  insert into card (factory_id, loop_id, code, stage, since, overtaken, first_overtaken_at)
  select factory_id, id, 'stray-' || n, 'emptied', at, 3, at + interval '24 hours'
  from parts_loop, generate_series(0, 199) n,
       lateral (select now() - (n + 1000) * interval '1 hour' as at) emptying
  returning *)
insert into refill (factory_id, loop_id, card_code, is_first_fill, emptied_at)
select factory_id, loop_id, code, false, since from added
"""

# A stuck scanner has repeated one card's emptying, lately at times after its delivery.
REPEATS = f"""
alter table scan disable trigger user;
insert into scan (factory_id, card_id, account_id, stage, scanned_at, outcome)
select card.factory_id, card.id, account.id, 'emptied',
       date_trunc('second', since) + (30 - n) * interval '1 second', 'repeated'
from card, account, generate_series({TRIPS - 1}, 0, -1) n where code = 'bin-0';
alter table scan enable trigger user;
analyze scan
"""


def clock_time(minute):
    return f"{minute // 60:02}:{minute % 60:02}"


# The largest calendar: 50 shifts of 20 minutes each day, and every other date closed.
LARGEST = {
    "shifts": [
        {"days": EVERY_DAY, "from": clock_time(at), "to": clock_time(at + 20)}
        for at in range(0, 50 * 28, 28)
    ],
    "closed": [str(date.today() - timedelta(days=2 * n)) for n in range(1000)],
}

with running() as server:
    factory, token = server.add_factory()

    def timed(path, body=None, method=None):
        began = time.monotonic()
        reply = server.call(token, factory + path, body, method)
        print(f"{time.monotonic() - began:6.3f} s  {path}")
        return reply

    bolts = {"part": "M8", "station": "Press 1", "parts_per_bin": 10**9}
    loop = f"/loops/{timed('/loops', bolts)['id']}"
    load(HISTORY)

    assert timed(f"{loop}/stock")["delivered"]["parts"] == 10**12
    whole_trip = timed(f"{loop}/trip-times?days=366")["whole_trip"]
    assert (whole_trip["trips"], whole_trip["median_seconds"]) == (TRIPS, 36_000)

    # 600 bins are always away, one is at the line, and one is spare.
    advice = timed(f"{loop}/recommendation?days=366")
    assert (advice["action"], advice["recommended_bins"]) == ("reduce", 602), advice
    assert timed("/recommendations?days=366")["items"] == [advice]

    # A line that always works and never waited needs just as many by its calendar. With one bin,
    # it would stop for the whole of each trip.
    calendar = timed("/calendars", {**ALWAYS, "time_zone": "Europe/Berlin"})["id"]
    timed(loop, {"calendar_id": calendar}, "PATCH")
    paced = timed(f"{loop}/recommendation?days=366&bins=1")
    assert (paced["action"], paced["recommended_bins"]) == ("reduce", 602), paced
    assert (paced["real_waiting_seconds"], paced["emptied_off_hours"]) == (0, 0), paced
    assert paced["replays"][0] == {"bins": 1, "waits": TRIPS, "waiting_seconds": TRIPS * 36_000}

    # This calendar is wrong for the line, which shows, and leads to no further reduction.
    timed(f"/calendars/{calendar}", LARGEST, "PATCH")
    paced = timed(f"{loop}/recommendation?days=366")
    assert paced["recommended_bins"] >= 602 and paced["emptied_off_hours"] > TRIPS / 2, paced
    assert timed("/recommendations?days=366")["items"] == [paced]
    timed(loop, {"calendar_id": None}, "PATCH")

    # 10 strays were away at once in the replay, and 24 in the second count.
    load(STRAYS)
    advice = timed(f"{loop}/recommendation?days=366")
    assert (advice["recommended_bins"], advice["kept_for_strays"]) == (626, 14), advice
    for n in range(200):
        server.call(token, f"{factory}/cards/stray-{n}/retire", {})
    assert timed("/recommendations?days=366")["items"] == [{**advice, "missing_bins": 0}]

    load(REPEATS)
    latest = timed("/cards/bin-0/scans")["items"][0]
    again = {"stage": "emptied", "scanned_at": latest["scanned_at"]}
    assert timed("/cards/bin-0/scans", again)["outcome"] == "repeated"

    # The newest bins are used first, so they overtake all but those in their own batch.
    for n in range(3):
        scan = {"stage": "emptied", "scanned_at": datetime.now(timezone.utc).isoformat()}
        assert timed(f"/cards/bin-{n}/scans", scan)["outcome"] == "ordered"
    assert timed(f"{loop}/stock")["missing"] == 992
    assert len(timed("/missing")["items"]) == 200
    assert len(timed("/refills?status=open")["items"]) == 3

    # The rest are emptied together, later than those three, and one call retires all but one card.
    scan = {"stage": "emptied", "scanned_at": datetime.now(timezone.utc).isoformat()}
    rest = [f"bin-{n}" for n in range(999, 2, -1)]
    for code in rest:
        server.call(token, f"{factory}/cards/{code}/scans", scan)
    reduced = timed(f"{loop}/reduce", {"bins": 1})
    assert reduced == {"retired": sorted(rest) + ["bin-2", "bin-1"], "bins_in_use": 1}, reduced
    assert [each["card_code"] for each in timed("/refills?status=open")["items"]] == ["bin-0"]
