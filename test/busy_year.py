#!/usr/bin/env python3
"""A loop of 1,000 cards has emptied a bin every minute for a year.

This tries its reports on the longest period, and then its scans and a reduction.
"""
from datetime import date, datetime, timedelta, timezone

from support.service import ALWAYS, EVERY_DAY, load, running, timed

TRIPS = 365 * 24 * 60

# Half a million trips would take too long to scan, so they're written to the tables.
HISTORY = f"""
insert into card (factory_id, loop_id, code, stage, since)
select factory_id, id, 'bin-' || n, 'delivered', now() - (n + 1) * interval '1 minute'
from parts_loop, generate_series(0, 999) n;

alter table refill disable trigger user;
insert into refill (factory_id, loop_id, card_code, is_first_fill,
                    emptied_at, collected_at, filled_at, delivered_at)
select factory_id, id, 'bin-' || n % 1000, false,
       at - interval '10 hours', at - interval '9 hours', at - interval '2 hours', at
from parts_loop, generate_series({TRIPS - 1}, 0, -1) n,
     lateral (select now() - (n + 1) * interval '1 minute' as at) delivery;
alter table refill enable trigger user;
analyze
"""

# For 200 hours, a bin strayed every hour, and was first overtaken a day later.
STRAYS = """
with added as (
  insert into card (factory_id, loop_id, code, stage, since, overtaken, first_overtaken_at)
  select factory_id, id, 'stray-' || n, 'emptied', at, 3, at + interval '24 hours'
  from parts_loop, generate_series(0, 199) n,
       lateral (select now() - (n + 1000) * interval '1 hour' as at) emptying
  returning *)
insert into refill (factory_id, loop_id, card_code, is_first_fill, emptied_at)
select factory_id, loop_id, code, false, since from added
"""

# A stuck scanner has repeated one card's emptying, lately at times after its delivery.
REPEATS = f"""
alter table scan disable trigger user;
insert into scan (factory_id, card_id, account_id, stage, scanned_at, outcome)
select card.factory_id, card.id, account.id, 'emptied',
       date_trunc('second', since) + (30 - n) * interval '1 second', 'repeated'
from card, account, generate_series({TRIPS - 1}, 0, -1) n where code = 'bin-0';
alter table scan enable trigger user;
analyze scan
"""


def clock_time(minute):
    return f"{minute // 60:02}:{minute % 60:02}"


# The largest calendar: 50 shifts of 20 minutes each day, and every other date closed.
LARGEST = {
    "shifts": [
        {"days": EVERY_DAY, "from": clock_time(at), "to": clock_time(at + 20)}
        for at in range(0, 50 * 28, 28)
    ],
    "closed": [str(date.today() - timedelta(days=2 * n)) for n in range(1000)],
}


def call(path, body=None, method=None):
    with timed(path):
        return server.call(token, path, body, method)


def emptied_now():
    return {"stage": "emptied", "scanned_at": datetime.now(timezone.utc).isoformat()}


def check_reports():
    assert call(f"{loop}/stock")["delivered"]["parts"] == 10**12
    whole_trip = call(f"{loop}/trip-times?days=366")["whole_trip"]
    assert (whole_trip["trips"], whole_trip["median_seconds"]) == (TRIPS, 36_000)

    # 600 bins are always away, one is at the line, and one is spare.
    advice = call(f"{loop}/recommendation?days=366")
    assert (advice["action"], advice["recommended_bins"]) == ("reduce", 602), advice
    assert call(f"{factory}/recommendations?days=366")["items"] == [advice]


def check_calendars():
    # A line that always works and never waited needs just as many by its calendar. With one bin,
    # it would stop for the whole of each trip.
    calendar = call(f"{factory}/calendars", {**ALWAYS, "time_zone": "Europe/Berlin"})["id"]
    call(loop, {"calendar_id": calendar}, "PATCH")
    paced = call(f"{loop}/recommendation?days=366&bins=1")
    assert (paced["action"], paced["recommended_bins"]) == ("reduce", 602), paced
    assert (paced["real_waiting_seconds"], paced["emptied_off_hours"]) == (0, 0), paced
    assert paced["replays"][0] == {"bins": 1, "waits": TRIPS, "waiting_seconds": TRIPS * 36_000}

    # This calendar is wrong for the line, which shows, and leads to no further reduction.
    call(f"{factory}/calendars/{calendar}", LARGEST, "PATCH")
    paced = call(f"{loop}/recommendation?days=366")
    assert paced["recommended_bins"] >= 602 and paced["emptied_off_hours"] > TRIPS / 2, paced
    assert call(f"{factory}/recommendations?days=366")["items"] == [paced]
    call(loop, {"calendar_id": None}, "PATCH")


def check_strays():
    # 10 strays were away at once in the replay, and 24 in the second count.
    load(STRAYS)
    advice = call(f"{loop}/recommendation?days=366")
    assert (advice["recommended_bins"], advice["kept_for_strays"]) == (626, 14), advice
    for n in range(200):
        server.call(token, f"{factory}/cards/stray-{n}/retire", {})
    assert call(f"{factory}/recommendations?days=366")["items"] == [{**advice, "missing_bins": 0}]


def check_repeats():
    load(REPEATS)
    latest = call(f"{factory}/cards/bin-0/scans")["items"][0]
    again = {"stage": "emptied", "scanned_at": latest["scanned_at"]}
    assert call(f"{factory}/cards/bin-0/scans", again)["outcome"] == "repeated"


def check_overtaking():
    # The newest bins are used first, so they overtake all but those in their own batch.
    for n in range(3):
        assert call(f"{factory}/cards/bin-{n}/scans", emptied_now())["outcome"] == "ordered"
    assert call(f"{loop}/stock")["missing"] == 992
    assert len(call(f"{factory}/missing")["items"]) == 200
    assert len(call(f"{factory}/refills?status=open")["items"]) == 3


def check_reduction():
    # The rest are emptied together, later than those three, and one call retires all but one card.
    scan = emptied_now()
    rest = [f"bin-{n}" for n in range(999, 2, -1)]
    for code in rest:
        server.call(token, f"{factory}/cards/{code}/scans", scan)
    reduced = call(f"{loop}/reduce", {"bins": 1})
    assert reduced == {"retired": sorted(rest) + ["bin-2", "bin-1"], "bins_in_use": 1}, reduced
    refills = call(f"{factory}/refills?status=open")["items"]
    assert [refill["card_code"] for refill in refills] == ["bin-0"]


with running() as server:
    factory, token = server.add_factory()
    loop = server.add_loop(token, factory, parts_per_bin=10**9)
    load(HISTORY)

    # Each of these goes on from where the last one left the loop.
    check_reports()
    check_calendars()
    check_strays()
    check_repeats()
    check_overtaking()
    check_reduction()
