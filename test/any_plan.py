#!/usr/bin/env python3
"""A busy loop's reports are quick and right, however small Postgres expects that loop to be.

It's misled by a plan that it keeps for all loops, and by statistics from before the loop was busy.
Both are tried here, in databases of several shapes.
"""
from support.service import ALWAYS, load, running, timed

# How many factories there are, and how many loops each has.
SHAPES = [(1, 1000), (20, 10), (100, 1), (200, 10), (600, 1)]
TRIPS = 60_000

RESET = """
alter table card set (autovacuum_enabled = false);
alter table refill set (autovacuum_enabled = false), disable trigger user;
truncate parts_loop, card, refill, scan restart identity;
insert into factory (id, name) select n, 'Small' from generate_series(2, 600) n on conflict do nothing
"""

# The first factory's loops come last, and the very last is to be the busy one.
SMALL_LOOPS = """
insert into parts_loop (factory_id, part, station, parts_per_bin)
select factory, 'part-' || n, 'Press 1', 10
from generate_series({factories}, 1, -1) factory, generate_series(1, {loops}) n order by factory desc;

insert into card (factory_id, loop_id, code, stage, since)
select factory_id, id, id || '-' || n, 'delivered', now() from parts_loop, generate_series(0, 4) n;

insert into refill (factory_id, loop_id, card_code, is_first_fill, emptied_at, delivered_at)
select factory_id, loop_id, code, false, at - interval '1 hour', at
from card, generate_series(1, 2) n, lateral (select now() - n * interval '100 days' as at) delivery;
analyze factory, account, parts_loop, card, refill
"""

# It gets 1,000 more cards, of which 900 are away and 100 of those missing, and a trip every 30 s.
BUSY_LOOP = """
insert into card (factory_id, loop_id, code, stage, since, overtaken, first_overtaken_at)
select 1, {busy}, 'bin-' || n, case when n < 900 then 'emptied' else 'delivered' end, now(),
       case when n < 100 then 3 else 0 end, case when n < 100 then now() end
from generate_series(0, 999) n;

insert into refill (factory_id, loop_id, card_code, is_first_fill, emptied_at)
select factory_id, loop_id, code, false, since from card where stage = 'emptied';

insert into refill (factory_id, loop_id, card_code, is_first_fill, emptied_at, delivered_at)
select 1, {busy}, 'bin-' || n % 1000, false, at - interval '1 hour', at
from generate_series({trips}, 1, -1) n, lateral (select now() - n * interval '30 s' as at) delivery
"""


def check_reports(server, busy, situation):
    def report(path):
        with timed(f"{path}, with {situation},", limit=1):
            return server.call(token, factory + path)

    assert report(f"/loops/{busy}/stock")["missing"] == 100
    assert report(f"/loops/{busy}/trip-times")["whole_trip"]["trips"] == TRIPS
    for calendar_id in (None, calendar):
        server.call(token, f"{factory}/loops/{busy}", {"calendar_id": calendar_id}, "PATCH")
        advice = report(f"/loops/{busy}/recommendation")
        assert (advice["bins_consumed"], advice["recommended_bins"]) == (TRIPS + 900, 902), advice


with (
    running(0, "plan_cache_mode=force_generic_plan") as kept,
    running(1, "plan_cache_mode=force_custom_plan") as fresh,
):
    factory, token = kept.add_factory()
    calendar = kept.call(token, f"{factory}/calendars", ALWAYS)["id"]
    for factories, loops in SHAPES:
        busy = factories * loops
        load(RESET)
        load(SMALL_LOOPS.format(factories=factories, loops=loops))
        load(BUSY_LOOP.format(busy=busy, trips=TRIPS))
        for statistics in ("old", "new"):
            if statistics == "new":
                load("analyze card, refill")
            for plan, server in (("kept", kept), ("fresh", fresh)):
                shape = f"{factories} factories of {loops} loops"
                check_reports(server, busy, f"{shape}, {statistics} statistics and a {plan} plan")
