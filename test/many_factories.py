#!/usr/bin/env python3
"""A busy loop shares its database with 599 small factories, and its reports stay quick.

Postgres may keep a statement's plan from the sixth time that a connection runs it.
"""
import http.client
import json

from support.service import ALWAYS, load, running, timed

# The first loop has 1,000 cards and a trip for each minute of a year, and the rest have 10 and 50.
HISTORY = """
insert into parts_loop (factory_id, part, station, parts_per_bin)
select id, 'M8', 'Press 1', 10 from factory order by id;

insert into card (factory_id, loop_id, code, stage, since)
select factory_id, id, 'bin-' || n, 'delivered', now()
from parts_loop, generate_series(0, case id when 1 then 999 else 9 end) n;

alter table refill disable trigger user;
insert into refill (factory_id, loop_id, card_code, is_first_fill, emptied_at, delivered_at)
select factory_id, id, 'bin-' || n % cards, false, at - interval '1 hour', at
from parts_loop,
     lateral (select case id when 1 then 1000 else 10 end as cards,
                     case id when 1 then 525600 else 50 end as trips) size,
     generate_series(1, trips) n,
     lateral (select now() - n * (interval '365 days' / trips) as at) delivery
order by at;
alter table refill enable trigger user;
analyze factory, account, parts_loop, card, refill, scan, calendar
"""

with running() as server:
    factories = [server.add_factory() for _ in range(600)]
    load(HISTORY)
    connection = http.client.HTTPConnection("127.0.0.1", server.port, timeout=60)

    def ask(loop, route):
        factory, token = factories[loop - 1]
        path = factory + route.format(loop)
        with timed(path, limit=1):
            connection.request("GET", path, headers={"Authorization": f"Bearer {token}"})
            reply = connection.getresponse()
            body = json.load(reply)
        assert reply.status == 200, (path, reply.status)
        return body["items"][0] if "items" in body else body

    def ask_in_turn(route):
        replies = [ask(1, route) for _ in range(20)]
        for _ in range(30):
            ask(2, route)
        replies.append(ask(1, route))

        # 60 bins are always away. The period moves on with the clock, and loses a trip each minute.
        for reply in replies:
            advice = (reply["action"], reply["bins_in_use"], reply["recommended_bins"])
            assert advice == ("reduce", 1000, 62), reply
            assert 43_190 <= reply["finished_trips"] == reply["bins_consumed"] <= 43_200, reply
            assert [run["bins"] for run in reply["replays"] if run["waits"]] == [60], reply

    routes = ["/loops/{}/recommendation", "/recommendations"]
    for route in routes:
        ask_in_turn(route)

    for loop, (factory, token) in enumerate(factories[:2], 1):
        calendar = server.call(token, f"{factory}/calendars", ALWAYS)["id"]
        server.call(token, f"{factory}/loops/{loop}", {"calendar_id": calendar}, "PATCH")
    for route in routes:
        ask_in_turn(route)
