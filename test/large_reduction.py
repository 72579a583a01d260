#!/usr/bin/env python3
"""A reduction of 17,000 empty cards with the longest codes is retried under its key."""
from support.service import load, running

CARDS = """
with added as (
  insert into card (factory_id, loop_id, code, stage, since)
  select factory_id, id, lpad(n::text, 64, '0'), 'emptied', now()
  from parts_loop, generate_series(0, 16999) n
  returning *)
insert into refill (factory_id, loop_id, card_code, is_first_fill, emptied_at)
select factory_id, loop_id, code, true, since from added;
analyze card, refill
"""

with running() as server:
    factory, token = server.add_factory()
    loop = server.add_loop(token, factory)
    load(CARDS)

    first = server.call(token, f"{loop}/reduce", {"bins": 1}, key="bolts-down-to-one")
    assert server.call(token, f"{loop}/reduce", {"bins": 1}, key="bolts-down-to-one") == first
    assert first == {"retired": [f"{n:064}" for n in range(1000)], "bins_in_use": 16_000}
    assert server.call(token, f"{loop}/stock")["bins"] == 16_000
