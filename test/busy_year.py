#!/usr/bin/env python3
"""Reports on the longest period, for a loop of 1,000 cards that empties a bin every minute."""
import os
import subprocess
import time
from datetime import datetime, timezone

from support.service import running

TRIPS = 365 * 24 * 60

# Half a million trips would take too long to scan, so they're written to the tables.
HISTORY = f"""
insert into card (factory_id, loop_id, code, stage, since)
select factory_id, id, 'bin-' || n, 'delivered', now() - (n + 1) * interval '1 minute'
from parts_loop, generate_series(0, 999) n;

alter table refill disable trigger user;
insert into refill (factory_id, loop_id, card_code, is_first_fill,
                    emptied_at, collected_at, filled_at, delivered_at)
select factory_id, id, 'bin-' || n % 1000, false,
       at - interval '10 hours', at - interval '9 hours', at - interval '2 hours', at
from parts_loop, generate_series({TRIPS - 1}, 0, -1) n,
     lateral (select now() - (n + 1) * interval '1 minute' as at) delivery;
alter table refill enable trigger user;
analyze
"""

with running() as server:
    factory, token = server.add_factory()

    def timed(path, body=None):
        began = time.monotonic()
        reply = server.call(token, factory + path, body)
        print(f"{time.monotonic() - began:6.3f} s  {path}")
        return reply

    bolts = {"part": "M8", "station": "Press 1", "parts_per_bin": 10**9}
    loop = f"/loops/{timed('/loops', bolts)['id']}"
    subprocess.run(["psql", "-Xq", os.environ["DATABASE_URL"], "-c", HISTORY], check=True)

    assert timed(f"{loop}/stock")["delivered"]["parts"] == 10**12
    whole_trip = timed(f"{loop}/trip-times?days=366")["whole_trip"]
    assert (whole_trip["trips"], whole_trip["median_seconds"]) == (TRIPS, 36_000)

    # 600 bins are always away, one is at the line, and one is spare.
    advice = timed(f"{loop}/recommendation?days=366")
    assert (advice["action"], advice["recommended_bins"]) == ("reduce", 602), advice
    assert timed("/recommendations?days=366")["items"] == [advice]

    # The newest bins are used first, so they overtake all but those in their own batch.
    for n in range(3):
        scan = {"stage": "emptied", "scanned_at": datetime.now(timezone.utc).isoformat()}
        assert timed(f"/cards/bin-{n}/scans", scan)["outcome"] == "ordered"
    assert timed(f"{loop}/stock")["missing"] == 992
    assert len(timed("/missing")["items"]) == 200
    assert len(timed("/refills?status=open")["items"]) == 3
