#!/usr/bin/env python3
"""Two copies of the server share a database, and each scan or reduction goes to both at once."""
from collections import Counter
from concurrent.futures import ThreadPoolExecutor
from datetime import datetime, timedelta, timezone

from support.service import running

CODES = [f"bin-{n}" for n in range(10)]
LAPS = 3
start = datetime.now(timezone.utc) - timedelta(days=1)

with running(0) as one, running(1) as other, ThreadPoolExecutor(8) as pool:
    factory, token = one.add_factory()
    loop = one.add_loop(token, factory)
    for code in CODES:
        card = {"code": code, "stage": "delivered", "since": start.isoformat()}
        one.call(token, f"{loop}/cards", card)

    for step, stage in enumerate(["emptied", "collected", "filled", "delivered"] * LAPS):
        scan = {"stage": stage, "scanned_at": (start + timedelta(hours=step + 1)).isoformat()}
        replies = [
            pool.submit(server.call, token, f"{factory}/cards/{code}/scans", scan)
            for code in CODES
            for server in (one, other)
        ]
        outcomes = Counter(reply.result()["outcome"] for reply in replies)
        first = "ordered" if stage == "emptied" else "moved"
        assert outcomes == {first: len(CODES), "repeated": len(CODES)}, outcomes
        assert other.call(token, f"{loop}/stock")[stage]["bins"] == len(CODES)

    refills = other.call(token, f"{factory}/refills")["items"]
    assert Counter(refill["card_code"] for refill in refills) == {code: LAPS for code in CODES}

    # Every bin is empty, so only the number that's asked for holds a reduction back.
    scan = {"stage": "emptied", "scanned_at": (start + timedelta(hours=20)).isoformat()}
    for code in CODES:
        one.call(token, f"{factory}/cards/{code}/scans", scan)

    for taken, code in enumerate(CODES[:-1], 1):
        bins = len(CODES) - taken
        replies = [
            pool.submit(server.call, token, f"{loop}/reduce", {"bins": bins})
            for server in (one, other) * 4
        ]
        assert sorted(reply.result()["retired"] for reply in replies) == [[]] * 7 + [[code]]
        assert all(reply.result()["bins_in_use"] == bins for reply in replies)
        assert other.call(token, f"{loop}/stock")["bins"] == bins
