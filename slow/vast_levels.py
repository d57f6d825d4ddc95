#!/usr/bin/env python3
"""A late batch ends a resync whose waiting messages' levels hold two million orders."""
import time

import find_test
from harness import RecoveryServer, Replica
from wire import add, level, modify, order, receipt

ORDERS, PRICES = 2_000_000, 10_000

with RecoveryServer() as recovery, Replica(0, recovery) as replica:
    for first in range(0, ORDERS, 1_000):
        adds = [add(n + 1, order(n, 1, price=n % PRICES)) for n in range(first, first + 1_000)]
        assert replica.send("VAST", adds) == receipt("live", first + 1_000)

    late, *waiting = [modify(ORDERS + 1 + n, n, 1) for n in range(PRICES)]
    for at in range(0, len(waiting), 1_000):
        assert replica.send("VAST", waiting[at : at + 1_000]) == receipt("resyncing", ORDERS)

    for which in ["the late batch", "its repeat"]:
        began = time.monotonic()
        assert replica.send("VAST", [late]) == receipt("live", ORDERS + PRICES)
        print(f"{which}: {time.monotonic() - began:.2f} s")

    bids = replica.depth("VAST", PRICES)[1]["bids"]
    assert bids == [level(201, price=price) for price in reversed(range(PRICES))]
