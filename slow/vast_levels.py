#!/usr/bin/env python3
"""A late batch ends a resync whose waiting messages' levels hold two million orders."""
import time

from timing import Replica, recovery_server, send_next

ORDERS, PRICES = 2_000_000, 10_000

with recovery_server(lambda _: None) as url, Replica(0, url) as replica:
    for first in range(0, ORDERS, 1_000):
        adds = [
            {"type": "add", "order_id": n, "side": "bid", "price": n % PRICES, "quantity": 1}
            for n in range(first, first + 1_000)
        ]
        send_next(replica, "VAST", first, adds)

    late, *waiting = [
        {"type": "modify", "sequence": ORDERS + 1 + n, "order_id": n, "quantity_change": 1}
        for n in range(PRICES)
    ]
    for at in range(0, len(waiting), 1_000):
        receipt = replica.send("VAST", waiting[at : at + 1_000])
        assert receipt == {"status": "resyncing", "session": 0, "sequence": ORDERS}

    for which in ["the late batch", "its repeat"]:
        began = time.monotonic()
        assert replica.send("VAST", [late]) == {"status": "live", "session": 0, "sequence": ORDERS + PRICES}
        print(f"{which}: {time.monotonic() - began:.2f} s")

    bids = replica.depth("VAST", PRICES)[1]["bids"]
    assert bids == [{"price": price, "quantity": 201} for price in reversed(range(PRICES))]
