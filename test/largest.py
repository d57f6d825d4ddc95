#!/usr/bin/env python3
"""Runs the largest snapshot, batch, depth, removal and change of session through the built program."""
import time

from harness import Replica, recovery_server, wait_for

ORDERS = 500_000  # This snapshot is just under 32 MiB.
snapshots = {}


def offer(instrument, sequence, prices):
    orders = [
        {"order_id": order_id, "side": "bid", "price": price, "quantity": 1}
        for order_id, price in enumerate(prices)
    ]
    snapshots[instrument] = {"instrument": instrument, "sequence": sequence, "orders": orders}


def batch(first):
    return [
        {"type": "modify", "sequence": first + at, "order_id": at, "quantity_change": 1}
        for at in range(1_000)
    ]


def await_live(replica, what):
    began = time.monotonic()
    wait_for(what, lambda: not replica.resyncs())
    print(f"{what}: {time.monotonic() - began:.1f} s")


with recovery_server(snapshots.get) as url, Replica(0, url) as replica:
    offer("BIG", 1, range(ORDERS))
    replica.send("BIG", batch(2))
    await_live(replica, "a level for each order")
    assert replica.send("BIG", batch(1_002)) == {"status": "live", "session": 0, "sequence": 2_001}
    bids = replica.depth("BIG", 10_000)[1]["bids"]
    assert bids == [{"price": ORDERS - 1 - at, "quantity": 1} for at in range(10_000)]

    offer("BIG", 2_002, [-1] * ORDERS)
    replica.send("BIG", batch(2_003))
    await_live(replica, "every order moved to one level")
    assert replica.send("BIG", batch(3_003)) == {"status": "live", "session": 0, "sequence": 4_002}
    assert replica.depth("BIG")[1]["bids"] == [{"price": -1, "quantity": ORDERS + 2_000}]

    began = time.monotonic()
    assert replica.remove("BIG") == 204
    print(f"the removal: {time.monotonic() - began:.1f} s")
    add = {"type": "add", "sequence": 1, "order_id": 0, "side": "bid", "price": -1, "quantity": 3}
    assert replica.send("BIG", [add]) == {"status": "live", "session": 0, "sequence": 1}
    assert replica.depth("BIG")[1]["bids"] == [{"price": -1, "quantity": 3}]

    offer("BIG", 2, range(ORDERS))
    replica.send("BIG", [], last_sequence=2)
    await_live(replica, "a resync after a heartbeat")
    began = time.monotonic()
    adds = [{**add, "sequence": at + 1, "order_id": at} for at in range(1_000)]
    receipt = replica.send("BIG", adds, session=10**15, last_sequence=1_000)
    print(f"the new session: {time.monotonic() - began:.1f} s")
    assert receipt == {"status": "live", "session": 10**15, "sequence": 1_000}
    assert replica.depth("BIG")[1]["bids"] == [{"price": -1, "quantity": 3_000}]
