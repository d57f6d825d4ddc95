#!/usr/bin/env python3
"""Runs the largest snapshot, batch, depth, removal and change of session through the built program."""
import time

from harness import RecoveryServer, Replica, wait_for
from wire import add, ladder, level, modify, order, receipt, snapshot

ORDERS = 500_000  # This snapshot is just under 32 MiB.


def batch(first):
    return [modify(first + at, at, 1) for at in range(1_000)]


def await_live(replica, what):
    began = time.monotonic()
    wait_for(what, lambda: not replica.resyncs())
    print(f"{what}: {time.monotonic() - began:.1f} s")


with RecoveryServer() as recovery, Replica(0, recovery) as replica:
    recovery.offer(snapshot("BIG", 1, ladder(ORDERS)))
    replica.send("BIG", batch(2))
    await_live(replica, "a level for each order")
    assert replica.send("BIG", batch(1_002)) == receipt("live", 2_001)
    bids = replica.depth("BIG", 10_000)[1]["bids"]
    assert bids == [level(1, price=ORDERS - 1 - at) for at in range(10_000)]

    recovery.offer(snapshot("BIG", 2_002, [order(n, 1, price=-1) for n in range(ORDERS)]))
    replica.send("BIG", batch(2_003))
    await_live(replica, "every order moved to one level")
    assert replica.send("BIG", batch(3_003)) == receipt("live", 4_002)
    assert replica.depth("BIG")[1]["bids"] == [level(ORDERS + 2_000, price=-1)]

    began = time.monotonic()
    assert replica.remove("BIG") == 204
    print(f"the removal: {time.monotonic() - began:.1f} s")
    assert replica.send("BIG", [add(1, order(0, 3, price=-1))]) == receipt("live", 1)
    assert replica.depth("BIG")[1]["bids"] == [level(3, price=-1)]

    recovery.offer(snapshot("BIG", 2, ladder(ORDERS)))
    replica.send("BIG", [], last_sequence=2)
    await_live(replica, "a resync after a heartbeat")
    began = time.monotonic()
    adds = [add(at + 1, order(at, 3, price=-1)) for at in range(1_000)]
    replaced = replica.send("BIG", adds, session=10**15, last_sequence=1_000)
    print(f"the new session: {time.monotonic() - began:.1f} s")
    assert replaced == receipt("live", 1_000, session=10**15)
    assert replica.depth("BIG")[1]["bids"] == [level(3_000, price=-1)]
