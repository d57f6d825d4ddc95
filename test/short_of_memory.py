#!/usr/bin/env python3
"""Gives a replica a snapshot that's allowed, but that doesn't fit in its memory."""
import os

from harness import Replica, recovery_server, wait_for

snapshots = {}


def offer(orders):
    listed = [{"order_id": n, "side": "bid", "price": n, "quantity": 1} for n in range(orders)]
    snapshots["BIG"] = {"instrument": "BIG", "sequence": 2, "orders": listed}


os.environ["STET_MEMORY"] = "96M"
with recovery_server(snapshots.get) as url, Replica(0, url) as replica:
    offer(500_000)
    replica.send("BIG", [{"type": "delete", "sequence": 3, "order_id": 1}])
    wait_for("two failures", lambda: replica.resyncs()[0]["failed_fetches"] >= 2, seconds=45)
    assert "memory" in replica.resyncs()[0]["last_failure"], replica.resyncs()

    offer(2)
    wait_for("a smaller snapshot", lambda: not replica.resyncs())
    assert replica.depth("BIG")[1]["bids"] == [{"price": 0, "quantity": 1}]
