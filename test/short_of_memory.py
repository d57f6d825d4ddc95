#!/usr/bin/env python3
"""Gives a replica a snapshot that's allowed, but that doesn't fit in its memory."""
import os

from harness import RecoveryServer, Replica, wait_for
from wire import delete, ladder, level, snapshot

os.environ["STET_MEMORY"] = "96M"
with RecoveryServer() as recovery, Replica(0, recovery) as replica:
    recovery.offer(snapshot("BIG", 2, ladder(500_000)))
    replica.send("BIG", [delete(3, 1)])
    wait_for("two failures", lambda: replica.resyncs()[0]["failed_fetches"] >= 2, seconds=45)
    assert "memory" in replica.resyncs()[0]["last_failure"], replica.resyncs()

    recovery.offer(snapshot("BIG", 2, ladder(2)))
    wait_for("a smaller snapshot", lambda: not replica.resyncs())
    assert replica.depth("BIG")[1]["bids"] == [level(1, price=0)]
