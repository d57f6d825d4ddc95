#!/usr/bin/env python3
"""Replays the most messages that a resync allows."""
import find_test
from harness import RecoveryServer, Replica, wait_for
from wire import level, modify, order, snapshot

MAX_REPLAYED = 500_000
ORDERS = [order(1, 7, price=5)]
messages = [modify(sequence, 1, 1) for sequence in range(2, MAX_REPLAYED + 3)]

with RecoveryServer() as recovery, Replica(0, recovery) as replica:
    for at in range(0, len(messages), 1_000):
        replica.send("LONG", messages[at : at + 1_000])

    recovery.offer(snapshot("LONG", 1, ORDERS))
    wait_for("a refusal", lambda: "too many messages" in replica.resyncs()[0]["last_failure"])
    recovery.offer(snapshot("LONG", 2, ORDERS))
    wait_for("the replay", lambda: not replica.resyncs())
    assert replica.depth("LONG")[1]["bids"] == [level(7 + MAX_REPLAYED, price=5)]
