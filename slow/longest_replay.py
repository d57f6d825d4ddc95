#!/usr/bin/env python3
"""Replays the most messages that a resync allows. It needs PROGRAM, PORT and an empty DATABASE_URL."""
import pathlib
import sys

sys.path.insert(0, str(pathlib.Path(__file__).resolve().parent.parent / "test"))
from harness import Replica, recovery_server, wait_for

MAX_REPLAYED = 500_000
snapshots = {}


def offer(sequence):
    order = {"order_id": 1, "side": "bid", "price": 5, "quantity": 7}
    snapshots["LONG"] = {"instrument": "LONG", "sequence": sequence, "orders": [order]}


messages = [
    {"type": "modify", "sequence": sequence, "order_id": 1, "quantity_change": 1}
    for sequence in range(2, MAX_REPLAYED + 3)
]

with recovery_server(snapshots.get) as url, Replica(0, url) as replica:
    for at in range(0, len(messages), 1_000):
        replica.send("LONG", messages[at : at + 1_000])

    offer(1)
    wait_for("a refusal", lambda: "too many messages" in replica.resyncs()[0]["last_failure"])
    offer(2)
    wait_for("the replay", lambda: not replica.resyncs())
    assert replica.depth("LONG")[1]["bids"] == [{"price": 5, "quantity": 7 + MAX_REPLAYED}]
