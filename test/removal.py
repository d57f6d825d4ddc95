#!/usr/bin/env python3
"""One replica removes a book and begins the next, while another is fetching for the first."""
import queue
import time

from harness import RecoveryServer, Replica, wait_for
from wire import ASK, BID, add, delete, level, receipt, snapshot

fetches = queue.Queue()  # Each is a queue of its own, which waits for that fetch's snapshot.


def snapshot_of(instrument):
    answer = queue.Queue()
    fetches.put(answer)
    sequence, orders = answer.get(timeout=60)
    return snapshot(instrument, sequence, orders)


with RecoveryServer(snapshot_of) as recovery, Replica(0, recovery) as first:
    first.send("OLD", [delete(3, 1)])
    old_fetch = fetches.get(timeout=60)
    with Replica(1, recovery) as second:
        assert second.remove("OLD") == 204
        assert first.depth("OLD")[0] == 404 and not first.resyncs()

        assert second.send("OLD", [add(2, ASK)]) == receipt("resyncing", 0)
        new_fetch = fetches.get(timeout=60)
        old_fetch.put((500, []))
        time.sleep(1)
        assert [(book["sequence"], book["failed_fetches"]) for book in first.resyncs()] == [(0, 0)]

        new_fetch.put((1, [BID]))
        wait_for("the new book", lambda: not first.resyncs())
        depth = first.depth("OLD")[1]
        assert depth.pop("age_ms") >= 1_000  # A snapshot doesn't count as hearing from the feed.
        assert depth == {
            "instrument": "OLD",
            "session": 0,
            "sequence": 2,
            "bids": [level(5, price=100)],
            "asks": [level(8, price=101)],
        }
