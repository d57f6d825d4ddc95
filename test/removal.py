#!/usr/bin/env python3
"""One replica removes a book and begins the next, while another is fetching for the first."""
import queue
import time

from harness import Replica, recovery_server, wait_for

fetches = queue.Queue()  # Each is a queue of its own, which waits for that fetch's snapshot.
BID = {"order_id": 1, "side": "bid", "price": 100, "quantity": 5}
ASK = {"order_id": 2, "side": "ask", "price": 101, "quantity": 8}


def snapshot_of(instrument):
    answer = queue.Queue()
    fetches.put(answer)
    sequence, orders = answer.get(timeout=60)
    return {"instrument": instrument, "sequence": sequence, "orders": orders}


with recovery_server(snapshot_of) as url, Replica(0, url) as first:
    first.send("OLD", [{"type": "delete", "sequence": 3, "order_id": 1}])
    old_fetch = fetches.get(timeout=60)
    with Replica(1, url) as second:
        assert second.remove("OLD") == 204
        assert first.depth("OLD")[0] == 404 and not first.resyncs()

        receipt = second.send("OLD", [{"type": "add", "sequence": 2, **ASK}])
        assert receipt == {"status": "resyncing", "session": 0, "sequence": 0}
        new_fetch = fetches.get(timeout=60)
        old_fetch.put((500, []))
        time.sleep(1)
        assert [(book["sequence"], book["failed_fetches"]) for book in first.resyncs()] == [(0, 0)]

        new_fetch.put((1, [BID]))
        wait_for("the new book", lambda: not first.resyncs())
        depth = first.depth("OLD")[1]
        assert depth.pop("age_ms") >= 1_000  # A snapshot doesn't count as hearing from the feed.
        assert depth == {
            "instrument": "OLD",
            "session": 0,
            "sequence": 2,
            "bids": [{"price": 100, "quantity": 5}],
            "asks": [{"price": 101, "quantity": 8}],
        }
