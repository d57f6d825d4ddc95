#!/usr/bin/env python3
"""Two replicas share 300 books, all with a gap. One is killed mid-fetch, and the other finishes."""
import threading
from concurrent.futures import ThreadPoolExecutor

from harness import Replica, recovery_server, wait_for

INSTRUMENTS = [f"I{number}" for number in range(300)]
may_answer = threading.Event()
asked = []


def snapshot_of(instrument):
    asked.append(instrument)
    may_answer.wait(60)
    order = {"order_id": 1, "side": "bid", "price": 10, "quantity": 7}
    return {"instrument": instrument, "sequence": 3, "orders": [order]}


def numbered(*sequences):
    """Message n adds 10^n, so the quantity's digits count how often each was applied."""
    return [
        {"type": "modify", "sequence": n, "order_id": 1, "quantity_change": 10**n} for n in sequences
    ]


def send_to_all(replicas, messages):
    with ThreadPoolExecutor(8) as pool:
        calls = [pool.submit(r.send, name, messages) for name in INSTRUMENTS for r in replicas]
        for call in calls:
            call.result()


with recovery_server(snapshot_of) as url, Replica(0, url) as doomed:
    doomed.send(INSTRUMENTS[0], numbered(2))
    wait_for("the first replica's fetch", lambda: asked)
    with Replica(1, url) as survivor:
        send_to_all([doomed, survivor], numbered(2, 3, 4))
        assert len(survivor.resyncs()) == len(INSTRUMENTS)
        doomed.kill()
        may_answer.set()

        for sequence in range(5, 10):  # These race the ends of the resyncs.
            send_to_all([survivor, survivor], numbered(sequence))

        wait_for("every book to be live", lambda: not survivor.resyncs())
        assert asked.count(INSTRUMENTS[0]) >= 2
        for name in INSTRUMENTS:
            status, depth = survivor.depth(name)
            assert status == 200 and depth["sequence"] == 9, depth
            assert depth["bids"] == [{"price": 10, "quantity": 1_111_110_007}], depth
