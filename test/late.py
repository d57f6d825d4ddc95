#!/usr/bin/env python3
"""Late messages go to one replica and the rest to another, up to the most that can wait."""
import random
import time
from concurrent.futures import ThreadPoolExecutor

from harness import Replica, recovery_server

MAX_WAITING = 10_000
ASK = {"order_id": 2, "side": "ask", "price": 101, "quantity": 8}
BID = {"order_id": 1, "side": "bid", "price": 90, "quantity": 4}


def add(sequence):
    """Each has a level of its own."""
    order = {"order_id": sequence, "side": "ask", "price": sequence, "quantity": sequence}
    return {"type": "add", "sequence": sequence, **order}


def asks_up_to(last):
    return [{"price": sequence, "quantity": sequence} for sequence in range(1, last + 1)]


def receipt(status, sequence, session=0):
    return {"status": status, "session": session, "sequence": sequence}


with recovery_server(lambda _: None) as url, Replica(0, url) as first, Replica(1, url) as second:
    early, late = {"type": "add", "sequence": 2, **ASK}, {"type": "add", "sequence": 1, **BID}
    assert first.send("NEW", [early], session=8) == receipt("resyncing", 0, 8)
    assert second.send("NEW", [late], session=8) == receipt("live", 2, 8)
    for replica in [first, second]:
        depth = replica.depth("NEW")[1]
        assert depth["bids"] == [{"price": 90, "quantity": 4}], depth
        assert depth["asks"] == [{"price": 101, "quantity": 8}], depth

    for start in range(1_001, MAX_WAITING, 1_000):
        first.send("FULL", [add(sequence) for sequence in range(start, start + 1_000)])
    began = time.monotonic()
    last_batch = [add(sequence) for sequence in range(1, 1_001)]
    assert second.send("FULL", last_batch) == receipt("live", MAX_WAITING)
    print(f"the most that can wait: {time.monotonic() - began:.2f} s")
    assert first.depth("FULL", MAX_WAITING)[1]["asks"] == asks_up_to(MAX_WAITING)

    # Eight connections send each book's messages and heartbeats, in no order and to either replica.
    names, last, rng = [f"I{number}" for number in range(10)], 50, random.Random(1)
    batches = [(name, [add(n)], n) for name in names for n in range(1, last + 1)]
    batches += [(name, [], n) for name in names for n in range(0, last + 1, 5)]
    rng.shuffle(batches)
    with ThreadPoolExecutor(8) as pool:
        calls = [
            pool.submit(rng.choice([first, second]).send, name, messages, last_sequence=sent)
            for name, messages, sent in batches
        ]
        for call in calls:
            call.result()

    assert not first.resyncs()
    for name in names:
        assert second.depth(name, last)[1]["asks"] == asks_up_to(last)
