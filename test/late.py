#!/usr/bin/env python3
"""Late messages go to one replica and the rest to another, up to the most that can wait."""
import random
import time
from concurrent.futures import ThreadPoolExecutor

from harness import RecoveryServer, Replica
from wire import ASK, add, level, order, receipt

MAX_WAITING = 10_000


def own_ask(sequence):
    """Adds an ask at a level of its own."""
    return add(sequence, order(sequence, sequence, "ask", price=sequence))


def asks_up_to(last):
    return [level(sequence, price=sequence) for sequence in range(1, last + 1)]


with RecoveryServer() as recovery, Replica(0, recovery) as first, Replica(1, recovery) as second:
    early, late = add(2, ASK), add(1, order(1, 4, price=90))
    assert first.send("NEW", [early], session=8) == receipt("resyncing", 0, session=8)
    assert second.send("NEW", [late], session=8) == receipt("live", 2, session=8)
    for replica in [first, second]:
        depth = replica.depth("NEW")[1]
        assert depth["bids"] == [level(4, price=90)], depth
        assert depth["asks"] == [level(8, price=101)], depth

    for start in range(1_001, MAX_WAITING, 1_000):
        first.send("FULL", [own_ask(sequence) for sequence in range(start, start + 1_000)])
    began = time.monotonic()
    last_batch = [own_ask(sequence) for sequence in range(1, 1_001)]
    assert second.send("FULL", last_batch) == receipt("live", MAX_WAITING)
    print(f"the most that can wait: {time.monotonic() - began:.2f} s")
    assert first.depth("FULL", MAX_WAITING)[1]["asks"] == asks_up_to(MAX_WAITING)

    # Eight connections send each book's messages and heartbeats, in no order and to either replica.
    names, last, rng = [f"I{number}" for number in range(10)], 50, random.Random(1)
    batches = [(name, [own_ask(n)], n) for name in names for n in range(1, last + 1)]
    batches += [(name, [], n) for name in names for n in range(0, last + 1, 5)]
    rng.shuffle(batches)
    with ThreadPoolExecutor(8) as pool:
        calls = [
            pool.submit(rng.choice([first, second]).send, name, messages, last_sequence=sent)
            for name, messages, sent in batches
        ]
        for call in calls:
            call.result()

    assert not first.resyncs()
    for name in names:
        assert second.depth(name, last)[1]["asks"] == asks_up_to(last)
