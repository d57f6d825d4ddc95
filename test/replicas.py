#!/usr/bin/env python3
"""Two replicas share 300 books, all with a gap. One is killed mid-fetch, and the other finishes."""
import threading
from concurrent.futures import ThreadPoolExecutor

from harness import RecoveryServer, Replica, wait_for
from wire import level, modify, order, snapshot

INSTRUMENTS = [f"I{number}" for number in range(300)]
may_answer = threading.Event()


def snapshot_of(instrument):
    may_answer.wait(60)
    return snapshot(instrument, 3, [order(1, 7)])


def numbered(*sequences):
    """Message n adds 10^n, so the quantity's digits count how often each was applied."""
    return [modify(n, 1, 10**n) for n in sequences]


def send_to_all(replicas, messages):
    with ThreadPoolExecutor(8) as pool:
        calls = [pool.submit(r.send, name, messages) for name in INSTRUMENTS for r in replicas]
        for call in calls:
            call.result()


with RecoveryServer(snapshot_of) as recovery, Replica(0, recovery) as doomed:
    doomed.send(INSTRUMENTS[0], numbered(2))
    wait_for("the first replica's fetch", lambda: recovery.asked)
    with Replica(1, recovery) as survivor:
        send_to_all([doomed, survivor], numbered(2, 3, 4))
        assert len(survivor.resyncs()) == len(INSTRUMENTS)
        doomed.kill()
        may_answer.set()

        for sequence in range(5, 10):  # These race the ends of the resyncs.
            send_to_all([survivor, survivor], numbered(sequence))

        wait_for("every book to be live", lambda: not survivor.resyncs())
        assert recovery.asked.count(INSTRUMENTS[0]) >= 2
        for name in INSTRUMENTS:
            status, depth = survivor.depth(name)
            assert status == 200 and depth["sequence"] == 9, depth
            assert depth["bids"] == [level(1_111_110_007)], depth
