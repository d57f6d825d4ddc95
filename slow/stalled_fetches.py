#!/usr/bin/env python3
"""Healthy books resync beside fetches that nobody needs, and beside sixty books whose fetches hang."""
import itertools
import threading
import time

import find_test
from harness import RecoveryServer, Replica, wait_for
from wire import add, level, modify, order, snapshot

STUCK = [f"STUCK{number}" for number in range(60)]
recovered = threading.Event()
healthy = (f"REAL{number}" for number in itertools.count())


def snapshot_of(instrument):
    if not recovered.is_set():
        time.sleep(0.5 if instrument.startswith("REAL") else 12)
    return snapshot(instrument, 3, [order(1, 7)])


def send_one(replica, instrument, sequence):
    replica.send(instrument, [add(1, order(1, 5)) if sequence == 1 else modify(sequence, 1, 1)])


def lose_message(replica):
    instrument = next(healthy)
    for sequence in [1, 3]:
        send_one(replica, instrument, sequence)
    return instrument


def expect_live(replica, instrument, sequence, quantity):
    wait_for(instrument, lambda: replica.depth(instrument)[0] == 200, seconds=2)
    depth = replica.depth(instrument)[1]
    assert (depth["sequence"], depth["bids"]) == (sequence, [level(quantity)]), depth


def failures(replica):
    listed = {book["instrument"]: book["failed_fetches"] for book in replica.resyncs()}
    return [listed[instrument] for instrument in STUCK]


with RecoveryServer(snapshot_of) as recovery:
    with Replica(0, recovery) as replica:
        for sequence in [1, *(n for pair in range(2, 21, 2) for n in [pair + 1, pair])]:
            send_one(replica, "STALL", sequence)
            time.sleep(0.05)
        expect_live(replica, lose_message(replica), 3, 7)
        time.sleep(15)
        expect_live(replica, "STALL", 21, 25)
        assert not replica.resyncs()

        for instrument in STUCK:
            send_one(replica, instrument, 3)
        wait_for("sixty failures", lambda: all(failures(replica)), seconds=120)
        for _ in range(3):
            expect_live(replica, lose_message(replica), 3, 7)

        before, deadline = failures(replica), time.monotonic() + 120
        while not all(now > then for now, then in zip(failures(replica), before)):
            assert time.monotonic() < deadline, "a retry was starved"
            lose_message(replica)
            time.sleep(0.25)

    recovered.set()
    with Replica(0, recovery) as restarted:
        time.sleep(40)  # Both queues have to run with no request to wake the replica.
        assert not restarted.resyncs()
        for instrument in STUCK:
            expect_live(restarted, instrument, 3, 7)
