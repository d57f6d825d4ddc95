#!/usr/bin/env python3
"""300 books change session at once, on two replicas, while a trader reads them."""
from concurrent.futures import ThreadPoolExecutor

from harness import RecoveryServer, Replica
from wire import add, level, order, receipt

INSTRUMENTS = [f"I{number}" for number in range(300)]
ORDERS = 100


def orders_of(session):
    """Both sessions use the same ids and price, so any mixture shows in the quantity."""
    return [add(n, order(n, quantity=session)) for n in range(1, ORDERS + 1)]


def session_shown(replica, instrument):
    status, depth = replica.depth(instrument)
    assert status == 200, depth
    assert depth["bids"] == [level(ORDERS * depth["session"])], depth
    return depth["session"]


with RecoveryServer() as recovery, Replica(0, recovery) as first, Replica(1, recovery) as second:
    for name in INSTRUMENTS:
        first.send(name, orders_of(7), session=7)

    with ThreadPoolExecutor(2 * len(INSTRUMENTS)) as pool:
        calls = [
            pool.submit(replica.send, name, orders_of(8), session=8)
            for name in INSTRUMENTS
            for replica in [first, second]
        ]
        for name in reversed(INSTRUMENTS):
            assert session_shown(second, name) in (7, 8)
        for call in calls:
            assert call.result() == receipt("live", ORDERS, session=8)

    assert all(session_shown(first, name) == 8 for name in INSTRUMENTS)
