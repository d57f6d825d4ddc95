#!/usr/bin/env python3
"""Times batches at one price, before and after 500,000 orders have come and gone there."""
from timing import BEST, Replica, let_autovacuum_run, load, recovery_server, send_next, snapshot_of, time_run

with recovery_server(snapshot_of) as url, Replica(0, url) as replica:
    load(replica, [f"I{number}" for number in range(300)], 10_000)
    let_autovacuum_run()
    before = time_run(replica, "I7", 1)

    sequence, resting = 1_001, []
    for first in range(10_001, 510_002, 500):
        added = range(first, min(first + 500, 510_001))
        adds = [{"type": "add", "order_id": n, "side": "bid", "price": BEST, "quantity": 1} for n in added]
        deletes = [{"type": "delete", "order_id": n} for n in resting]
        sequence, resting = send_next(replica, "I7", sequence, adds + deletes), added

    let_autovacuum_run()
    after = time_run(replica, "I7", 1)
    print(f"before: {before:.1f} s, after: {after:.1f} s")
    depth = replica.depth("I7")[1]
    assert (depth["sequence"], depth["bids"][0]) == (1_002_001, {"price": BEST, "quantity": 2_250})
    assert after <= 3 * before
