#!/usr/bin/env python3
"""Times batches at one price, before and after 500,000 orders have come and gone there."""
import itertools

import find_test
from harness import RecoveryServer, Replica
from timing import BEST, let_autovacuum_run, load, snapshot_of, time_run
from wire import add, delete, level, order, receipt

with RecoveryServer(snapshot_of) as recovery, Replica(0, recovery) as replica:
    load(replica, [f"I{number}" for number in range(300)], 10_000)
    let_autovacuum_run()
    before = time_run(replica, "I7", 1)

    sequences, resting = itertools.count(1_002), []
    for first in range(10_001, 510_002, 500):
        added = range(first, min(first + 500, 510_001))
        batch = [add(next(sequences), order(n, 1, price=BEST)) for n in added]
        batch += [delete(next(sequences), n) for n in resting]
        assert replica.send("I7", batch) == receipt("live", batch[-1]["sequence"])
        resting = added

    let_autovacuum_run()
    after = time_run(replica, "I7", 1)
    print(f"before: {before:.1f} s, after: {after:.1f} s")
    depth = replica.depth("I7")[1]
    assert (depth["sequence"], depth["bids"][0]) == (1_002_001, level(2_250, price=BEST))
    assert after <= 3 * before
