#!/usr/bin/env python3
"""Times batches for an older book, and for one that Postgres has no statistics of yet."""
import find_test
from harness import RecoveryServer, Replica
from timing import let_autovacuum_run, load, snapshot_of, time_run
from wire import level

with RecoveryServer(snapshot_of) as recovery, Replica(0, recovery) as replica:
    load(replica, [f"I{number}" for number in range(40)], 100_000)
    let_autovacuum_run()
    older = time_run(replica, "I7", 77_777)

    load(replica, ["NEW"], 100_000)
    new = time_run(replica, "NEW", 77_777)
    print(f"an older book: {older:.1f} s, the new one: {new:.1f} s")
    depth = replica.depth("NEW", 10_000)[1]
    assert depth["sequence"] == 1_001 and level(1_250, price=998_445) in depth["bids"]
    assert new <= 3 * older
