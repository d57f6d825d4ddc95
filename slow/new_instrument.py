#!/usr/bin/env python3
"""Times batches for an older book, and for one that Postgres has no statistics of yet."""
from timing import Replica, let_autovacuum_run, load, recovery_server, snapshot_of, time_run

with recovery_server(snapshot_of) as url, Replica(0, url) as replica:
    load(replica, [f"I{number}" for number in range(40)], 100_000)
    let_autovacuum_run()
    older = time_run(replica, "I7", 77_777)

    load(replica, ["NEW"], 100_000)
    new = time_run(replica, "NEW", 77_777)
    print(f"an older book: {older:.1f} s, the new one: {new:.1f} s")
    depth = replica.depth("NEW", 10_000)[1]
    assert depth["sequence"] == 1_001 and {"price": 998_445, "quantity": 1_250} in depth["bids"]
    assert new <= 3 * older
