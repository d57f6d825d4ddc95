#!/usr/bin/env python3
"""Times healthy books' resyncs beside eight retries, each with the largest snapshot and replay."""
import re
import time
from concurrent.futures import ThreadPoolExecutor

import find_test
from harness import RecoveryServer, Replica, wait_for
from wire import add, ladder, order, snapshot

MOST = 500_000
HEAVY = [f"HEAVY{number}" for number in range(8)]


def fill_buffer(instrument):
    for first in range(2, MOST + 2, 1_000):
        adds = [add(n, order(MOST + n, 1, "ask", price=n)) for n in range(first, first + 1_000)]
        replica.send(instrument, adds)


with RecoveryServer() as recovery, Replica(0, recovery) as replica:
    with ThreadPoolExecutor(len(HEAVY)) as pool:
        list(pool.map(fill_buffer, HEAVY))
    largest = ladder(MOST)
    recovery.offer(*(snapshot(instrument, 1, largest) for instrument in HEAVY))

    healthy = 0
    while replica.resyncs():
        healthy += 1
        name = f"REAL{healthy}"
        recovery.offer(snapshot(name, 1, ladder(1)))
        replica.send(name, [], last_sequence=1)
        wait_for(name, lambda: replica.depth(name)[0] == 200)
        time.sleep(0.2)

    took = [int(ms) for ms in re.findall(r'finished instrument="REAL\d+" duration_ms=(\d+)', open(replica.log).read())]
    print(f"the slowest of {healthy} healthy resyncs: {max(took)} ms")
    assert len(took) == healthy and max(took) < 1_000
