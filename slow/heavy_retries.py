#!/usr/bin/env python3
"""Times healthy books' resyncs beside eight retries, each with the largest snapshot and replay."""
import json
import re
import time
from concurrent.futures import ThreadPoolExecutor

from timing import Replica, recovery_server, wait_for

MOST = 500_000
HEAVY = [f"HEAVY{number}" for number in range(8)]
snapshots = {}


def encoded(instrument, sequence, count):
    """Encoding a large one at each call would keep the healthy books' snapshots waiting."""
    orders = [{"order_id": n, "side": "bid", "price": n, "quantity": 1} for n in range(count)]
    snapshot = {"instrument": instrument, "sequence": sequence, "orders": orders}
    return json.dumps(snapshot, separators=(",", ":")).encode()


def fill_buffer(instrument):
    for first in range(2, MOST + 2, 1_000):
        adds = [
            {"type": "add", "sequence": n, "order_id": MOST + n, "side": "ask", "price": n, "quantity": 1}
            for n in range(first, first + 1_000)
        ]
        replica.send(instrument, adds)


with recovery_server(snapshots.get) as url, Replica(0, url) as replica:
    with ThreadPoolExecutor(len(HEAVY)) as pool:
        list(pool.map(fill_buffer, HEAVY))
    snapshots.update({instrument: encoded(instrument, 1, MOST) for instrument in HEAVY})

    healthy = 0
    while replica.resyncs():
        healthy += 1
        name = f"REAL{healthy}"
        snapshots[name] = encoded(name, 1, 1)
        replica.send(name, [], last_sequence=1)
        wait_for(name, lambda: replica.depth(name)[0] == 200)
        time.sleep(0.2)

    took = [int(ms) for ms in re.findall(r'finished instrument="REAL\d+" duration_ms=(\d+)', open(replica.log).read())]
    print(f"the slowest of {healthy} healthy resyncs: {max(took)} ms")
    assert len(took) == healthy and max(took) < 1_000
