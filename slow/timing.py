"""What the scripts that time batches share."""
import time

from harness import wait_for
from wire import modify, order, receipt, snapshot

BEST = 1_000_000
sizes = {}


def snapshot_of(instrument):
    """Orders 1 to 50 are at the best bid, the next 50 are one tick below, and so on."""
    orders = [order(at + 1, 5, price=BEST - at // 50) for at in range(sizes[instrument])]
    return snapshot(instrument, 1, orders)


def load(replica, instruments, orders):
    for instrument in instruments:
        sizes[instrument] = orders
        replica.send(instrument, [], last_sequence=1)
    wait_for("the snapshots", lambda: not replica.resyncs(), seconds=600)


def let_autovacuum_run():
    time.sleep(120)


def time_run(replica, instrument, order_id):
    """Returns the seconds that 1,000 batches take, each of which adds 1 to this order."""
    first = replica.send(instrument, [])["sequence"] + 1
    began = time.monotonic()
    for sequence in range(first, first + 1_000):
        assert replica.send(instrument, [modify(sequence, order_id, 1)]) == receipt("live", sequence)
    return time.monotonic() - began
