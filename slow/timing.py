"""What the scripts that time batches share. Each needs PROGRAM, PORT and an empty DATABASE_URL."""
import pathlib
import sys
import time

sys.path.insert(0, str(pathlib.Path(__file__).resolve().parent.parent / "test"))
from harness import Replica, recovery_server, wait_for

BEST = 1_000_000
sizes = {}


def snapshot_of(instrument):
    """Orders 1 to 50 are at the best bid, the next 50 are one tick below, and so on."""
    orders = [
        {"order_id": at + 1, "side": "bid", "price": BEST - at // 50, "quantity": 5}
        for at in range(sizes[instrument])
    ]
    return {"instrument": instrument, "sequence": 1, "orders": orders}


def load(replica, instruments, orders):
    for instrument in instruments:
        sizes[instrument] = orders
        replica.send(instrument, [], last_sequence=1)
    wait_for("the snapshots", lambda: not replica.resyncs(), seconds=600)


def let_autovacuum_run():
    time.sleep(120)


def send_next(replica, instrument, sequence, changes):
    """Numbers the changes on from `sequence`, and returns the book's new one."""
    messages = [{**change, "sequence": sequence + 1 + at} for at, change in enumerate(changes)]
    reached = sequence + len(messages)
    assert replica.send(instrument, messages) == {"status": "live", "session": 0, "sequence": reached}
    return reached


def time_run(replica, instrument, order_id):
    """Returns the seconds that 1,000 batches take, each of which adds 1 to this order."""
    sequence = replica.send(instrument, [])["sequence"]
    change = {"type": "modify", "order_id": order_id, "quantity_change": 1}
    began = time.monotonic()
    for _ in range(1_000):
        sequence = send_next(replica, instrument, sequence, [change])
    return time.monotonic() - began
