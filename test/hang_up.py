#!/usr/bin/env python3
"""A replica closes the connection of a retry that hangs, once a late message has ended its resync."""
from harness import RecoveryServer, Replica, wait_for
from wire import add, modify, order, receipt

with RecoveryServer() as recovery, Replica(0, recovery) as replica:
    replica.send("HANG", [add(1, order(1, 5))])
    replica.send("HANG", [modify(3, 1, 1)])
    wait_for("the first failure", lambda: replica.resyncs()[0]["failed_fetches"] > 0)
    recovery.hangs = True
    fetches = len(recovery.asked)
    wait_for("a retry", lambda: len(recovery.asked) > fetches)
    assert not recovery.hung_up.wait(0.5)

    assert replica.send("HANG", [modify(2, 1, 1)]) == receipt("live", 3)
    assert recovery.hung_up.wait(1)
