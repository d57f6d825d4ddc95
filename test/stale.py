#!/usr/bin/env python3
"""Two replicas, and one that's restarted, agree on which book is stale."""
import os
import time

from harness import RecoveryServer, Replica
from wire import ASK, BID, add, level


def expect_idle_stale(replica):
    status, refusal = replica.depth("IDLE")
    assert (status, refusal["code"]) == (409, "stale"), refusal
    oldest = replica.resyncs("stale")[0]
    assert oldest.pop("age_ms") >= 3_000 and not replica.resyncs()
    assert oldest == {"instrument": "IDLE", "session": 0, "sequence": 1}


os.environ["STALE_AFTER_SECONDS"] = "2"
with RecoveryServer() as recovery, Replica(0, recovery) as first:
    with Replica(1, recovery) as second:
        first.send("IDLE", [add(1, BID)])
        first.send("BEAT", [add(1, BID)])
        for replica in [first, second] * 3:
            time.sleep(0.5)
            replica.send("IDLE", [add(1, BID)])
            replica.send("IDLE", [])
            replica.send("IDLE", [], last_sequence=0)
            replica.send("BEAT", [], last_sequence=1)

        assert first.depth("BEAT")[1]["age_ms"] < 2_000
        expect_idle_stale(first)
        expect_idle_stale(second)

    with Replica(1, recovery) as restarted:
        expect_idle_stale(restarted)
        first.send("IDLE", [add(2, ASK)])
        depth = restarted.depth("IDLE")[1]
        assert depth["bids"] == [level(5, price=100)], depth
        assert depth["asks"] == [level(8, price=101)], depth
        assert not recovery.asked
