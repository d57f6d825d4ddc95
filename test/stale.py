#!/usr/bin/env python3
"""Two replicas, and one that's restarted, agree on which book is stale."""
import os
import time

from harness import Replica, recovery_server

BID = {"type": "add", "sequence": 1, "order_id": 1, "side": "bid", "price": 100, "quantity": 5}
ASK = {"type": "add", "sequence": 2, "order_id": 2, "side": "ask", "price": 101, "quantity": 8}
fetched = []


def expect_idle_stale(replica):
    status, refusal = replica.depth("IDLE")
    assert (status, refusal["code"]) == (409, "stale"), refusal
    oldest = replica.resyncs("stale")[0]
    assert oldest.pop("age_ms") >= 3_000 and not replica.resyncs()
    assert oldest == {"instrument": "IDLE", "session": 0, "sequence": 1}


os.environ["STALE_AFTER_SECONDS"] = "2"
with recovery_server(fetched.append) as url, Replica(0, url) as first:
    with Replica(1, url) as second:
        first.send("IDLE", [BID])
        first.send("BEAT", [BID])
        for replica in [first, second] * 3:
            time.sleep(0.5)
            replica.send("IDLE", [BID])
            replica.send("IDLE", [])
            replica.send("IDLE", [], last_sequence=0)
            replica.send("BEAT", [], last_sequence=1)

        assert first.depth("BEAT")[1]["age_ms"] < 2_000
        expect_idle_stale(first)
        expect_idle_stale(second)

    with Replica(1, url) as restarted:
        expect_idle_stale(restarted)
        first.send("IDLE", [ASK])
        depth = restarted.depth("IDLE")[1]
        assert depth["bids"] == [{"price": 100, "quantity": 5}], depth
        assert depth["asks"] == [{"price": 101, "quantity": 8}], depth
        assert not fetched
