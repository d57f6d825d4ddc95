// How a snapshot and the buffer above it end a resync.
import json
import tasks
import server/scenarios { Peers, becomes_true, set_peer, wait }
import ./helpers {
  add, ask_for, await_depth, await_failures, beat, bid, buffered, client, delete, describe,
  expect_live, logged, modify, numbered, offer, post, send, stored_levels,
}
import ../main { with_server }

with main

test "a snapshot replaces the book, and only the messages above it are replayed" {
  (sequence, end, quantity) = each((2, 5, 111_007), (4, 5, 100_007), (5, 5, 7), (6, 6, 7))
  with_server(() => {
    offer(sequence, [bid(7)])
    expect send([add(1, 8, 3, :ask, 12)] + numbered([3, 4, 5])) == "resyncing at 1"
    expect_live(end, quantity, within: 2s)
    expect send([modify(end, 1, 1), modify(end + 1, 1, 1)]) == "live at {end + 1}"
    expect_live(end + 1, quantity + 1)
    expect Peers.fetched_at.size == 1
  })
}

test "messages that come during a fetch are replayed too" {
  with_server(() => {
    offer(2, [bid(1)])
    set_peer("recovery", :slow(5s))
    _ = send(numbered([2]))
    wait(2s)
    expect send(numbered([4])) == "resyncing at 0" and send(numbered([3, 4])) == "resyncing at 0"
    expect_live(4, 11_001)
  })
}

test "a resync neither reads nor changes another book's orders, levels or buffer" {
  with_server(() => {
    _ = send([add(1, 2, 3, :ask, 12), add(2, 1, 4)], "LIVE")
    _ = send([add(1, 2, 3, :ask, 12)] + numbered([4, 5]), "WAITING")
    _ = send([add(1, 2, 3, :ask, 12)] + numbered([3]))
    offer(2, [bid(7)])
    expect becomes_true(1m, () => ask_for("best").status() == 200)
    expect stored_levels()
      == ["ACME bid 10 1007", "LIVE ask 12 3", "LIVE bid 10 4", "WAITING ask 12 3"]
    expect send([delete(3, 2)], "LIVE") == "live at 3"

    // This snapshot has an order just like one of LIVE's, and it has to be saved all the same.
    offer(5, [bid(4)], "WAITING")
    expect buffered() == ["4", "5"]
    expect becomes_true(1m, () => ask_for("best", "WAITING").status() == 200)
    expect stored_levels() == ["ACME bid 10 1007", "LIVE bid 10 4", "WAITING bid 10 4"]
  })
}

test "of a buffered sequence's copies, the first is replayed" {
  with_server(() => {
    expect send([modify(2, 1, 100), modify(2, 1, 200)]) == "resyncing at 0"
    _ = send([modify(3, 1, 1_000), modify(2, 1, 300), modify(3, 1, 2_000)])
    _ = send([delete(3, 1)])
    offer(1, [bid(1)])
    expect_live(3, 1_101)
  })
}

test "a snapshot that doesn't join up with the buffer is fetched again" {
  with_server(() => {
    offer(0, [bid(1)])
    _ = send([add(1, 1, 1), delete(4, 9)] + numbered([3, 5]))
    expect await_failures(1) == "the snapshot at 0 is older than the book"
    offer(1, [bid(1)])
    expect await_failures(2) == "the snapshot at 1 needs message 2, which is missing"
    offer(2, [bid(1)])
    expect await_failures(3) == "the snapshot at 2 doesn't fit message 4: unknown_order"
    expect buffered() == ["3", "4", "5"]
    offer(4, [bid(1)])
    expect_live(5, 100_001)
  })
}

test "the log has each resync's cause, failures and duration" {
  with_server(() => {
    _ = send([add(1, 1, 1)] + numbered([3, 4]))
    _ = await_failures(1)
    offer(3, [bid(1)])
    expect_live(4, 10_001)
    set_peer("recovery", :stall)  // So the next resync logs only its start.
    _ = send([delete(5, 9)])

    lines = logged(`instrument="ACME"`)
    expect lines.size == 4
    expect lines[0].ends_with(`resync started instrument="ACME" cause="gap" at_sequence=2`)
    expect lines[1].ends_with(`reason="the recovery server answered 503" failed_fetches=1`)
    expect lines[2].ends_with("failed_fetches=1 snapshot_sequence=3 replayed=1")
    expect lines[2].cut_text("duration_ms=").1?.cut(' ').0 is some(digits)
      and digits.to_int() is some(ms)
      and 1_000 <= ms <= 3_000
    expect lines[3].ends_with(`cause="unknown_order" at_sequence=5`)
  })
}

test "a message that races the end of a resync is applied once" {
  with_server(() => {
    offer(1, [bid(1)])
    _ = send(numbered([2]))
    simulate(only: [], () => {
      _ = tasks.map_index(2, _ => {
        // The feed is busy from the moment that the snapshot is asked for.
        while Peers.fetched_at.is_empty() { wait(1ms) }
        for sequence in 3..=6 { _ = send(numbered([sequence])) }
      })
    })

    expect_live(6, 1_111_101)
  })
}

test "whatever fails, a resync ends with each acknowledged message applied once" {
  set_time_limit(5m)
  with_server(() => {
    offer(3, [bid(7)])
    batches = [[add(1, 1, 1)] + numbered([3, 4]), numbered([5])].map(batch => copy batch)
    unanswered = simulate(() => {
      left = batches.filter(batch => post(batch).end is not :status(200))
      wait(1s)
      left
    })

    for batch in unanswered {
      expect becomes_true(1m, () => post(batch).end is :status(200))
    }

    expect_live(5, 110_007, within: 2m)
  })
}

test "a snapshot may be empty, and may have a field that would get a batch refused" {
  with_server(() => {
    _ = send([add(1, 1, 5)], "BARE")
    _ = send([add(2, 2, 8, :ask, 12)], "BARE")
    Peers.snapshots["BARE"] = `{"instrument":"BARE","sequence":3,"orders":[],"venue":"X"}`
    expect beat(3, "BARE") == "resyncing at 2"
    expect await_depth("BARE", within: 2s) == "3: bids; asks"
    best = ask_for("best", "BARE")
    expect best.json_at("bid") == "null" and best.json_at("ask") == "null"

    body = json.object().put("messages", [add(4, 1, 5)]).put("venue", "X").finish()
    expect client("feed").post("/books/BARE/messages", body).status() == 400
    expect describe(ask_for("depth", "BARE")) == "3: bids; asks"
  })
}
