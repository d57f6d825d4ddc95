// How late messages end a resync with no snapshot.
import server/scenarios { Peers, becomes_true, kill, start, wait }
import ./helpers {
  add, adding, ask_for, await_depth, await_failures, beat, bid, buffered, delete, describe,
  everything_stored, expect_live, first_ask, first_bid, listed, logged, modify, next_bid, numbered,
  offer, outcome, post, resyncs, send, stored_levels,
}
import ../main { two_seconds, with_server }
import ../wire { Message, RestingOrder }

with main

fn begin_with_bid(instrument: Str = "ACME") {
  expect send([adding(1, first_bid)], instrument) == "live at 1"
}

test "a late message ends its resync with no snapshot, and the fetch isn't tried again" {
  with_server(() => {
    begin_with_bid("SWAP")
    expect send([modify(3, 2, -3)], "SWAP") == "resyncing at 1"
    _ = await_failures(1)
    expect send([adding(2, first_ask)], "SWAP") == "live at 3"
    best = ask_for("best", "SWAP")
    expect best.json_at("bid") == `{"price":100,"quantity":5}`
    expect best.json_at("ask") == `{"price":101,"quantity":5}`
    expect listed("instrument").is_empty()

    expect send([adding(2, first_ask), modify(3, 2, -3)], "SWAP") == "live at 3"
    expect everything_stored() == ["book 3", "level 5", "level 5", "order 5", "order 5"]
    wait(5s)
    kill()
    start([])
    wait(1m)
    expect Peers.fetched_at.size == 1
    expect logged("resync finished") is [line]
      and line.contains(`resync finished instrument="SWAP" duration_ms=`)
      and line.ends_with("failed_fetches=1 replayed=2")
  })
}

test "a book stands still until its last missing message comes, even across a restart" {
  with_server(() => {
    begin_with_bid("TWO")
    expect send([delete(4, 1)], "TWO") == "resyncing at 1"
    expect send([adding(2, first_ask)], "TWO") == "resyncing at 1"
    kill()
    start([])
    expect send([add(5, 3, 2, :bid, 99), modify(3, 2, 1)], "TWO") == "live at 5"
    expect logged("resync finished") is [line] and line.ends_with(" replayed=4")
    expect describe(ask_for("depth", "TWO")) == "5: bids 2 at 99; asks 9 at 101"
  })
}

test "a batch that a heartbeat overtook ends the resync, and is shown at once" {
  with_server(two_seconds, () => {
    begin_with_bid("BEAT")
    expect beat(2, "BEAT") == "resyncing at 1"
    wait(each(0s, 5s))
    expect send([adding(2, first_ask)], "BEAT") == "live at 2"
    expect describe(ask_for("depth", "BEAT")) == "2: bids 5 at 100; asks 8 at 101"
  })
}

test "a new book's first message may come late" {
  with_server(() => {
    expect send([adding(2, first_ask)], "NEW", session: 8) == "resyncing at 0 in 8"
    expect outcome(post([adding(1, first_bid)], "NEW", session: 7)) == "409 old_session"
    expect send([adding(1, next_bid)], "NEW", session: 8) == "live at 2 in 8"
    expect describe(ask_for("depth", "NEW")) == "2: bids 4 at 90; asks 8 at 101"
  })
}

test "an ended resync's fetch gives the next one neither its snapshot nor its failure" {
  first_fails = each(false, true)
  with_server(() => {
    begin_with_bid("HELD")
    if not first_fails { offer(50, [], "HELD") }
    Peers.delay_ms = 2_000
    _ = send([modify(3, 2, -3)], "HELD")
    wait(1s)
    expect Peers.fetched_at.size == 1 and send([adding(2, first_ask)], "HELD") == "live at 3"

    orders = [RestingOrder { ..first_bid, quantity: 6 }, RestingOrder { ..first_ask, quantity: 5 }]
    offer(4, orders, "HELD")
    Peers.delay_ms = 5_000
    expect send([delete(5, 1)], "HELD") == "resyncing at 3"
    wait(100ms)
    expect Peers.fetched_at.size == 2 and resyncs().int_at("books.0.waiting_ms") < 200

    wait(4_500ms)
    expect listed("sequence") == ["3"] and listed("failed_fetches") == ["0"]
    expect await_depth("HELD") == "5: bids; asks 5 at 101"
    wait(1m)
    expect Peers.fetched_at.size == 2 and logged("snapshot fetch failed").is_empty()
  })
}

// Sends these messages in batches, each adding 1 to order 1, and returns the last receipt.
fn send_ones(first: Int, last: Int, instrument: Str) -> Text {
  messages = List.filled_by(last - first + 1, at => modify(first + at, 1, 1))
  var receipt = ""
  for batch in messages.chunks(1_000) { receipt = send(batch, instrument) }
  receipt
}

test "up to 10,000 messages can wait for a late one, and more need a snapshot" {
  set_time_limit(2m)
  with_server(() => {
    for instrument in ["FULL", "OVER", "AGAIN"] { begin_with_bid(instrument) }
    expect send_ones(3, 10_001, "FULL") == "resyncing at 1"
    expect send_ones(3, 10_002, "OVER") == "resyncing at 1"
    expect send_ones(2, 2, "FULL") == "live at 10001"
    expect describe(ask_for("depth", "FULL")) == "10001: bids 10005 at 100; asks"

    expect send_ones(2, 2, "OVER") == "resyncing at 1"
    offer(1, [first_bid], "OVER")
    expect await_depth("OVER", within: 1m) == "10002: bids 10006 at 100; asks"

    // Repeats aren't counted, whether they were applied or buffered.
    _ = send_ones(3, 10_001, "AGAIN")
    expect send_ones(1, 1_000, "AGAIN") == "live at 10001"
  })
}

test "a late batch that shows more to be missing doesn't end the resync" {
  (messages, last_sequence, rest) = each<(List<Message>, Int?, List<Message>)>(
    (numbered([2, 5]), none, numbered([4])),
    (numbered([2]), some(5), numbered([5, 4])),
  )

  with_server(() => {
    _ = send([add(1, 1, 1)] + numbered([3]))
    expect send(messages, session: 0, last_sequence: last_sequence) == "resyncing at 1"
    expect stored_levels() == ["ACME bid 10 1"]

    // Of a buffered sequence's copies, the first still counts.
    expect send([delete(3, 1)] + rest + [delete(4, 1)]) == "live at 5"
    expect_live(5, 111_101)
  })
}

test "if a waiting message doesn't fit, none is applied, and the resync goes on" {
  (early, late) = each(
    ([delete(4, 9)] + numbered([2]), numbered([3])),
    (numbered([2, 4]), numbered([]) + [modify(3, 1, -102)]),
  )

  with_server(() => {
    _ = send([add(1, 1, 1)])
    _ = beat(4)
    _ = send(early)
    _ = await_failures(2)
    expect send(late) == "resyncing at 1" and send(numbered([3, 4, 5])) == "resyncing at 1"
    expect stored_levels() == ["ACME bid 10 1"] and buffered() == ["2", "3", "4", "5"]
    expect listed("failed_fetches") == ["2"] and logged("resync finished").is_empty()
    offer(4, [bid(7)])
    expect_live(5, 100_007)
  })
}

test "whatever fails, a late message ends all of its resync or none of it" {
  set_time_limit(5m)
  with_server(() => {
    _ = send([add(1, 1, 1)] + numbered([3]))
    _ = await_failures(1)
    reply = simulate(() => post(numbered([2])))
    if everything_stored() != ["book 3", "level 1101", "order 1101"] {
      expect reply.end is not :status(200)
      expect everything_stored() == ["book 1", "buffered 3", "fetch 1", "level 1", "order 1"]
    }

    expect becomes_true(1m, () => post(numbered([2])).end is :status(200))
    expect everything_stored() == ["book 3", "level 1101", "order 1101"]
  })
}

test "an id that a late message frees can be used by the waiting one, on the other side" {
  with_server(() => {
    expect send([add(1, 1, 5)], "FLIP") == "live at 1"
      and send([add(2, 2, 7)], "FLIP") == "live at 2"
    expect send([add(4, 1, 4, :ask, 12)], "FLIP") == "resyncing at 2"
    expect send([delete(3, 1)], "FLIP") == "live at 4"
    expect describe(ask_for("depth", "FLIP")) == "4: bids 7 at 10; asks 4 at 12"
    expect send([delete(5, 1)], "FLIP") == "live at 5"
    expect describe(ask_for("depth", "FLIP")) == "5: bids 7 at 10; asks"
  })
}

test "a late message ends a resync whose retry hangs, and that retry isn't counted or followed" {
  with_server(() => {
    _ = send([add(1, 1, 5)], "HANG")
    _ = send([modify(3, 1, 1)], "HANG")
    _ = await_failures(1)
    Peers.delay_ms = 60_000
    expect becomes_true(2s, () => Peers.fetched_at.size == 2)
    expect send([modify(2, 1, 1)], "HANG") == "live at 3"

    wait(13s)
    expect Peers.fetched_at.size == 2 and logged("snapshot fetch failed").size == 1
    expect ask_for("best", "HANG").json_at("bid") == `{"price":10,"quantity":7}`
  })
}
