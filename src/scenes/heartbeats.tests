// Heartbeats, and any other batch with a `last_sequence`.
import server/scenarios { Peers, kill, start, wait }
import ./helpers {
  add, adding, ask_for, await_depth, await_failures, beat, bid, client, delete, everything_stored,
  expect_live, first_ask, first_bid, listed, logged, modify, next_bid, numbered, offer, outcome,
  post, remove, run_sql, send, stored_levels, usual_orders,
}
import ../book
import ../main { with_server }
import ../wire { RestingOrder }

with main

test "a heartbeat shows a lost last message, and the resync has to reach the highest one" {
  with_server(() => {
    _ = send(usual_orders(), "TAIL")
    offer(3, [first_bid, first_ask], "TAIL")
    for last in [2, 1] { expect beat(last, "TAIL") == "live at 2" }
    for last in [4, 3] { expect beat(last, "TAIL") == "resyncing at 2" }
    expect not logged(`resync started instrument="TAIL" cause="gap" at_sequence=3`).is_empty()
    expect await_failures(2)
      == "the snapshot at 3 only takes the book to 3, but the feed has sent 4"
    expect outcome(ask_for("best", "TAIL")) == "409 resyncing"

    _ = send([delete(4, 1)], "TAIL")
    expect await_depth("TAIL", within: 4s) == "4: bids; asks 8 at 101"
  })
}

test "a batch is applied before its last_sequence is compared" {
  with_server(() => {
    expect send(usual_orders(), session: 0, last_sequence: 2) == "live at 2"
    expect send([delete(3, 1)], session: 0, last_sequence: 4) == "resyncing at 3"
    expect everything_stored() == ["book 3", "fetch 1", "level 8", "order 8"]

    // A message that doesn't fit is still the cause, and there's still one fetch.
    expect send([delete(1, 1)], session: 1, last_sequence: 5) == "resyncing at 0 in 1"
    expect everything_stored() == ["book 0", "buffered 1", "fetch 1"]
    expect not logged(`cause="unknown_order" at_sequence=1`).is_empty()
  })
}

test "a heartbeat that comes during a fetch, or before a kill, still has to be reached" {
  with_server(() => {
    offer(1, [bid(1)])
    Peers.delay_ms = 500
    _ = send(numbered([2]))
    wait(100ms)
    expect beat(3) == "resyncing at 0"
    expect await_failures(1).ends_with("only takes the book to 2, but the feed has sent 3")
    kill()
    start([])
    _ = await_failures(2)
    offer(3, [bid(7)])
    expect_live(3, 7)
  })
}

test "a heartbeat can begin a book or a session" {
  with_server(() => {
    expect beat(0, "QUIET", session: 8) == "live at 0 in 8"
    best = ask_for("best", "QUIET")
    expect best.json_at("bid") == "null" and best.json_at("ask") == "null"
    expect beat(40, "MID", session: 8) == "resyncing at 0 in 8"

    expect outcome(post([], "QUIET", session: 9)) == "404"
    expect outcome(post([add(1, 1, 5)], "QUIET", session: -1)) == "400"
    expect outcome(post([add(2, 1, 5)], "QUIET", session: 9, last_sequence: 1)) == "400"
    expect outcome(post([], "QUIET", session: 7, last_sequence: 5)) == "409 old_session"
    expect send([], "QUIET", session: 8) == "live at 0 in 8"
    expect remove("QUIET") == 204 and send([add(1, 1, 5)], "QUIET", session: 3) == "live at 1 in 3"

    expect beat(1, "QUIET", session: 4) == "resyncing at 0 in 4" and stored_levels().is_empty()
    expect beat(0, "MID", session: 9) == "live at 0 in 9" and listed("instrument") == [`"QUIET"`]
  })
}

test "a last_sequence has to be in range, and at or above each of its batch's messages" {
  with_server(() => {
    for last in ["-1", "1000000000000001", "1.5", "null", `"1"`] {
      body = "\{\"last_sequence\":{last},\"messages\":[]}"
      expect client("feed").post("/books/ACME/messages", body).status() == 400
    }

    expect outcome(post([add(1, 1, 5), add(3, 3, 5), add(2, 2, 5)], session: 0, last_sequence: 2))
      == "400"
    expect everything_stored().is_empty()

    // One that's wrongly high is put right by a removal.
    expect beat(book.max_amount) == "resyncing at 0" and remove() == 204
    expect send(usual_orders()) == "live at 2"
  })
}

test "a new session gets neither the old one's buffer, its heartbeat nor its fetch" {
  with_server(() => {
    offer(50, [first_ask], "HELD", session: 8)
    Peers.delay_ms = 2_000
    expect send([delete(5, 1)], "HELD", session: 7, last_sequence: 9) == "resyncing at 0 in 7"
    wait(100ms)
    expect send([adding(1, next_bid)], "HELD", session: 8) == "live at 1 in 8"
    wait(5s)
    expect Peers.served == 1 and await_depth("HELD") == "1: bids 4 at 90; asks"

    offer(2, [RestingOrder { ..next_bid, quantity: 6 }], "HELD", session: 8)
    expect send([modify(3, 1, -1)], "HELD", session: 8) == "resyncing at 1 in 8"
    expect await_depth("HELD", within: 3s) == "3: bids 5 at 90; asks"
  })
}

test "the database refuses a live book that's behind its last_sequence" {
  with_server(() => {
    _ = beat(3)
    expect run_sql("update book set sequence = 2, resyncing_since = null") fails _
    run_sql("update book set sequence = 3, resyncing_since = null")
  })
}
