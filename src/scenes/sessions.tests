// How a later session replaces a book.
import json
import server/scenarios { Peers, wait }
import ./helpers {
  add, adding, ask_for, await_depth, await_failures, buffered, client, delete, everything_stored,
  first_ask, first_bid, listed, logged, modify, next_bid, numbered, offer, outcome, post, remove,
  resyncs, send, stored, stored_levels, usual_orders,
}
import ../book
import ../main { with_server }

with main

test "a book is in session 0 unless it's told otherwise, and takes no other session's snapshot" {
  with_server(() => {
    offer(1, [first_bid], session: 7)
    expect post([adding(2, first_ask)]).int_at("session") == 0 and listed("session") == ["0"]
    expect await_failures(1) == "the snapshot is of session 7, but the book is in session 0"
    expect stored_levels().is_empty() and buffered() == ["2"]

    offer(1, [first_bid], session: 0)
    expect await_depth(within: 3s) == "2: bids 5 at 100; asks 8 at 101"
    expect ask_for("best").int_at("session") == 0 and ask_for("depth").int_at("session") == 0
  })
}

test "a later session replaces its book, and an earlier one is refused" {
  with_server(() => {
    for instrument in ["DAY", "OTHER"] {
      expect send(usual_orders(), instrument, session: 7) == "live at 2 in 7"
    }

    for _ in 0..2 {
      expect send([adding(1, next_bid)], "DAY", session: 8) == "live at 1 in 8"
    }

    expect outcome(post([delete(3, 1)], "DAY", session: 7)) == "409 old_session"
    expect outcome(post([delete(3, 1)], "DAY")) == "409 old_session"
    wait(2s)
    expect Peers.fetched_at.is_empty() and buffered().is_empty()
    expect await_depth("DAY") == "1: bids 4 at 90; asks"
    expect await_depth("OTHER") == "2: bids 5 at 100; asks 8 at 101"
    for view in ["best", "depth"] {
      expect ask_for(view, "DAY").int_at("session") == 8
      expect ask_for(view, "OTHER").int_at("session") == 7
    }
  })
}

test "a session that's joined midway waits for a snapshot of its own" {
  with_server(() => {
    _ = send(usual_orders(), "LATE", session: 7)
    offer(1_001, [first_bid, first_ask], "LATE", session: 7)
    expect send([add(2, 2, 1, :ask, 91)], "LATE", session: 8) == "resyncing at 0 in 8"
    expect await_failures(1) == "the snapshot is of session 7, but the book is in session 8"
    offer(1, [next_bid], "LATE", session: 9)
    expect await_failures(2) == "the snapshot is of session 9, but the book is in session 8"
    expect listed("session") == ["8"]

    offer(1, [next_bid], "LATE", session: 8)
    expect await_depth("LATE", within: 4s) == "2: bids 4 at 90; asks 1 at 91"
    expect ask_for("best", "LATE").int_at("session") == 8
  })
}

test "a new session's resync has none of the old one's buffer, failures or backoff" {
  with_server(() => {
    _ = send([add(1, 9, 1)] + numbered([3, 4]), session: 7)
    _ = await_failures(5)
    Peers.delay_ms = 500
    offer(1, [next_bid], session: 8)
    expect send(numbered([2]), session: 8) == "resyncing at 0 in 8"
    expect everything_stored() == ["book 0", "buffered 2", "fetch 1"]
    expect listed("failed_fetches") == ["0"] and resyncs().int_at("books.0.waiting_ms") < 100
    expect await_depth() == "2: bids 104 at 90; asks"
    wait(1m)
    expect Peers.fetched_at.size == 6
  })
}

test "a batch that's empty or malformed starts no session, and a removal forgets the session" {
  with_server(() => {
    _ = send(usual_orders(), session: 8)
    expect [7, 8, 9].map(session => outcome(post([], session: session)))
      == ["409 old_session", "live at 2 in 8", "404"]
    for session in ["-1", "1000000000000001", "9.5", "null", `"9"`] {
      body = "\{\"session\":{session},\"messages\":[{json.encode(add(1, 1, 5))}]}"
      expect client("feed").post("/books/ACME/messages", body).status() == 400
    }

    expect await_depth() == "2: bids 5 at 100; asks 8 at 101"
    expect send([add(1, 1, 5)], session: book.max_amount) == "live at 1 in {book.max_amount}"
    expect remove() == 204 and send([add(1, 1, 5)], session: 3) == "live at 1 in 3"
  })
}

test "after a removal, an earlier session's late batch is shown until the feed's next batch" {
  with_server(() => {
    expect send([adding(1, next_bid)], session: 8) == "live at 1 in 8" and remove() == 204
    expect send([adding(1, first_bid)], session: 7) == "live at 1 in 7"
    expect await_depth() == "1: bids 5 at 100; asks"
    expect send([modify(2, 1, 1)], session: 8) == "resyncing at 0 in 8"
    expect outcome(ask_for("best")) == "409 resyncing"
  })
}

test "the log has each change of session, once" {
  with_server(() => {
    for session in [7, 9, 9, 8] { _ = post(usual_orders(), session: session) }
    lines = logged(`instrument="ACME"`)
    expect lines.size == 1
    expect lines[0].ends_with(`session started instrument="ACME" session=9 previous_session=7`)
  })
}

test "whatever fails, a new session takes all of the old book's place or none of it" {
  set_time_limit(5m)
  with_server(() => {
    _ = send([add(1, 1, 5), add(3, 3, 1)], session: 7)
    _ = await_failures(1)
    reply = simulate(() => post(usual_orders(), session: 8))
    if stored("select session from book") == ["7"] {
      expect reply.end is not :status(200)
      expect everything_stored() == ["book 1", "buffered 3", "fetch 1", "level 5", "order 5"]
    } else {
      expect everything_stored() == ["book 2", "level 5", "level 8", "order 5", "order 8"]
    }
  })
}
