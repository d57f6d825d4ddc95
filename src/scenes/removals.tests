// Removing a book.
import tasks
import server/scenarios { Peers, kill, start, wait }
import ./helpers {
  add, adding, ask_for, await_depth, await_failures, bid, client, delete, everything_stored,
  first_ask, first_bid, listed, logged, modify, numbered, offer, remove, send, stored_levels,
  usual_orders,
}
import ../main { with_server }

with main

test "a book that a wrong snapshot has ruined is put right by a removal" {
  with_server(() => {
    offer(999_999, [first_bid])
    _ = send([adding(1, first_bid), adding(3, first_ask)])
    expect await_depth() == "999999: bids 5 at 100; asks"

    expect remove() == 204
    expect ask_for("best").status() == 404 and ask_for("depth").status() == 404
    expect remove() == 404

    offer(3, [first_bid, first_ask])
    expect send([delete(4, 1)]) == "resyncing at 0"
    expect await_depth() == "4: bids; asks 8 at 101"
  })
}

test "a book that a wrong message holds in resync is put right by a removal" {
  with_server(() => {
    offer(1, [first_bid], "WILD")
    _ = send([adding(1, first_bid)], "WILD")
    _ = send([modify(999_999, 1, 1)], "WILD")
    _ = await_failures(2)

    expect remove("WILD") == 204 and listed("instrument").is_empty()
    expect send([modify(2, 1, -2)], "WILD") == "resyncing at 0"
    expect await_depth("WILD") == "2: bids 3 at 100; asks"
  })
}

test "the feed removes a book to start its numbers again" {
  with_server(() => {
    for instrument in ["DAY", "OTHER"] { _ = send(usual_orders(), instrument) }

    expect remove("DAY", caller: "feed") == 204
    expect send([add(1, 1, 4, :bid, 90)], "DAY") == "live at 1"
    wait(2s)
    expect Peers.fetched_at.is_empty()
    expect await_depth("DAY") == "1: bids 4 at 90; asks"
    expect await_depth("OTHER") == "2: bids 5 at 100; asks 8 at 101"
  })
}

test "the log says who removed a book, and at which sequence" {
  caller = each("operator", "feed")
  with_server(() => {
    _ = send([add(1, 1, 5), add(2, 2, 7)])
    expect remove(caller: caller) == 204 and remove(caller: caller) == 404
    lines = logged("book removed")
    expect lines.size == 1
    expect lines[0].ends_with("book removed instrument=\"ACME\" sequence=2 caller=\"{caller}\"")
  })
}

test "a book that's removed between two tries isn't fetched again, even after a kill" {
  with_server(() => {
    _ = send(numbered([2]), "GONE")
    _ = await_failures(2)
    wait(500ms)
    expect remove("GONE") == 204
    kill()
    start([])
    for _ in 0..60 {
      wait(1s)
      expect ask_for("best", "GONE").status() == 404 and listed("instrument").is_empty()
    }

    expect Peers.fetched_at.size == 2
  })
}

test "a removed book's fetch gives a later book neither its snapshot nor its failure" {
  (first_fails, first_delay_ms) = (each(false, true), each(1_000, 8_000))
  with_server(() => {
    if not first_fails { offer(500, [bid(77)], "OLD") }
    Peers.delay_ms = first_delay_ms
    _ = send(numbered([3]), "OLD")
    wait(100ms)
    expect Peers.fetched_at.size == 1 and remove("OLD") == 204

    offer(1, [first_bid], "OLD")
    Peers.delay_ms = 9_000
    expect send([adding(2, first_ask)], "OLD") == "resyncing at 0"
    wait(100ms)
    expect Peers.fetched_at.size == 2

    wait(8_500ms)
    expect listed("sequence") == ["0"] and listed("failed_fetches") == ["0"]
    expect await_depth("OLD") == "2: bids 5 at 100; asks 8 at 101"
    wait(1m)
    expect Peers.fetched_at.size == 2
    expect logged("snapshot fetch failed").is_empty()
  })
}

test "a removed book's fetch doesn't bring it back or touch a live one, and isn't retried" {
  (fetch_fails, has_later_book) = (each(false, true), each(false, true))
  with_server(() => {
    if not fetch_fails { offer(500, [bid(77)]) }
    Peers.delay_ms = 1_000
    _ = send(numbered([3]))
    wait(100ms)
    expect remove() == 204
    if has_later_book { _ = send([adding(1, first_bid)]) }
    wait(1m)
    expect Peers.fetched_at.size == 1 and listed("instrument").is_empty()
    if has_later_book {
      expect await_depth() == "1: bids 5 at 100; asks"
    } else {
      expect ask_for("best").status() == 404 and stored_levels().is_empty()
    }
  })
}

test "a later book's first fetch starts at once, while the replica has room for it" {
  with_server(() => {
    Peers.delay_ms = 9_000
    for fetches in 1..=8 {
      _ = send(numbered([2]))
      wait(100ms)
      expect Peers.fetched_at.size == fetches and remove() == 204
    }
  })
}

test "of several removals at once, one finds the book" {
  with_server(() => {
    _ = send([add(1, 1, 5), add(3, 3, 1)])
    expect simulate(only: [], () => tasks.map_index(3, _ => remove())).sorted() == [204, 404, 404]
    expect everything_stored().is_empty()
  })
}

test "whatever fails, a removal takes all of its book or none of it" {
  set_time_limit(5m)
  with_server(() => {
    _ = send([add(1, 1, 5), add(3, 3, 1)])
    _ = await_failures(1)
    reply = simulate(() => client("operator").delete("/books/ACME"))
    if everything_stored().is_empty() { return }
    expect reply.end is not :status(204)
    expect everything_stored() == ["book 1", "buffered 3", "fetch 1", "level 5", "order 5"]
  })
}
