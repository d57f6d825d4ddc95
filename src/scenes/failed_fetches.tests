// How a fetch that fails is counted, listed and retried. test/short_of_memory.py has a try that
// runs out of memory, since a scene has no such limit.
import sim
import server/scenarios { Peers, becomes_true, day, kill, move_clock, set_peer, start, wait }
import ./helpers {
  add, await_failures, bid, buffered, expect_live, listed, logged, modify, numbered, offer, resyncs,
  run_sql, send, stored, while_locked,
}
import ../book
import ../main { with_server }

with main

// These have to be the waits between all of the fetches so far, each with at most a second more.
fn expect_waits(waits: [Duration]) {
  times = copy Peers.fetched_at
  expect times.size == waits.size + 1
  for at, least in waits { expect least <= times[at + 1] - times[at] <= least + 1s }
}

test "operators see the longest wait first, and each book's own failures" {
  with_server(() => {
    // The waits follow neither the names nor the order in which the books were made.
    for instrument in ["C", "A", "B"] { _ = send([add(1, 1, 1)], instrument) }
    for instrument in ["B", "C", "A"] {
      _ = send(numbered([3]), instrument)
      wait(5s)
    }

    wait(2s)
    expect listed("instrument") == [`"B"`, `"C"`, `"A"`]
    expect listed("failed_fetches") == ["5", "4", "3"] and listed("sequence") == ["1", "1", "1"]

    // A book that resyncs again goes to the back.
    offer(3, [bid(1)], "B")
    expect becomes_true(1m, () => listed("instrument") == [`"C"`, `"A"`])
    _ = send(numbered([5]), "B")
    expect listed("instrument") == [`"C"`, `"A"`, `"B"`]
  })
}

test "failed fetches back off, operators see them, and the next resync starts afresh" {
  with_server(() => {
    _ = send(numbered([2]))
    wait(100s)
    expect_waits([1s, 2s, 4s, 8s, 16s, 30s, 30s])

    expect await_failures(8) == "the recovery server answered 503"
    expect 100_000 <= resyncs().int_at("books.0.waiting_ms") < 101_000
    offer(1, [bid(1)])
    expect_live(2, 101)

    _ = send(numbered([4]))
    expect resyncs().int_at("books.0.waiting_ms") < 1_000
    _ = await_failures(1)
    offer(3, [bid(1)])
    expect_live(4, 10_001, within: 3s)
  })
}

test "a fetch outlasts a kill" {
  with_server(() => {
    set_peer("recovery", :stall)
    _ = send(numbered([2, 3]))
    wait(2s)
    kill()
    start([])
    expect resyncs().int_at("books.0.waiting_ms") >= 2_000
    set_peer("recovery", :ok)
    offer(2, [bid(1)])
    expect_live(3, 1_001)
  })
}

test "the failures and the backoff go on from where they were after a kill" {
  with_server(() => {
    _ = send([add(1, 1, 5)], "KEEP")
    _ = send([modify(3, 1, 1)], "KEEP")
    _ = await_failures(3)
    wait(500ms)
    kill()
    start([])
    expect listed("failed_fetches") == ["3"]

    _ = await_failures(5)
    expect_waits([1s, 2s, 4s, 8s])
  })
}

test "a fetch whose replica dies just after it has ended a resync has no part in the next" {
  with_server(() => {
    offer(1, [bid(1)])
    Peers.delay_ms = 1_000
    _ = send(numbered([2]))
    set_peer("sql", :slow(500ms))
    while stored("select sequence from book") != ["2"] { wait(10ms) }
    kill()
    set_peer("sql", :ok)
    start([])

    Peers.snapshots.clear()
    Peers.delay_ms = 0
    expect send(numbered([4])) == "resyncing at 2"
    wait(100s)
    expect listed("failed_fetches") == ["8"] and Peers.fetched_at.size == 1 + 8
  })
}

test "a fetch is never given up" {
  with_server(() => {
    _ = send(numbered([2]))
    _ = await_failures(1)
    move_clock(day * 100)
    _ = await_failures(3)
    offer(1, [bid(1)])
    expect_live(2, 101)
  })
}

test "a snapshot that can't be saved counts as a failure, and loses nothing" {
  with_server(() => {
    run_sql("alter table price_level add constraint broken check (quantity < 100)")
    offer(1, [bid(1)])
    _ = send(numbered([2]))
    expect await_failures(1).starts_with("the snapshot couldn't be saved") and buffered() == ["2"]
    run_sql("alter table price_level drop constraint broken")

    expect_live(2, 101)
  })
}

test "whatever the recovery server sends, operators get a short reason" {
  side = each("\\u0000", "x".repeat(5_000))
  with_server(() => {
    offer(1, [bid(1)])
    snapshot = Peers.snapshots["ACME"].replace("bid", side)
    Peers.snapshots["ACME"] = snapshot
    _ = send(numbered([2]))
    reason = await_failures(1)
    expect reason.starts_with("the snapshot is malformed") and reason.size < 500
  })
}

test "whatever fails as a first failure is counted, the resync is left with one fetch" {
  set_time_limit(5m)
  with_server(() => {
    Peers.delay_ms = 500
    _ = send(numbered([2]))
    wait(400ms)
    simulate(() => wait(300ms))
    expect stored("select owner from st_jobs") == ["ACME"]
    offer(1, [bid(1)])
    expect_live(2, 101, within: 2m)
  })
}

fn expect_failure_counted(reason: Str) {
  expect await_failures(1).contains(reason)
  expect not logged(`fetch failed instrument="ACME"`).is_empty()
}

test "a try that panics is counted as a failure" {
  sim.allow_panics(10)
  with_server(() => {
    _ = send([add(1, 9, 1)])

    // This leaves a level too large, which the job takes for a bug of its own.
    run_sql("insert into resting_order values ('ACME', 8, 'bid', 10, {book.max_amount})")

    offer(2, [bid(1)])
    _ = send([add(3, 3, 1, :ask, 12)])
    expect_failure_counted("panic")
  })
}

test "a try that runs out of time is counted as a failure" {
  set_time_limit(2m)
  with_server(() => {
    _ = send([add(1, 9, 1)])
    offer(2, [bid(1)])
    while_locked("select instrument from resting_order for update", 11m, 500ms, () => {
      _ = send(numbered([3]))
      wait(10m)
      expect_failure_counted("couldn't be saved")
    })

    expect_live(3, 1_001)
  })
}
