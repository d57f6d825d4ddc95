// Two calls to one book, in every overlap.
//
// The simulator tries few orders of a run that uses Postgres. So in these, each trip to the
// database takes the same time, and one call starts half a trip later in each turn. That moves it
// past each of the other's statements, from wholly before it to wholly after.
import tasks
import server/scenarios { Peers, becomes_true, set_peer, wait }
import ./helpers {
  add, ask_for, await_depth, beat, bid, buffered, describe, everything_stored, expect_levels_add_up,
  first_ask, listed, logged, modify, next_bid, numbered, offer, outcome, post, remove,
  remove_by_another_replica, send, send_by_another_replica, stored, stored_levels, trip,
  usual_orders,
}
import ../main { with_server }
import ../wire { Message }

with main

const turns = 80

fn overlap<A: Owned, B: Owned>(
  turn: Int,
  fixed: concurrent fn() -> A,
  moving: concurrent fn() -> B,
) -> (A, B) {
  set_peer("sql", :slow(trip))
  results = tasks.all(
    () => {
      wait(trip * turns / 4)
      fixed()
    },
    () => {
      wait(trip * turn / 2)
      moving()
    },
  )

  set_peer("sql", :ok)
  results
}

fn expect_each_turn_live(sequence: Int, quantity: Int) {
  expect becomes_true(1m, () => listed("instrument").is_empty())
  expect stored("select sequence, count(*) from book group by 1") == ["{sequence} {turns}"]
  expect stored("select quantity, count(*) from price_level group by 1") == ["{quantity} {turns}"]
  expect buffered().is_empty()
  expect_levels_add_up()
}

test "a reply's sequence, bids and asks are of one moment" {
  (view, bid, ask) = each(("depth", "bids.0", "asks.0"), ("best", "bid", "ask"))
  with_server(() => {
    // After each batch, both quantities equal the sequence.
    _ = send([add(1, 1, 2), add(2, 2, 2, :ask, 12)])
    var saw_batch = List<Bool>()
    for turn in 0..turns {
      last = 2 * turn + 4
      batch = [modify(last - 1, 1, 2), modify(last, 2, 2)]
      (_, reply) = overlap(turn, () => send(batch), () => ask_for(view))
      sequence = reply.int_at("sequence")
      expect sequence == last - 2 or sequence == last
      expect reply.int_at("{bid}.quantity") == sequence
      expect reply.int_at("{ask}.quantity") == sequence
      saw_batch.push(sequence == last)
    }

    expect saw_batch.first() == false and saw_batch.last() == true
  })
}

test "however two batches overlap, each message is applied once" {
  // One repeats the other, or else leaves a gap if it comes first.
  (fixed, moving) = each((numbered([2]), numbered([2, 3])), (numbered([2]), numbered([3])))
  is_one_replica = each(true, false)
  with_server(() => {
    var receipts = List<Text>()
    for turn in 0..turns {
      name = "T{turn}"
      offer(1, [bid(1)], name)
      _ = send([add(1, 1, 1)], name)
      (receipt, _) = overlap(
        turn,
        () => send(fixed, name),
        () => {
          if is_one_replica {
            _ = send(moving, name)
          } else {
            send_by_another_replica(moving, name)
          }
        },
      )

      receipts.push(receipt)
    }

    expect receipts.first() != "live at 2" and receipts.last() == "live at 2"
    expect_each_turn_live(3, 1_101)
  })
}

test "wherever a message lands in the end of a resync, it's applied once" {
  with_server(() => {
    set_peer("recovery", :slow(trip * turns / 4))
    var receipts = List<Text>()
    for turn in 0..turns {
      name = "T{turn}"
      offer(1, [bid(1)], name)
      _ = send(numbered([2]), name)

      // The fixed call is the job's, once its snapshot arrives.
      (_, receipt) = overlap(turn, () => wait(trip * turns / 4), () => send(numbered([3]), name))
      receipts.push(receipt)
      expect becomes_true(1s, () => ask_for("best", name).status() == 200)
    }

    expect receipts.first() == "resyncing at 0" and receipts.last() == "live at 3"
    expect_each_turn_live(3, 1_101)
  })
}

test "wherever a heartbeat lands in the end of a resync, the book isn't left behind it" {
  set_time_limit(2m)
  with_server(() => {
    set_peer("recovery", :slow(trip * turns / 4))
    var receipts = Set<Text>()
    for turn in 0..turns {
      name = "T{turn}"
      offer(1, [bid(1)], name)
      _ = send(numbered([2]), name)
      (_, receipt) = overlap(turn, () => wait(trip * turns / 4), () => beat(3, name))
      receipts.add(receipt)
      expect outcome(ask_for("best", name)) == "409 resyncing" and remove(name) == 204
    }

    expect receipts.keys() == ["resyncing at 0", "resyncing at 2"]
  })
}

test "a batch that races a removal lands wholly before it or wholly after" {
  set_time_limit(2m)
  (is_one_replica, is_empty) = (each(true, false), each(false, true))

  // The old book would drop the first of these, apply the second and buffer the third.
  batch: List<Message> = if is_empty {
    []
  } else {
    [add(1, 2, 20), add(2, 3, 300), add(4, 4, 4_000)]
  }

  with_server(() => {
    var came_after = List<Bool>()
    for turn in 0..turns {
      name = "T{turn}"
      _ = send([add(1, 1, 1)], name)
      (_, reply) = overlap(
        turn,
        () => if is_one_replica {
          expect remove(name) == 204
        } else {
          remove_by_another_replica(name)
        },
        () => post(batch, name),
      )

      left = everything_stored()
      if is_empty {
        expect left.is_empty() and (reply.status() == 404 or reply.int_at("sequence") == 1)
        came_after.push(reply.status() == 404)
        continue
      }

      expect reply.text_at("status") == "resyncing" and reply.int_at("sequence") == 2
      came_after.push(not left.is_empty())
      if left.is_empty() { continue }
      expect left == ["book 2", "buffered 4", "fetch 1", "level 320", "order 20", "order 300"]
      expect remove(name) == 204
    }

    expect came_after.first() == false and came_after.last() == true
  })
}

test "a trader whose read races a removal gets the whole old book, a 404 or the new book" {
  with_server(() => {
    var seen = Set<Text>()
    for turn in 0..turns {
      name = "T{turn}"
      _ = send(usual_orders(), name)
      (_, reply) = overlap(
        turn,
        () => {
          expect remove(name) == 204
          send([add(1, 1, 4, :ask, 90)], name)
        },
        () => {
          wait(trip * turns / 8)  // The fixed side is two calls, so the read has further to go.
          ask_for("depth", name)
        },
      )

      seen.add(if reply.status() == 404 { "unknown" } else { describe(reply) })
    }

    expect seen.keys() == ["2: bids 5 at 100; asks 8 at 101", "unknown", "1: bids; asks 4 at 90"]
  })
}

test "a trader whose read races a new session gets the whole old book or the new one" {
  with_server(() => {
    var seen = Set<Text>()
    for turn in 0..turns {
      name = "T{turn}"
      _ = send(usual_orders(), name, session: 7)
      (_, reply) = overlap(
        turn,
        () => send([add(1, 1, 4, :ask, 90)], name, session: 8),
        () => {
          wait(trip * turns / 8)  // A new session takes more trips than another batch does.
          ask_for("depth", name)
        },
      )

      seen.add("{reply.int_at("session")}/{describe(reply)}")
    }

    expect seen.keys() == ["7/2: bids 5 at 100; asks 8 at 101", "8/1: bids; asks 4 at 90"]
  })
}

test "however a batch overlaps another replica's new session, only the latest session is left" {
  set_time_limit(2m)

  // The racing batch is of the old session, of the new one or of a later one.
  (session, quantity, first, last) = each(
    (7, 1, "live at 2 in 7", "409 old_session"),
    (8, 1, "live at 2 in 8", "live at 2 in 8"),
    (9, 9, "live at 2 in 9", "live at 2 in 9"),
  )

  with_server(() => {
    var outcomes = List<Text>()
    for turn in 0..turns {
      name = "T{turn}"
      _ = send([add(1, 1, 7)], name, session: 7)
      (_, moved) = overlap(
        turn,
        () => send_by_another_replica([add(1, 1, 1), modify(2, 1, 100)], name, session: 8) catch e {
          expect session == 9 and e.status == 409
        },
        () => outcome(post([add(1, 1, quantity), modify(2, 1, 100)], name, session)),
      )

      outcomes.push(moved)
    }

    expect outcomes.first() == first and outcomes.last() == last
    expect outcomes.all(moved => moved == first or moved == last)
    expect stored("select distinct session from book") == ["{max(session, 8)}"]
    expect_each_turn_live(2, 100 + quantity)
  })
}

test "however two replicas' late messages overlap, the one that comes last ends the resync" {
  set_time_limit(2m)
  with_server(() => {
    var receipts = List<Text>()
    for turn in 0..turns {
      name = "T{turn}"
      _ = send([add(1, 1, 1)] + numbered([4]), name)
      (receipt, _) = overlap(
        turn,
        () => send(numbered([2]), name),
        () => send_by_another_replica(numbered([3]), name),
      )

      receipts.push(receipt)
      expect describe(ask_for("depth", name)) == "4: bids 11101 at 10; asks"
    }

    // The other replica's lines aren't in this log.
    expect Set.of(receipts).keys() == ["live at 4", "resyncing at 1"]
    expect logged("resync finished").size == receipts.count(receipt => receipt == "live at 4")
    expect_each_turn_live(4, 11_101)
  })
}

// In each turn, `begin` starts a new instrument's resync. Around when its fetch is answered,
// `interrupt` ends that resync and starts another. `check` comes while the second one is still
// waiting for its own snapshot. `first_ending` is logged by a first fetch that got to its end.
fn interrupt_each_fetch(
  first_ending: Str,
  begin: fn(Str),
  interrupt: concurrent fn(Str),
  check: fn(Str, Int),
) {
  for turn in 0..turns {
    name = "T{turn}"
    Peers.delay_ms = (trip * turns / 4).ms()
    begin(name)
    expect becomes_true(1s, () => Peers.fetched_at.size == 2 * turn + 1)

    // The fixed call is the first job's, once its reply arrives.
    Peers.delay_ms = 1_000
    _ = overlap(turn, () => wait(trip * turns / 4), () => interrupt(name))
    wait(500ms)
    expect listed("failed_fetches") == ["0"]
    check(name, turn)
  }

  // Some of the first jobs ended before they were interrupted, and some didn't.
  expect 0 < logged(first_ending).size < turns
}

test "wherever a removal lands in the end of a resync, the next book gets nothing of it" {
  set_time_limit(2m)
  fetch_fails = each(false, true)
  with_server(() => {
    interrupt_each_fetch(
      first_ending: if fetch_fails { "snapshot fetch failed" } else { "snapshot_sequence=500" },
      begin: name => {
        if not fetch_fails { offer(500, [bid(77)], name) }
        _ = send(numbered([3]), name)
      },
      interrupt: name => {
        offer(1, [bid(1)], name)
        expect remove(name) == 204
        _ = send(numbered([2]), name)
      },
      check: (name, _) => {
        expect listed("sequence") == ["0"] and await_depth(name) == "2: bids 101 at 10; asks"
      },
    )

    expect_each_turn_live(2, 101)
  })
}

test "wherever a new session lands in the end of a resync, its book gets nothing of that" {
  set_time_limit(2m)

  // The old book's fetch brings its own session's snapshot, or one that's only right for the next.
  (fetched_session, first_ending) = each((7, "snapshot_sequence=500"), (8, "snapshot fetch failed"))
  with_server(() => {
    interrupt_each_fetch(
      first_ending,
      begin: name => {
        offer(500, [first_ask], name, session: fetched_session)
        _ = send(numbered([3]), name, session: 7)
      },
      interrupt: name => {
        offer(1, [next_bid], name, session: 8)
        _ = send(numbered([2]), name, session: 8)
      },
      check: (name, _) => {
        expect listed("sequence") == ["0"] and await_depth(name) == "2: bids 104 at 90; asks"
      },
    )

    expect_each_turn_live(2, 104)
  })
}

test "wherever a late message lands in the end of a fetch, the next resync gets nothing of that" {
  set_time_limit(2m)
  fetch_fails = each(false, true)
  with_server(() => {
    interrupt_each_fetch(
      first_ending: if fetch_fails { "snapshot fetch failed" } else { "snapshot_sequence=2" },
      begin: name => {
        // The first snapshot has an ask that no message added, which shows whether it was used.
        if not fetch_fails { offer(2, [bid(101), first_ask], name) }
        _ = send([add(1, 1, 1)] + numbered([3]), name)
      },
      interrupt: name => {
        offer(4, [bid(7)], name)
        expect send(numbered([2]), name) == "live at 3"
        expect send(numbered([5]), name) == "resyncing at 3"
      },
      check: (name, turn) => {
        expect listed("sequence") == ["3"] and logged("resync finished").size == 2 * turn + 1
        was_restored = logged("resync finished")[2 * turn].contains("snapshot_sequence=2")
        expect stored_levels().has("{name} ask 101 8") == was_restored
        expect await_depth(name) == "5: bids 100007 at 10; asks"
      },
    )

    expect_each_turn_live(5, 100_007)
  })
}
