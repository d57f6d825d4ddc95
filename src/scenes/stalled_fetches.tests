// Fetches that are held up, and how they hold up no other.
import tasks
import server/scenarios { Peers, becomes_true, checkpoint, kill, set_peer, start, wait }
import ./helpers {
  add, ask_for, await_depth, await_failures, bid, everything_stored, expect_others_served,
  expect_quick_resync, listed, logged, modify, numbered, offer, remove, remove_by_another_replica,
  send, send_by_another_replica, stored, while_locked,
}
import ../main { with_server }
import ../wire { Instrument }

with main

test "a replica makes eight first fetches at once, and books that keep failing hold up no other" {
  with_server(() => {
    set_peer("recovery", :stall)
    since = checkpoint()
    for number in 0..12 { _ = send(numbered([2]), "STUCK{number}") }
    wait(5s)
    expect since.outgoing_calls("GET /snapshots").size == 8

    set_peer("recovery", :ok)
    offer(1, [bid(1)])
    _ = send(numbered([2]))
    expect becomes_true(10s, () => ask_for("best").status() == 200)
    expect listed("instrument").size == 12
  })
}

// Each is the number of failures of a book whose name begins with STUCK.
fn stuck_failures() -> List<Int> {
  stored("select failed_fetches from book where instrument like 'STUCK%' order by instrument")
    .map(count => count.to_int() else panic("it's a number"))
}

fn await_stuck_failures(within: Duration) {
  deadline = Clock.now() + within
  while stuck_failures().has(0) {
    expect Clock.now() < deadline
    wait(1s)
  }
}

test "sixty books whose fetches hang hold up no first fetch, and aren't starved or forgotten" {
  set_time_limit(3m)
  with_server(() => {
    Peers.delay_ms = 12_000
    for number in 0..60 { _ = send([modify(3, 1, 1)], "STUCK{number}") }
    await_stuck_failures(within: 90s)
    for number in 0..3 { expect_quick_resync("REAL{number}") }

    // Another book loses a message every quarter of a second.
    before = stuck_failures()
    _ = tasks.map_index(4 * 100, number => {
      wait(250ms * number)
      offer(3, [bid(7)], "MORE{number}")
      Peers.delays_ms["MORE{number}"] = 500
      send([add(1, 1, 5), modify(3, 1, 1)], "MORE{number}")
    })

    for at, failures in stuck_failures() { expect failures > before[at] }

    kill()
    start([])
    Peers.delay_ms = 0
    for number in 0..60 { offer(3, [bid(7)], "STUCK{number}") }
    wait(1m)
    expect listed("instrument").is_empty()
    for number in 0..60 {
      expect await_depth("STUCK{number}") == "3: bids 7 at 10; asks"
    }
  })
}

// What keeps the tries of the books named STUCK from ending.
type Trouble = call_hangs | book_is_locked | save_is_slow

// Runs `scene` while their next tries meet this trouble, which lasts for twelve seconds.
fn with_trouble(trouble: Trouble, books: Int, scene: concurrent fn()) {
  match trouble {
    :call_hangs => {
      Peers.delay_ms = 12_000
      scene()
    }
    :book_is_locked => {
      while_locked(
        "select instrument from book where instrument like 'STUCK%' for update",
        12s,
        scene,
      )
    }
    :save_is_slow => {
      while_locked(
        "select instrument from resting_order where order_id = 9 for update",
        12s,
        () => {
          for number in 0..books { offer(3, [bid(7)], "STUCK{number}") }
          scene()
        },
      )
    }
  }
}

test "wherever retries are held up, and however many, a first fetch isn't and other books are served" {
  set_time_limit(3m)
  (trouble, books) = (each(Trouble.all), each(8, 30))
  with_server(() => {
    _ = send([add(1, 1, 1)], "LIVE")
    for number in 0..books { _ = send([add(1, 9, 1), modify(3, 1, 1)], "STUCK{number}") }
    await_stuck_failures(within: 2s)
    with_trouble(trouble, books, () => {
      wait(4s)
      expect_others_served()
      _ = tasks.map_index(4, number => expect_quick_resync("REAL{number}"))
    })

    Peers.delay_ms = 0
    for number in 0..books { offer(3, [bid(7)], "STUCK{number}") }
    expect becomes_true(1m, () => listed("instrument").is_empty())
  })
}

test "however many first fetches are waiting, a retry keeps to its backoff" {
  with_server(() => {
    _ = send(numbered([2]), "STUCK")
    _ = await_failures(1)
    Peers.delays_ms["STUCK"] = 0
    Peers.delay_ms = 12_000
    for number in 0..40 { _ = send(numbered([2]), "NEW{number}") }

    // The tries are 1, 3, 7 and 15 seconds after the first, or a little more.
    wait(20s)
    expect stuck_failures() == [5]
  })
}

test "a replica makes eight first fetches and eight retries at once, and still serves other books" {
  with_server(() => {
    _ = send([add(1, 1, 1)], "LIVE")
    for number in 0..12 { _ = send([add(1, 9, 1), modify(3, 1, 1)], "STUCK{number}") }
    await_stuck_failures(within: 2s)
    for number in 0..12 { _ = send([add(1, 9, 1)], "NEW{number}") }
    with_trouble(:save_is_slow, 12, () => {
      for number in 0..12 {
        offer(3, [bid(7)], "NEW{number}")
        _ = send([modify(3, 1, 1)], "NEW{number}")
      }

      wait(4s)
      expect Peers.served == 16
      expect_others_served()
    })

    expect becomes_true(1m, () => listed("instrument").is_empty())
  })
}

test "the fetches of ten resyncs that late messages ended hold up no first fetch" {
  with_server(() => {
    Peers.delay_ms = 11_000
    _ = send([add(1, 1, 5)], "STALL")
    for pair in 1..=10 {
      for sequence in [2 * pair + 1, 2 * pair] {
        _ = send([modify(sequence, 1, 1)], "STALL")
        wait(50ms)
      }
    }

    expect await_depth("STALL") == "21: bids 25 at 10; asks"
    expect_quick_resync("REAL")
    wait(15s)
    expect await_depth("STALL") == "21: bids 25 at 10; asks" and listed("instrument").is_empty()
  })
}

type Ending = late_message | removal | new_session

// Ends the resync of a book that's missing message 2, and leaves a live book of that name.
fn end_resync(instrument: Instrument, ending: Ending, is_one_replica: Bool) {
  if ending is :removal {
    if is_one_replica {
      expect remove(instrument) == 204
    } else {
      remove_by_another_replica(instrument)
    }
  }

  (messages, session) =
    ([add(1, 1, 5), modify(2, 1, 1)], if ending is :new_session { 8 } else { 0 })
  if is_one_replica {
    expect send(messages, instrument, session: session).starts_with("live")
  } else {
    send_by_another_replica(messages, instrument, session)
  }
}

test "however a resync ends, and wherever its fetch is held up, that holds up no first fetch" {
  set_time_limit(3m)
  (ending, is_one_replica) = (each(Ending.all), each(true, false))

  // Each call hangs, or else its snapshot or its failure comes once its book is locked again.
  (delay_ms, has_snapshot) = each((11_000, false), (700, true), (700, false))
  with_server(() => {
    Peers.delay_ms = delay_ms
    names = List.filled_by(8, number => "STUCK{number}")
    _ = tasks.map(names, name => {
      if has_snapshot { offer(3, [bid(77)], name) }
      _ = send([add(1, 1, 5), modify(3, 1, 1)], name)
      wait(500ms)
      end_resync(name, ending, is_one_replica)
    })

    ended = everything_stored()
    while_locked("select instrument from book for update", 3s, 1ms, () => {
      _ = tasks.map_index(8, number => expect_quick_resync("REAL{number}"))
    })

    for number in 0..8 { expect remove("REAL{number}") == 204 }
    wait(15s)
    expect everything_stored() == ended and Peers.fetched_at.size == 16
    expect logged("failed,").is_empty() and logged("fetch failed").is_empty()
  })
}

test "a steady run of resyncs that late messages end holds up no first fetch" {
  set_time_limit(2m)
  with_server(() => {
    Peers.delay_ms = 11_000
    _ = tasks.map_index(21, number => {
      if number == 20 {
        wait(1s)
        return expect_quick_resync("REAL")
      }

      _ = send([add(1, 1, 5)], "SWAP{number}")
      for pair in 1..=15 {
        for sequence in [2 * pair + 1, 2 * pair] {
          _ = send([modify(sequence, 1, 1)], "SWAP{number}")
          wait(100ms)
        }
      }
    })
  })
}
