// Books that stay locked for long, and how they hold up no other.
//
// A large snapshot takes many seconds to save, with its book locked. A statement takes none of a
// test's time, so these keep a resync waiting for a row instead.
import sql
import tasks
import server/scenarios { Peers, becomes_true, set_peer, wait }
import ./helpers {
  add, adding, await_depth, bid, everything_stored, expect_live, expect_others_served, listed,
  modify, next_bid, numbered, offer, outcome, post, remove, send, stored, usual_orders,
  while_locked,
}
import ../main { with_server }

with main

test "while eight snapshots are being saved, other books are served" {
  with_server(() => {
    _ = send([add(1, 1, 1)], "LIVE")
    for number in 0..8 {
      _ = send([add(1, 9, 1)], "BIG{number}")
      offer(2, [bid(1)], "BIG{number}")
    }

    while_locked("select instrument from resting_order where order_id = 9 for update", 8s, () => {
      _ = tasks.map_index(9, number => {
        if number == 8 {
          wait(4s)
          return expect_others_served()
        }

        expect send(numbered([3]), "BIG{number}") == "resyncing at 1"
        wait(2s)
        expect send(numbered([4]), "BIG{number}") == "live at 4"
      })
    })
  })
}

test "however many batches wait for resyncs, they keep their order and hold up nobody else" {
  set_time_limit(2m)
  (books, batches) = each((1, 40), (8, 2), (20, 1), (20, 4))

  // Another replica has the books locked, or resyncs are slow to save orders or to clear buffers.
  locking: sql.Statement<Text> = match each(0..3) {
    0 => "select instrument from book where instrument <> 'LIVE' for update"
    1 => "select instrument from resting_order where order_id = 9 for update"
    else => "select instrument from buffered_message for update"
  }

  with_server(() => {
    _ = send([add(1, 1, 1)], "LIVE")
    set_peer("recovery", :slow(1s))
    for book_number in 0..books {
      offer(2, [bid(1)], "BIG{book_number}")
      _ = send([add(1, 9, 1), modify(3, 1, 1)], "BIG{book_number}")
    }

    // Each book is sent a batch every 50 ms, with no wait for the last one's receipt.
    while_locked(locking, 7s, () => {
      _ = tasks.all(
        () => tasks.map_index(books * batches, at => {
          wait(2s + 50ms * (at / books))
          send([modify(4 + at / books, 1, 1)], "BIG{at % books}")
        }),
        () => {
          wait(5s)
          expect_others_served()
        },
      )
    })

    expect becomes_true(1m, () => listed("instrument").is_empty())
    expect stored(
      "select quantity, count(*) from price_level where instrument <> 'LIVE' group by 1"
    ) == ["{2 + batches} {books}"]

    // A batch that overtook another would have caused a second resync.
    expect Peers.served == books
  })
}

test "a batch whose book stays locked is refused after 30 seconds, and can be sent again" {
  set_time_limit(2m)
  with_server(() => {
    _ = send([add(1, 1, 1)])
    while_locked("select instrument from book for update", 32s, () => {
      began = Clock.now()
      expect tasks.map_index(2, _ => post(numbered([2])).status()) == [503, 503]
      expect 30s <= Clock.now() - began < 31s
    })

    expect_live(1, 1)
    expect send(numbered([2])) == "live at 2"
  })
}

test "a removal whose book stays locked is refused after 30 seconds, and can be sent again" {
  set_time_limit(2m)

  // It can't have the book, or else it's stopped partway.
  locking: sql.Statement<Text> = match each(0..2) {
    0 => "select instrument from book for update"
    else => "select instrument from price_level for update"
  }

  with_server(() => {
    _ = send([add(1, 1, 1)])
    while_locked(locking, 33s, 100ms, () => {
      began = Clock.now()
      expect tasks.map_index(2, _ => remove()) == [503, 503]
      expect 30s <= Clock.now() - began < 31s
    })

    expect everything_stored() == ["book 1", "level 1", "order 1"]
    expect remove() == 204
  })
}

test "a removal keeps its place among the batches that wait for a book" {
  with_server(() => {
    _ = send([add(1, 1, 1)])
    while_locked("select instrument from book for update", 2s, () => {
      _ = tasks.map_index(3, at => {
        wait(100ms * at)
        match at {
          0 => expect send(numbered([2])) == "live at 2"
          1 => expect remove() == 204
          else => expect send([add(1, 2, 7)]) == "live at 1"
        }
      })
    })

    expect_live(1, 7)
  })
}

test "however many removals wait or take long, other books are served" {
  set_time_limit(2m)
  (books, removals) = each((1, 40), (3, 2), (20, 1))

  // Another replica has the books locked, or their orders are slow to delete.
  are_books_locked = each(true, false)
  locking: sql.Statement<Text> = if are_books_locked {
    "select instrument from book where instrument <> 'LIVE' for update"
  } else {
    "select instrument from resting_order where order_id = 9 for update"
  }

  with_server(() => {
    _ = send([add(1, 1, 1)], "LIVE")
    for number in 0..books { _ = send([add(1, 9, 1)], "BIG{number}") }
    while_locked(locking, 5s, () => {
      (statuses, _) = tasks.all(
        () => tasks.map_index(books * removals, at => remove("BIG{at % books}")),
        () => {
          wait(2s)
          expect_others_served()

          // Another removal only waits if four books are being deleted.
          began = Clock.now()
          expect remove("LIVE") == 204
          expect (Clock.now() - began < 1s) == (are_books_locked or books < 4)
        },
      )

      expect statuses.count(status => status == 204) == books
      expect statuses.all(status => status == 204 or status == 404)
    })

    expect everything_stored().is_empty()
  })
}

test "however many new sessions wait or take long, they keep their order and other books are served" {
  set_time_limit(2m)
  (books, are_books_locked) = each((20, true), (200, false))
  locking: sql.Statement<Text> = if are_books_locked {
    "select instrument from book where instrument <> 'LIVE' for update"
  } else {
    "select instrument from resting_order where order_id = 9 for update"
  }

  with_server(() => {
    _ = send([add(1, 1, 1)], "LIVE")
    for number in 0..books { _ = send([add(1, 9, 1)], "BIG{number}", session: 7) }
    while_locked(locking, 5s, () => {
      _ = tasks.all(
        // Each book's second batch doesn't wait for the first one's receipt.
        () => tasks.map_index(books * 2, at => {
          sequence = 1 + at / books
          wait(500ms * (sequence - 1))
          expect send([add(sequence, sequence, 2)], "BIG{at % books}", session: 8)
            == "live at {sequence} in 8"
        }),
        () => {
          wait(2s)
          expect_others_served()

          // New sessions count among the four removals, unless they're waiting for their books.
          began = Clock.now()
          expect remove("LIVE") == 204
          expect (Clock.now() - began < 1s) == are_books_locked
        },
      )
    })

    expect stored("select quantity, count(*) from price_level group by 1") == ["4 {books}"]
  })
}

test "a new session that can't delete its book is refused after 30 seconds, and can be sent again" {
  set_time_limit(2m)
  with_server(() => {
    // Four are stopped partway, and the fifth never gets its turn.
    for number in 0..5 { _ = send(usual_orders(), "BIG{number}", session: 7) }
    while_locked("select instrument from price_level for update", 33s, 100ms, () => {
      began = Clock.now()
      outcomes = tasks.map_index(5, number => {
        outcome(post([adding(1, next_bid)], "BIG{number}", session: 8))
      })

      expect outcomes.all(refusal => refusal == "503") and 30s <= Clock.now() - began < 31s
    })

    for number in 0..5 {
      expect await_depth("BIG{number}") == "2: bids 5 at 100; asks 8 at 101"
      expect send([adding(1, next_bid)], "BIG{number}", session: 8) == "live at 1 in 8"
    }
  })
}
