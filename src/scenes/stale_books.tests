// A book's age, and when it's stale.
import server/scenarios { Peers, becomes_true, checkpoint, day, kill, move_clock, start, wait }
import ./helpers {
  adding, ask_for, await_depth, beat, bid, delete, describe, first_ask, first_bid, listed, numbered,
  offer, outcome, post, resyncs, run_sql, send, usual_orders, while_locked,
}
import ../main { two_seconds, with_server }
import ../wire { Message }

with main

fn age_in_seconds(instrument: Str = "ACME", view: Str = "best") -> Int {
  ask_for(view, instrument).int_at("age_ms") / 1_000
}

test "a live book is heard from by a new message or an up-to-date heartbeat, and nothing else" {
  with_server(() => {
    _ = send(usual_orders(), "OTHER", session: 7)
    _ = send(usual_orders(), session: 7)
    wait(3s)
    expect send(usual_orders(), session: 7) == "live at 2 in 7"
      and send([], session: 7) == "live at 2 in 7"
    expect send([adding(1, first_bid)], session: 7, last_sequence: 1) == "live at 2 in 7"
    expect outcome(post([], session: 6, last_sequence: 9)) == "409 old_session"
    expect outcome(post([], session: 8)) == "404"
    kill()
    start([])
    expect age_in_seconds() == 3 and age_in_seconds(view: "depth") == 3

    _ = match each(0..4) {
      0 => send([delete(3, 1)], session: 7)
      1 => beat(2, session: 7)
      2 => send(usual_orders(), session: 7, last_sequence: 2)
      else => beat(0, session: 8)
    }

    expect age_in_seconds() == 0 and age_in_seconds("OTHER") == 3
  })
}

test "a resyncing book is heard from in the same ways, and not by its snapshot" {
  (messages, last_sequence, age) = each<(List<Message>, Int?, Int)>(
    (numbered([4]), none, 0),
    (numbered([2, 4]), none, 0),
    (numbered([]), some(2), 0),
    (numbered([]), some(1), 5),
    (numbered([2]), none, 5),
    (numbered([5]), none, 5),
  )

  with_server(() => {
    offer(5, [bid(1)])
    Peers.delay_ms = 5_000
    _ = send(usual_orders() + numbered([5]))
    wait(4_500ms)
    expect send(messages, session: 0, last_sequence: last_sequence) == "resyncing at 2"
    expect await_depth() == "5: bids 1 at 10; asks" and age_in_seconds() == age
  })
}

test "a book's age runs from when its batch was saved, however long that took" {
  with_server(() => {
    _ = send(usual_orders(), session: 7)
    while_locked("select instrument from price_level for update", 3s, () => {
      expect beat(0, session: 8) == "live at 0 in 8" and age_in_seconds() == 0
    })
  })
}

test "a book that only gets repeats goes stale, until it's heard from" {
  with_server(two_seconds, () => {
    began = Clock.now()
    for instrument in ["IDLE", "BEAT"] { _ = send([adding(1, first_bid)], instrument) }
    for _ in 0..6 {
      wait(500ms)
      expect beat(1, "BEAT") == "live at 1" and beat(0, "IDLE") == "live at 1"
      expect send([adding(1, first_bid)], "IDLE") == "live at 1" and send([], "IDLE") == "live at 1"
    }

    expect age_in_seconds("BEAT") == 0
    for _ in 0..2 {
      for view in ["best", "depth"] { expect outcome(ask_for(view, "IDLE")) == "409 stale" }
      expect listed("instrument", "stale") == [`"IDLE"`] and listed("instrument").is_empty()
      expect 3_000 <= resyncs().int_at("stale.0.age_ms") <= (Clock.now() - began).ms()
      kill()
      start([])
    }

    expect Peers.fetched_at.is_empty() and send([adding(2, first_ask)], "IDLE") == "live at 2"
    expect describe(ask_for("depth", "IDLE")) == "2: bids 5 at 100; asks 8 at 101"
    expect resyncs().json_at("stale") == "[]"
  })
}

test "a resyncing book is never stale, but may be as soon as it's live" {
  with_server(two_seconds, () => {
    offer(1, [first_bid], "SLOW")
    Peers.delay_ms = 4_000
    _ = send([adding(2, first_ask)], "SLOW")
    wait(3s)
    expect outcome(ask_for("best", "SLOW")) == "409 resyncing"
      and resyncs().json_at("stale") == "[]"

    expect becomes_true(2s, () => listed("instrument").is_empty())
    expect outcome(ask_for("best", "SLOW")) == "409 stale"
    expect beat(2, "SLOW") == "live at 2"
    expect describe(ask_for("depth", "SLOW")) == "2: bids 5 at 100; asks 8 at 101"
  })
}

test "operators see the oldest stale book first, and then go by name" {
  with_server(two_seconds, () => {
    for at, instrument in ["M", "b", "a", "Z"] {
      _ = send(usual_orders()[..1 + at % 2], instrument, session: at)
      wait(1s)
    }

    run_sql("update book set heard_at = now() - {2500ms} where instrument <> 'M'")

    _ = send(usual_orders(), "FRESH")
    expect listed("instrument", "stale") == [`"M"`, `"Z"`, `"a"`, `"b"`]
    expect listed("session", "stale") == ["0", "3", "2", "1"]
    expect listed("sequence", "stale") == ["1", "2", "1", "2"]
  })
}

test "a book is shown up to its limit, and for good if there's none" {
  (limit, shown_for, later) = each<(List<Text>, Duration, Str)>(
    (["STALE_AFTER_SECONDS=1"], 900ms, "409 stale"),
    (["STALE_AFTER_SECONDS=86400"], day - 100ms, "409 stale"),
    ([], day * 400, "shown"),
  )

  with_server(limit, () => {
    _ = send(usual_orders())
    move_clock(shown_for)
    expect ask_for("best").int_at("age_ms") >= shown_for.ms() and resyncs().json_at("stale") == "[]"
    move_clock(200ms)
    best = ask_for("best")
    expect (if best.status() == 200 { "shown" } else { outcome(best) }) == later
    expect listed("instrument", "stale").is_empty() == (later == "shown")
  })
}

test "a limit that isn't from 1 to 86,400 seconds stops the service from starting" {
  limit = each("0", "-1", "86401", "1.5", "2s", "off", " ")
  with_server(() => {
    kill()
    since = checkpoint()
    start(["STALE_AFTER_SECONDS={limit}"])
    expect since.exit_codes() == [2] and since.was_logged("STALE_AFTER_SECONDS")
  })
}
