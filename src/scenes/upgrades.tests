// What an older build left in the database.
import sql
import server/db { Schema }
import server/jobs_sql
import server/scenarios { Peers, anonymous, becomes_true, start, wait }
import server/test_db
import ./helpers {
  ask_for, await_depth, bid, delete, describe, expect_quick_resync, listed, offer, outcome, remove,
  run_sql, send, stored,
}
import ../database
import ../main { replica, two_seconds, usual_settings, with_server }

with main

// Older builds had just this queue.
data OldFetches {}
OldFetches is jobs_sql.Queue<Text> { name = "snapshot_fetches" }

fn queue_as_older_build(instrument: Text) {
  db.transaction(tx => OldFetches {}.add(edit tx, instrument, instrument))
}

test "books from before sessions are in session 0, and count as heard from at the upgrade" {
  old_rows: [Sql] = [
    "insert into book values ('KEPT', 2, null), ('WAIT', 0, now())",
    "insert into resting_order values ('KEPT', 1, 'bid', 100, 5), ('KEPT', 2, 'ask', 101, 8)",
    "insert into price_level values ('KEPT', 'bid', 100, 5), ('KEPT', 'ask', 101, 8)",
    """
      insert into buffered_message values
        ('WAIT', 2, '\{"type":"add","sequence":2,"order_id":2,"side":"ask","price":101,"quantity":8}')
      """,
  ]

  old_steps = database.Migrations.steps[..5]
  test_db.run(
    replica,
    old_steps,
    autostart: false,
    settings: usual_settings(),
    inserts: old_rows,
    () => {
      queue_as_older_build("WAIT")
      offer(1, [], "WAIT")
      wait(1m)
      start(two_seconds)
      expect becomes_true(1s, () => anonymous().get("/healthz").end is :status(200))
      expect describe(ask_for("depth", "KEPT")) == "2: bids 5 at 100; asks 8 at 101"
      expect ask_for("depth", "KEPT").int_at("session") == 0
      expect send([delete(3, 1)], "KEPT") == "live at 3"
      expect await_depth("WAIT") == "2: bids; asks 8 at 101"
      wait(2s)
      expect outcome(ask_for("best", "WAIT")) == "409 stale"
    },
  )
}

test "an older build's fetches hold up no first fetch, and end with their resyncs" {
  with_server(() => {
    Peers.delay_ms = 12_000
    for number in 0..20 {
      name: Text = "STUCK{number}"
      run_sql("insert into book (instrument, resyncing_since) values ({name}, now())")
      queue_as_older_build(name)
    }

    wait(1s)
    expect Peers.fetched_at.size == 8
    expect_quick_resync("REAL")

    expect remove("STUCK0") == 204
    expect stored("select count(*) from st_jobs") == ["19"]
    Peers.delay_ms = 0
    for number in 1..20 { offer(1, [bid(5)], "STUCK{number}") }
    expect becomes_true(1m, () => listed("instrument").is_empty())
  })
}
