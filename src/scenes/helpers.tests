// What the tests of several subjects share. A helper's instrument is ACME unless it's given one.
import json
import sql
import tasks
import server/db
import server/scenarios {
  Checkpoint, Peers, Reply, TestClient, as_user, becomes_true, set_peer, wait,
}
import server/test_db
import ../book { Delta, OrderId, Price, Quantity, Side }
import ../intake
import ../main
import ../removal
import ../wire {
  Add, Batch, Delete, Instrument, Message, MessageSequence, Modify, RestingOrder, Session,
}

with main

// ## Orders and messages

// Order 1, as a bid at 10.
pub fn bid(quantity: Quantity) -> RestingOrder {
  RestingOrder { order_id: 1, side: :bid, price: 10, quantity }
}

pub const first_bid = RestingOrder { order_id: 1, side: :bid, price: 100, quantity: 5 }
pub const first_ask = RestingOrder { order_id: 2, side: :ask, price: 101, quantity: 8 }

pub const next_bid = RestingOrder { order_id: 1, side: :bid, price: 90, quantity: 4 }

pub fn add(
  sequence: MessageSequence,
  order_id: OrderId,
  quantity: Quantity,
  side: Side = :bid,
  price: Price = 10,
) -> Message {
  :add(Add { sequence, order_id, side, price, quantity })
}

pub fn modify(sequence: MessageSequence, order_id: OrderId, quantity_change: Delta) -> Message {
  :modify(Modify { sequence, order_id, quantity_change })
}

pub fn delete(sequence: MessageSequence, order_id: OrderId) -> Message {
  :delete(Delete { sequence, order_id })
}

pub fn adding(sequence: MessageSequence, order: RestingOrder) -> Message {
  add(sequence, order.order_id, order.quantity, order.side, order.price)
}

pub fn usual_orders() -> List<Message> { [adding(1, first_bid), adding(2, first_ask)] }

// Message n adds 10^n to order 1, so the digits of its quantity count how often each was applied.
pub fn numbered(sequences: [MessageSequence]) -> List<Message> {
  sequences.map(sequence => modify(sequence, 1, 10.pow(sequence)))
}

// ## The feed

pub fn client(name: Str) -> TestClient {
  as_user(name).with_header("authorization", "Bearer test-token-of-{name}")
}

pub fn post(
  messages: [Message],
  instrument: Str = "ACME",
  session: Int? = none,
  last_sequence: Int? = none,
) -> Reply {
  var body = json.object().put("messages", messages)
  if session is some(number) { body = body.put("session", number) }
  if last_sequence is some(last) { body = body.put("last_sequence", last) }
  client("feed").post("/books/{instrument}/messages", body.finish())
}

// A refusal, as in "409 old_session", or a receipt, as in "live at 3 in 7". A receipt of session 0
// is just "live at 3".
pub fn outcome(reply: Reply) -> Text {
  match reply.status() {
    200 => {
      session = reply.int_at("session")
      in_session = if session == 0 { "" } else { " in {session}" }
      "{reply.text_at("status")} at {reply.int_at("sequence")}{in_session}"
    }
    409 => "409 {reply.text_at("code")}"
    else => "{reply.status()}"
  }
}

// Posts a batch that has to be taken, and returns its `outcome`.
pub fn send(
  messages: [Message],
  instrument: Str = "ACME",
  session: Int? = none,
  last_sequence: Int? = none,
) -> Text {
  reply = post(messages, instrument, session, last_sequence)
  expect reply.status() == 200
  outcome(reply)
}

// Sends a heartbeat.
pub fn beat(last_sequence: Int, instrument: Str = "ACME", session: Int? = none) -> Text {
  send([], instrument, session, last_sequence)
}

// A replica has a book's batches take turns, so only another's can race them in the database.
pub fn send_by_another_replica(messages: [Message], instrument: Instrument, session: Session = 0) {
  batch = Batch { messages: copy messages, session }
  while db.read_committed(tx => intake.take_in(edit tx, instrument, batch, earlier_book: :replace))
      is :busy {
    wait(trip)
  }
}

// ## The recovery server

// Has the recovery server answer with this snapshot from now on.
pub fn offer(
  sequence: Int,
  orders: [RestingOrder],
  instrument: Str = "ACME",
  session: Int? = none,
) {
  var snapshot = json.object().put("instrument", instrument)
  if session is some(number) { snapshot = snapshot.put("session", number) }
  Peers.snapshots[instrument] = snapshot.put("sequence", sequence).put("orders", orders).finish()
}

// ## Traders

pub fn ask_for(view: Str, instrument: Str = "ACME") -> Reply {
  client("trader").get("/books/{instrument}/{view}")
}

// A live book's depth, as in "2: bids 5 at 100; asks 8 at 101".
pub fn describe(depth: Reply) -> Text {
  sides = ["bids", "asks"].map(side => {
    levels = List.filled_by(depth.int_at("{side}.size"), at => {
      " {depth.int_at("{side}.{at}.quantity")} at {depth.int_at("{side}.{at}.price")}"
    })

    "{side}{levels.join(",")}"
  })

  "{depth.int_at("sequence")}: {sides.join("; ")}"
}

pub fn await_depth(instrument: Str = "ACME", within: Duration = 1s) -> Text {
  expect becomes_true(within, () => ask_for("depth", instrument).status() == 200)
  describe(ask_for("depth", instrument))
}

// ## Operators

pub fn resyncs() -> Reply { client("operator").get("/resyncs") }

// One field of each book in the operators' list, as JSON.
pub fn listed(field: Str, list: Str = "books") -> List<Text> {
  reply = resyncs()
  List.filled_by(reply.int_at("{list}.size"), at => reply.json_at("{list}.{at}.{field}"))
}

// Waits for the first book that's listed to have this many failures, and returns the last one.
pub fn await_failures(count: Int) -> Text {
  expect becomes_true(1m, () => resyncs().int_at("books.0.failed_fetches") == count)
  resyncs().text_at("books.0.last_failure")
}

// Returns the status.
pub fn remove(instrument: Str = "ACME", caller: Str = "operator") -> Int {
  client(caller).delete("/books/{instrument}").status()
}

pub fn remove_by_another_replica(instrument: Instrument) {
  while db.read_committed(tx => removal.try_remove(edit tx, instrument, "other")) is none {
    wait(trip)
  }
}

// The lines of the log so far that have these words.
pub fn logged(words: Str) -> List<Text> {
  Checkpoint {}.log_lines().filter(line => line.contains(words))
}

// ## The database

pub fn run_sql(statement: sql.Statement) { _ = db.execute(statement) }

// Each row's values, with spaces between.
pub fn stored(query: Sql) -> List<Text> {
  test_db.rows(query).map(row => row.map(cell => cell else "null").join(" "))
}

pub fn stored_levels() -> List<Text> {
  stored("select instrument, side, price, quantity from price_level order by 1, 2, 3")
}

pub fn buffered() -> List<Text> { stored("select sequence from buffered_message order by 1") }

// A line for each row of every table, and one that counts the queued fetches, if there are any.
pub fn everything_stored() -> List<Text> {
  stored("""
    select 'book', sequence from book
    union all select 'buffered', sequence from buffered_message
    union all select 'level', quantity from price_level
    union all select 'order', quantity from resting_order
    union all select 'fetch', count(*) from st_jobs group by owner
    order by 1, 2
    """)
}

// How long a trip to the database takes, in the tests that slow it down.
pub const trip = 10ms

// Runs `scene` while another connection holds the locks that `locking` takes, for `time` in all.
// A longer `trip_time` makes a long wait cheaper to simulate.
pub fn while_locked(
  locking: sql.Statement<Text>,
  time: Duration,
  trip_time: Duration = trip,
  scene: concurrent fn(),
) {
  set_peer("sql", :slow(trip_time))
  until = Clock.now() + time
  _ = tasks.all(
    () => {
      db.transaction(tx => {
        _ = tx.all<Text>(locking)
        while Clock.now() < until { _ = tx.one<Int>("select 1") }
      })
    },
    () => {
      wait(trip_time * 20)
      scene()
    },
  )

  set_peer("sql", :ok)
}

// ## Checks

// Waits for ACME to be live at this sequence, with just this quantity, as a bid at 10. No other
// book may have a level or be resyncing.
pub fn expect_live(sequence: Int, quantity: Int, within: Duration = 1m) {
  expect becomes_true(within, () => ask_for("best").status() == 200)
  expect ask_for("best").int_at("sequence") == sequence
  expect stored_levels() == ["ACME bid 10 {quantity}"] and buffered().is_empty()
  expect resyncs().int_at("books.size") == 0
}

pub fn expect_levels_add_up() {
  expect stored_levels() == stored("""
    select instrument, side, price, sum(quantity) from resting_order
    group by 1, 2, 3 order by 1, 2, 3
    """)
}

// The book LIVE has to be at sequence 1.
pub fn expect_others_served() {
  began = Clock.now()
  expect send([add(2, 2, 1)], "LIVE") == "live at 2"
  expect ask_for("best", "LIVE").int_at("sequence") == 2
  expect resyncs().status() == 200
  expect Clock.now() - began < 1s
}

// A new instrument loses message 2, and the recovery server answers for it in half a second.
pub fn expect_quick_resync(instrument: Str) {
  offer(3, [bid(7)], instrument)
  Peers.delays_ms[instrument] = 500
  expect send([add(1, 1, 5)], instrument) == "live at 1"
  expect send([modify(3, 1, 1)], instrument) == "resyncing at 1"
  expect await_depth(instrument, within: 1_500ms) == "3: bids 7 at 10; asks"
}
