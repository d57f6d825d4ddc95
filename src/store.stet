// All of the service's SQL. Lock a book's row before you change its contents or its buffer.
import json
import sql { Row }
import server/db { Tx }
import server/row { required }
import server/tables
import ./affected
import ./book { Book, Level, Order, OrderId, Price, Quantity, Side }
import ./patch { Patch }
import ./sequencing { Messages, Sequence }
import ./wire { Message, RestingOrder, Session }

// ## Books

// `sequence` is that of the last message applied, and `last_sequence` is the highest that the feed
// has said that it sent. The book is live unless `resyncing_since` is set. The failures are those
// of the current resync.
pub data BookRow {
  instrument: Text,
  session: Session,
  sequence: Sequence,
  last_sequence: Sequence,
  resyncing_since: Moment? = none,
  failed_fetches: Int = 0,
  last_failure: Text? = none,
}

pub BookRow is Row { keyed_by = ["instrument"] }

BookRow is tables.Shared {
  name = "book"
  fixed = ["session"]
}

pub fn BookRow.is_live(self) -> Bool { @resyncing_since is none }

pub fn BookRow.waited(self, now: Moment) -> Duration {
  now - (@resyncing_since else panic("only a resyncing book is waiting"))
}

// The row once its resync has ended.
pub fn BookRow.live_at(self, sequence: Sequence) -> BookRow {
  BookRow { ..copy self, sequence, resyncing_since: none, failed_fetches: 0, last_failure: none }
}

fn find_book(edit tx: Tx, instrument: Str) -> BookRow? {
  tx.find<BookRow>(BookRow.rows(), instrument)
}

// A book is busy if someone else has it locked.
pub type Lock = held(BookRow) | busy | missing

// It never waits.
pub fn try_lock_book(edit tx: Tx, instrument: Str) -> Lock {
  locked = tx.execute_one<BookRow>("""
    select * from {BookRow.rows()} where instrument = {instrument} for no key update skip locked
    """)

  if locked is some(row) { return :held(row) }
  if find_book(edit tx, instrument) is none { :missing } else { :busy }
}

// Adds an empty, live book at sequence 0, or returns none if someone else got there first. Only
// call it for a book that's missing, since an insert would wait for whoever is changing the row.
pub fn try_add_book(edit tx: Tx, instrument: Str, session: Session) -> BookRow? {
  tx.execute_one<BookRow>("""
    insert into {BookRow.rows()} (instrument, session) values ({instrument}, {session})
    on conflict do nothing returning *
    """)
}

pub fn lock_book(edit tx: Tx, instrument: Str) -> BookRow? {
  tx.find_for_update<BookRow>(BookRow.rows(), instrument)
}

pub fn save_book(edit tx: Tx, before: BookRow, after: BookRow) {
  tx.save(BookRow.rows(), before, after)
}

// Its contents and its buffer go with it.
pub fn remove_book(edit tx: Tx, row: BookRow) {
  tx.execute("delete from {OrderRow.rows()} where instrument = {row.instrument}")
  tx.execute("delete from {LevelRow.rows()} where instrument = {row.instrument}")
  delete_buffer(edit tx, row.instrument)
  tx.delete(BookRow.rows(), row)
}

// The longest wait comes first.
pub fn resyncing_books(edit tx: Tx) -> List<BookRow> {
  tx.all<BookRow>("""
    select * from {BookRow.rows()} where resyncing_since is not null
    order by resyncing_since, instrument
    """)
}

// ## Ages
// These go by the database's clock, since the replicas' may differ. They don't use `now()`, which
// is when the transaction began, and so may be before a long deletion or another batch's commit.

// `heard_at` isn't in BookRow, so nothing else changes it.
pub fn mark_heard(edit tx: Tx, instrument: Str) {
  tx.execute(
    "update {BookRow.rows()} set heard_at = clock_timestamp() where instrument = {instrument}"
  )
}

// `age` is the time since the book was heard from.
pub data AgedBook is Row { row: BookRow, age: Duration }

pub fn find_aged_book(edit tx: Tx, instrument: Str) -> AgedBook? {
  tx.one<AgedBook>("""
    select *, clock_timestamp() - heard_at as age from {BookRow.rows()} where instrument = {instrument}
    """)
}

// The subquery has the clock read once, so that the ages can be compared.
pub fn aged_books(edit tx: Tx) -> List<AgedBook> {
  tx.all<AgedBook>("select *, (select clock_timestamp()) - heard_at as age from {BookRow.rows()}")
}

// ## Contents
// A book's contents are its orders and its levels, which are only ever saved together.

data OrderRow is Row { instrument: Text, order: RestingOrder }
OrderRow is tables.Shared { name = "resting_order" }

data LevelRow is Row { instrument: Text, side: Side, price: Price, quantity: Quantity }
LevelRow is tables.Shared { name = "price_level" }

pub data Quote is Row { price: Price, quantity: Quantity }

// The highest bids or the lowest asks, best first.
pub fn best_levels(edit tx: Tx, instrument: Str, side: Side, count: Int) -> List<Quote> {
  best_first: sql.Fragment<Quote> = match side {
    :bid => "price desc"
    :ask => "price"
  }

  tx.all<Quote>("""
    select price, quantity from {LevelRow.rows()} where instrument = {instrument} and side = {side}
    order by {best_first} limit {count}
    """)
}

// Loads the part of a book that these messages can affect: the orders that they name, and the
// totals of those orders' levels and of any that they add to. So a batch's cost doesn't grow with
// the rest of the book. affected.part_is_enough assumes that it does, as `is_loaded` there says.
pub fn load_affected_contents(edit tx: Tx, instrument: Str, messages: Messages) -> Book {
  named = affected.named_by(messages)
  orders = stored_book(find_orders(edit tx, instrument, named.ids))
  levels = find_levels(edit tx, instrument, named.levels + orders.levels.keys())
  book.part_of(orders, levels) else panic("a stored level is less than its orders")
}

pub fn load_all_contents(edit tx: Tx, instrument: Str) -> Book {
  stored_book(tx.all<RestingOrder>("""
    select order_id, side, price, quantity from {OrderRow.rows()} where instrument = {instrument}
    """))
}

fn stored_book(orders: [RestingOrder]) -> Book {
  wire.book_of(orders) catch fault { panic("the stored orders don't make a book: {fault}") }
}

// Writes what differs between the contents as they were loaded and as they are now.
pub fn save_contents(edit tx: Tx, instrument: Str, before: Book, after: Book) {
  writes = affected.writes_between(before, after)
  save_orders(edit tx, instrument, writes.orders)
  save_levels(edit tx, instrument, writes.levels)
}

fn save_levels(edit tx: Tx, instrument: Str, levels: Patch<Level, Quantity>) {
  rows = levels.written.map((level, quantity) => {
    LevelRow { instrument, side: level.side, price: level.price, quantity }
  })

  _ = tx.insert_all(
    LevelRow.rows(),
    rows,
    "(instrument, side, price) do update set quantity = excluded.quantity",
  )

  delete_levels(edit tx, instrument, levels.removed)
}

fn save_orders(edit tx: Tx, instrument: Str, orders: Patch<OrderId, Order>) {
  rows = orders.written.map((order_id, order) => {
    Level { side, price } = order.level
    OrderRow { instrument, order: RestingOrder { order_id, side, price, quantity: order.quantity } }
  })

  // An id that's deleted and added again in one batch may have moved to another level.
  _ = tx.insert_all(OrderRow.rows(), rows, """
    (instrument, order_id) do update
    set side = excluded.side, price = excluded.price, quantity = excluded.quantity
    """)

  delete_orders(edit tx, instrument, orders.removed)
}

// ## Rows by their keys
// Given a list of keys or a join, Postgres reads all of a book that it takes to be small, as it
// does any that's newer than its statistics. So these look up each key in a subquery of its own,
// which the `limit` keeps from being made into a join. A delete has no such form, so it's given the
// rows' places, which can't change while their book is locked.

fn find_orders(edit tx: Tx, instrument: Str, ids: [OrderId]) -> List<RestingOrder> {
  tx.all<RestingOrder>("""
    select found.* from unnest({Set.of(ids).keys()}::bigint[]) wanted (id), lateral (
      select order_id, side, price, quantity from {OrderRow.rows()}
      where instrument = {instrument} and order_id = wanted.id limit 1) found
    """)
}

fn delete_orders(edit tx: Tx, instrument: Str, ids: [OrderId]) {
  if ids.is_empty() { return }
  tx.execute("""
    delete from {OrderRow.rows()} where ctid = any(array(
      select found.place from unnest({ids}::bigint[]) wanted (id), lateral (
        select place from order_place
        where instrument = {instrument} and order_id = wanted.id limit 1) found))
    """)
}

fn find_levels(edit tx: Tx, instrument: Str, levels: [Level]) -> Map<Level, Quantity> {
  (sides, prices) = columns_of(Set.of(levels).keys())
  rows = tx.all<LevelRow>("""
    select found.* from unnest({sides}::text[], {prices}::bigint[]) wanted (side, price), lateral (
      select * from {LevelRow.rows()}
      where instrument = {instrument} and side = wanted.side and price = wanted.price limit 1) found
    """)

  Map.of(rows, row => (Level { side: row.side, price: row.price }, row.quantity))
}

fn delete_levels(edit tx: Tx, instrument: Str, levels: [Level]) {
  if levels.is_empty() { return }
  (sides, prices) = columns_of(levels)
  tx.execute("""
    delete from {LevelRow.rows()} where ctid = any(array(
      select found.place from unnest({sides}::text[], {prices}::bigint[]) wanted (side, price), lateral (
        select place from level_place
        where instrument = {instrument} and side = wanted.side and price = wanted.price limit 1) found))
    """)
}

fn columns_of(levels: [Level]) -> (List<Side>, List<Price>) {
  (levels.map(level => level.side), levels.map(level => level.price))
}

// ## Buffers

data BufferRow is Row { instrument: Text, sequence: Sequence, message: json.AsText<Message> }
BufferRow is tables.Shared { name = "buffered_message" }

// Buffers the messages above `applied`, and returns how many were new. If a sequence comes twice,
// the first counts.
pub fn buffer(edit tx: Tx, instrument: Str, messages: [Message], applied: Sequence) -> Int {
  rows = messages.filter(message => message.sequence() > applied).map(message => {
    BufferRow { instrument, sequence: message.sequence(), message: json.AsText(message) }
  })

  tx.insert_all(BufferRow.rows(), rows, "(instrument, sequence) do nothing")
}

// It reads one end of the index, however large the buffer is.
pub fn highest_buffered(edit tx: Tx, instrument: Str) -> Sequence? {
  tx.one<Sequence>("""
    select sequence from {BufferRow.rows()} where instrument = {instrument}
    order by sequence desc limit 1
    """)
}

pub fn count_buffered(edit tx: Tx, instrument: Str, above: Sequence) -> Int {
  required(tx.one<Int>("""
    select count(*) from {BufferRow.rows()} where instrument = {instrument} and sequence > {above}
    """))
}

// Returns none if there are more than `most`.
pub fn buffered_above(edit tx: Tx, instrument: Str, sequence: Sequence, most: Int) -> Messages? {
  rows = tx.all<json.AsText<Message>>("""
    select message from {BufferRow.rows()} where instrument = {instrument} and sequence > {sequence}
    limit {most + 1}
    """)

  if rows.size > most { return none }
  wire.by_sequence(rows.map(message => message.value))
}

// For a buffer that has been replayed, as main.stet claims of each call. A removal's hasn't been,
// so `remove_book` doesn't come through here.
pub fn clear_buffer(edit tx: Tx, instrument: Str) { delete_buffer(edit tx, instrument) }

fn delete_buffer(edit tx: Tx, instrument: Str) {
  tx.execute("delete from {BufferRow.rows()} where instrument = {instrument}")
}

// ## Jobs

// Whether the job is still in its queue, waiting or running.
pub fn has_job(edit tx: Tx, id: Str) -> Bool { tx.one<Text>(job_with(id)) is not none }

// It doesn't wait for the connections that transactions hold.
pub fn has_job_outside_transaction(id: Str) -> Bool { db.one<Text>(job_with(id)) is not none }

fn job_with(id: Str) -> sql.Statement<Text> { "select id from st_jobs where id = {id}" }
