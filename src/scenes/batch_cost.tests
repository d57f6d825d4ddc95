// What a batch costs.
//
// A statement takes none of a test's time, so these count what Postgres reads instead. The scripts
// in slow/ time the same things at full size.
import sql
import server/db
import server/scenarios { set_peer }
import ./helpers { add, delete, modify, remove, run_sql, send, stored }
import ../intake
import ../main { with_server }
import ../wire { Batch, Message }

with main

// In all of the service's tables and their indexes. A row that has been deleted costs only pages.
data Reads is sql.Row { rows: Int, pages: Int }

fn reads_so_far(edit tx: db.Tx) -> Reads {
  tx.one<Reads>("""
    select sum(pg_stat_get_xact_tuples_returned(oid))::bigint as rows,
      sum(pg_stat_get_xact_blocks_fetched(oid))::bigint as pages
    from pg_class where relnamespace = 'public'::regnamespace
    """)
    else panic("a sum has one row")
}

// Sends ACME a batch that takes it through this many messages, and leaves it live.
fn expect_cheap(messages: [Message], applied: Int) {
  batch = Batch { messages: copy messages }
  (before, taken, after) = db.read_committed(tx => {
    tx.execute("set local plan_cache_mode = force_custom_plan")  // As database.open has it.
    before = reads_so_far(edit tx)
    taken = intake.take_in(edit tx, "ACME", batch, earlier_book: :leave)
    (before, taken, reads_so_far(edit tx))
  })

  expect taken is :taken(receipt) and receipt.status is :live
  expect after.rows - before.rows <= 20 + 6 * applied
  expect after.pages - before.pages <= 50 + 25 * applied
}

// A live book at sequence 1, whose orders from 1 up are bids of 5. Prices go down from 10.
fn store_book(instrument: Str, orders: Int, per_level: Int) {
  run_sql("insert into book (instrument, sequence) values ({instrument}, 1)")
  run_sql("""
    insert into resting_order
    select {instrument}, n, 'bid', 10 - (n - 1) / {per_level}, 5 from generate_series(1, {orders}) n
    """)

  run_sql("""
    insert into price_level select instrument, side, price, sum(quantity) from resting_order
    where instrument = {instrument} group by 1, 2, 3
    """)
}

// Changes and deletes stored orders, and adds others at the best bid and at levels of their own.
fn mixed_batch(first: Int, size: Int) -> List<Message> {
  List.filled_by(size, at => {
    sequence = first + at
    match sequence % 4 {
      0 => modify(sequence, sequence, 1)
      1 => delete(sequence, sequence)
      2 => add(sequence, 1_000_000 + sequence, 1)
      else => add(sequence, 1_000_000 + sequence, 1, :ask, price: sequence)
    }
  })
}

test "a batch reads a few rows for each message, whatever its book holds or has held, and however new it is" {
  set_time_limit(2m)
  (per_level, come_and_gone) = each((1, 0), (20_000, 0), (50, 40_000))

  // Postgres last looked at the tables when they'd been emptied, had the other book, or had both.
  books_analyzed = each(0..3)
  with_server(() => {
    run_sql("alter table resting_order set (autovacuum_enabled = off)")
    run_sql("alter table price_level set (autovacuum_enabled = off)")
    store_book("GONE", 1_000, per_level: 1)
    expect remove("GONE") == 204
    if books_analyzed == 0 { run_sql("analyze resting_order, price_level") }
    store_book("OTHER", 20_000, per_level: 1)
    if books_analyzed == 1 { run_sql("analyze resting_order, price_level") }
    store_book("ACME", 20_000, per_level)
    if books_analyzed == 2 { run_sql("analyze resting_order, price_level") }
    run_sql("""
      insert into resting_order select 'ACME', -n, 'bid', 10, 1 from generate_series(1, {come_and_gone}) n
      """)

    run_sql("delete from resting_order where order_id < 0")

    var next = 2
    for size in [1, 1, 1, 1, 8, 1_000] {
      expect_cheap(mixed_batch(next, size), size)
      next += size
    }

    // So does one that ends a resync.
    set_peer("recovery", :stall)
    messages = mixed_batch(next, 8)
    expect send(messages[1..]) == "resyncing at {next - 1}"
    expect_cheap(messages[..1], 8)
    expect stored("""
      select side, price from resting_order where instrument = 'ACME' group by 1, 2
      having sum(quantity) is distinct from (select quantity from price_level level
        where (level.instrument, level.side, level.price) = ('ACME', resting_order.side, resting_order.price))
      """)
      .is_empty()
  })
}
