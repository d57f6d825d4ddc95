// The tables, and the rules that Postgres checks on them.
import settings
import server/db
import server/db_rules
import server/jobs_sql

pub fn open() -> db.Database {
  url = settings.postgres("DATABASE_URL") else fail settings.invalid("DATABASE_URL", "it isn't set")

  // One snapshot can make a table a thousand times larger, so a cached plan can't be trusted.
  replanning = url.with_setting("plan_cache_mode", "force_custom_plan")

  // Every write locks its book's row first, so a book's changes take turns without being run again.
  db.open(replanning, db.all_read_committed())
}

pub type Migrations {}

// At startup the server runs any of these that it hasn't run before. To change a table, add a step
// at the end, and never edit one that has run.
pub Migrations is db.Schema {
  steps = [
    db.app_id("e3c49df0e16d37e9"),
    db.step(
      "create_book",
      """
        create table book (
          instrument text primary key,
          sequence bigint not null default 0 check (sequence >= 0),
          resyncing_since timestamptz,
          failed_fetches bigint not null default 0,
          last_failure text)
        """,
    ),
    // Orders and levels have no foreign keys or db_rules. Those are checked row by row, which makes
    // a large snapshot several times slower to load, while its book is locked.
    db.step(
      "create_orders_and_buffer",
      """
        create table price_level (
          instrument text not null,
          side text not null check (side in ('bid', 'ask')),
          price bigint not null,
          quantity bigint not null check (quantity > 0),
          primary key (instrument, side, price));
        create table resting_order (
          instrument text not null,
          order_id bigint not null,
          side text not null,
          price bigint not null,
          quantity bigint not null check (quantity > 0),
          primary key (instrument, order_id));
        create index resting_order_by_level on resting_order (instrument, side, price);
        create table buffered_message (
          instrument text not null references book,
          sequence bigint not null,
          message text not null,
          primary key (instrument, sequence))
        """,
    ),
    db_rules.on_update("sequence_never_falls", "book", "new.sequence >= old.sequence"),
    jobs_sql.create_calls_table,
    // An older build would give a book another session's messages and snapshots.
    db.step("add_session", "alter table book add column session bigint not null default 0")
      .block_rollback(),
    db.step(
      "add_last_sequence",
      """
        alter table book
          add column last_sequence bigint not null default 0,
          add constraint live_book_is_not_behind
            check (resyncing_since is not null or sequence >= last_sequence)
        """,
    ).block_rollback(),
    // The books that are there already count as heard from now.
    db.step(
      "add_heard_at",
      "alter table book add column heard_at timestamptz not null default now()",
    ).block_rollback(),
    db.step("drop_orders_by_level", "drop index concurrently if exists resting_order_by_level"),
    // A table's `rows()` don't show where each row is kept, which store.stet deletes them by.
    db.step(
      "create_places",
      """
        create view order_place as select instrument, order_id, ctid as place from resting_order;
        create view level_place as select instrument, side, price, ctid as place from price_level
        """,
    ).ignorable(),
    // An older build would never run the jobs in this new queue.
    db.step("queue_first_fetches", "select 1 as queue_first_fetches").block_rollback(),
  ]
}
