// The tables, and the rules that Postgres checks on them.
import server/db

pub type Migrations {}

// At startup the server runs any of these that it hasn't run before. To change a table, add a step
// at the end, and never edit one that has run.
pub Migrations is db.Schema {
  steps = [
    db.app_id("e3c49df0e16d37e9"),
    db.step(
      "create_book",
      """
        create table book (
          instrument text primary key,
          sequence bigint not null default 0 check (sequence >= 0),
          resyncing_since timestamptz,
          failed_fetches bigint not null default 0)
        """,
    ),
  ]
}
