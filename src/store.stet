// All of the service's SQL.
import sql { Row }
import server/db { Tx }
import server/tables

// A book's own row. `sequence` is that of the last message applied. The book is live unless
// `resyncing_since` is set.
pub data BookRow { instrument: Text, sequence: Int, resyncing_since: Moment?, failed_fetches: Int }

pub BookRow is Row { keyed_by = ["instrument"] }
BookRow is tables.Shared { name = "book" }

// The longest wait comes first.
pub fn resyncing_books(edit tx: Tx) -> List<BookRow> {
  tx.all<BookRow>("""
    select * from {BookRow.rows()} where resyncing_since is not null
    order by resyncing_since, instrument
    """)
}
