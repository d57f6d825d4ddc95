// What operators see.
import json { Json }
import server/db { Tx }
import server/http
import server/verbs { Verbs }
import ./access { Operator }
import ./store { BookRow }

pub fn add_routes(edit router: http.Router<Text>) { router.query("GET /resyncs", list_resyncs) }

data Resyncs is Json { books: List<Resync> }

data Resync {
  instrument: Text,
  since: Moment,
  waiting_ms: Int,
  failed_fetches: Int,
  last_failure: Text?,
}

fn list_resyncs(_: Operator, edit tx: Tx) -> Resyncs {
  rows = store.resyncing_books(edit tx)
  now = Clock.now()
  Resyncs { books: rows.map(row => describe(row, now)) }
}

fn describe(row: BookRow, now: Moment) -> Resync {
  since = row.resyncing_since else panic("only resyncing books are listed")
  Resync {
    instrument: row.instrument,
    since,
    waiting_ms: (now - since).ms(),
    failed_fetches: row.failed_fetches,
    last_failure: row.last_failure,
  }
}
