// What operators see.
import json { Json }
import server/db { Tx }
import server/http
import server/verbs { Verbs }
import ./access { Operator }
import ./store { BookRow }

pub fn add_routes(edit router: http.Router<Text>) { router.query("GET /resyncs", list_resyncs) }

data Resyncs is Json { books: List<Resync> }

data Resync {
  instrument: Text,
  sequence: Int,
  waiting_ms: Int,
  failed_fetches: Int,
  last_failure: Text?,
}

fn list_resyncs(_: Operator, edit tx: Tx) -> Resyncs {
  rows = store.resyncing_books(edit tx)
  now = Clock.now()
  Resyncs { books: rows.map(row => describe(row, now)) }
}

fn describe(row: BookRow, now: Moment) -> Resync {
  Resync {
    instrument: row.instrument,
    sequence: row.sequence,
    waiting_ms: row.waited(now).ms(),
    failed_fetches: row.failed_fetches,
    last_failure: row.last_failure,
  }
}
