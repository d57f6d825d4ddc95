// What operators see, and how they remove a book.
import json { Json }
import settings { Given }
import server/db { Tx }
import server/http
import server/verbs { Verbs }
import ./access { Operator }
import ./connections
import ./removal
import ./staleness { AgeLimit }
import ./store { BookRow }
import ./waiting { time_limit }
import ./wire { Instrument }

pub fn add_routes(edit router: http.Router<Text>) {
  router.query("GET /resyncs", list_resyncs)
  router.with(
    http.Options { time_limit },
    group => group.write("DELETE /books/:instrument", remove),
  )
}

data Resyncs is Json { books: List<Resync>, stale: List<Stale> }

data Resync {
  instrument: Text,
  session: Int,
  sequence: Int,
  waiting_ms: Int,
  failed_fetches: Int,
  last_failure: Text?,
}

data Stale { instrument: Text, session: Int, sequence: Int, age_ms: Int }

fn list_resyncs(_: Operator, edit tx: Tx) -> Resyncs {
  rows = store.resyncing_books(edit tx)
  now = Clock.now()
  Resyncs { books: rows.map(row => describe(row, now)), stale: stale_books(edit tx) }
}

// The oldest comes first.
fn stale_books(edit tx: Tx) -> List<Stale> {
  limit = Given<AgeLimit>.get()
  if limit.seconds is none { return [] }

  stale = store.aged_books(edit tx).filter(found => limit.is_stale(found)).map(found => {
    row = found.row
    Stale {
      instrument: row.instrument,
      session: row.session,
      sequence: row.sequence,
      age_ms: found.age.ms(),
    }
  })

  stale.sorted_by(listed => (-listed.age_ms, listed.instrument[..]))
}

fn describe(row: BookRow, now: Moment) -> Resync {
  Resync {
    instrument: row.instrument,
    session: row.session,
    sequence: row.sequence,
    waiting_ms: row.waited(now).ms(),
    failed_fetches: row.failed_fetches,
    last_failure: row.last_failure,
  }
}

// The instrument is then like one that was never seen.
fn remove(operator: Operator, instrument: Instrument) {
  claim if succeeds {
    removal.try_remove(_, instrument, operator.caller.id) returned some(_)
  }

  _ = waiting.when_free(instrument, () => {
    connections.for_removal(() => {
      db.transaction(tx => removal.try_remove(edit tx, instrument, operator.caller.id))
    })
  })
}
