// How a resync starts and ends. In between, fetch.stet or late.stet brings the book up to date.
import server/db { Tx }
import ./events
import ./fetch_queues
import ./sequencing { Obstacle, Sequence }
import ./store { BookRow }

// Queues a fetch for a live book that has met an obstacle, and returns the row to save with it.
pub fn start(edit tx: Tx, row: BookRow, obstacle: Obstacle) -> BookRow {
  claim if succeeds { fetch_queues.add_first(_, result.instrument) returned _ }

  fetch_queues.add_first(edit tx, row.instrument)
  events.resync_started(edit tx, row, obstacle)
  BookRow { ..copy row, resyncing_since: Clock.now() }
}

// Ends the resync of a book whose levels have been saved as they are at `sequence`, and returns the
// row to save with it. The fetch goes in the same transaction, so it can't outlast its resync.
pub fn finish(edit tx: Tx, row: BookRow, sequence: Sequence) -> BookRow {
  claim if succeeds { result.is_live() and result.instrument == row.instrument }

  store.clear_buffer(edit tx, row.instrument)
  fetch_queues.cancel(edit tx, row)
  row.live_at(sequence)
}
