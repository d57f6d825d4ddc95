// The job that brings a resyncing book back. Its state is in the book's row, so any replica can
// take it over, and a book never has two fetches under way.
import server/db { Tx }
import server/jobs
import server/jobs_sql
import ./events
import ./recovery { Fetched, Recovery }
import ./sequencing { Image, Refusal }
import ./store { BookRow }

// A replay is done in memory. A snapshot that's further behind than this has to be fetched again.
const max_replayed = 500_000

// Returns the row of a book that starts to resync now. Saving it queues the fetch.
pub fn started(row: BookRow, now: Moment) -> BookRow {
  BookRow { ..copy row, resyncs: row.resyncs + 1, resyncing_since: now, next_fetch_at: now }
}

pub fn run(server: Recovery) {
  jobs_sql.run_due(
    "snapshot fetches",
    store.books_to_fetch,
    "next_fetch_at",
    once_per: "resyncs",
    begin,
    job => server.fetch(job.value),
    finish,
    jobs.Options { max_concurrent: 8 },
    key: "instrument",
  )
}

// Returns the instrument to fetch. An attempt that never finished counts as a failure, so that
// operators see it, and a snapshot that can't be saved is backed off from too.
fn begin(edit tx: Tx, row: BookRow, was_cut_short: Bool) -> Text? {
  if not was_cut_short { return copy row.instrument }
  retry_later(edit tx, row, "the attempt was interrupted")
  none
}

// The row is locked, so no message can arrive between reading the buffer and going live.
fn finish(edit tx: Tx, found: BookRow?, fetched: Fetched) {
  row = found else panic("a book is never deleted")
  match fetched {
    :snapshot(snapshot) => restore(edit tx, row, snapshot)
    :failed(reason) => retry_later(edit tx, row, reason)
  }
}

fn restore(edit tx: Tx, row: BookRow, snapshot: Image) {
  buffered = store.buffered_above(edit tx, row.instrument, snapshot.sequence, max_replayed)
    else return retry_later(edit tx, row, "the snapshot leaves too many messages to replay")

  image = sequencing.resync(snapshot, row.sequence, buffered) catch refusal {
    return retry_later(edit tx, row, explain(refusal, snapshot))
  }

  // Most orders outlast a gap, so writing only the difference holds the feed up for less time.
  stale = store.load_all_levels(edit tx, row.instrument)
  store.save_levels(edit tx, row.instrument, stale, image.book)
  store.clear_buffer(edit tx, row.instrument)
  store.save_book(edit tx, row, BookRow {
    ..copy row,
    sequence: image.sequence,
    resyncing_since: none,
    next_fetch_at: none,
    failed_fetches: 0,
    last_failure: none,
  })

  events.resync_finished(edit tx, row, snapshot.sequence, replayed: buffered.size)
}

fn explain(refusal: Refusal, snapshot: Image) -> Text {
  why = match refusal {
    :behind_book => "is older than the book"
    :blocked(at, :gap) => "needs message {at}, which is missing"
    :blocked(at, :fault(fault)) => "doesn't fit message {at}: {fault}"
  }

  "the snapshot at {snapshot.sequence} {why}"
}

fn retry_later(edit tx: Tx, row: BookRow, reason: Str) {
  failed_fetches = row.failed_fetches + 1
  store.save_book(edit tx, row, BookRow {
    ..copy row,
    failed_fetches,
    last_failure: reason,
    next_fetch_at: Clock.now() + backoff(row.failed_fetches),
  })

  events.fetch_failed(edit tx, row.instrument, reason, failed_fetches)
}

table backoff(earlier_failures: Int) -> Duration {
  0    => 1s
  1    => 2s
  2    => 4s
  3    => 8s
  4    => 16s
  else => 30s
}
