// The job that brings a resyncing book back. It's kept in the database, so any replica can take it
// over.
import error
import tasks
import server/db { Tx }
import server/jobs
import server/jobs_sql
import ./events
import ./recovery { Recovery }
import ./sequencing { Image, Obstacle, Refusal }
import ./store { BookRow }

// A replay is done in memory. A snapshot that's further behind than this has to be fetched again.
const max_replayed = 500_000

// These leave plenty of room for the largest snapshot, and to clear the buffer of a long outage.
const max_try_time = 10m
const max_try_cpu = 1m

// Each job's owner and value are its instrument.
data Fetches {}
Fetches is jobs_sql.Queue<Text> { name = "snapshot_fetches" }

// Queues a fetch for a live book that has met an obstacle, and returns the row to save with it.
pub fn start(edit tx: Tx, row: BookRow, obstacle: Obstacle) -> BookRow {
  claim if succeeds {
    jobs_sql.Queue.add<Fetches, Text>(owner: result.instrument) returned _
  }

  Fetches {}.add(edit tx, row.instrument, row.instrument)
  events.resync_started(edit tx, row, obstacle)
  BookRow { ..copy row, resyncing_since: Clock.now() }
}

// Ends the fetches of a book that's being removed. A try that has begun goes on.
pub fn cancel(edit tx: Tx, row: BookRow) { Fetches {}.remove_for(edit tx, row.instrument) }

pub fn run(server: Recovery) {
  options = jobs.Options {
    waits: jobs.doubling(1s, 30s),
    give_up: :not_ever,
    max_concurrent: 8,
    // A try sets its own limits, so that it's still there to count the failure when it meets one.
    try_timeout: max_try_time + 1m,
    limits: tasks.Limits { cpu: :total(forever) },
  }

  // A try saves its own snapshot. A queue's `save` step gets only 30 seconds, which may be too few
  // to load a large book and clear the buffer of a long outage.
  Fetches {}.run_calls(
    :exact,
    (_: Text, job: jobs.Job<Text>) => attempt(server, job.value),
    options,
  )
}

// It only succeeds, and so ends the job, once it has found the book live or made it so.
fn attempt(server: Recovery, instrument: Str) {
  claim if succeeds { restore(instrument: instrument) returned none }

  reason = try_within_limits(server, instrument) else return
  db.transaction(tx => count_failure(edit tx, instrument, reason))
  fail error.unavailable("the book has no usable snapshot yet")
}

// Returns why it failed, even if it panicked or ran out of time or memory.
fn try_within_limits(server: Recovery, instrument: Str) -> Text? {
  limits = tasks.Limits { cpu: :total(max_try_cpu) }
  tasks.isolated(limits: limits, () => {
    tasks.limit_waits(max_try_time, () => fetch_and_restore(server, instrument))
  }) catch tasks.StopReport(report) {
    "the try was stopped: {report}"
  }
}

// Returns why it failed, or none if the book is now live.
fn fetch_and_restore(server: Recovery, instrument: Str) -> Text? {
  match server.fetch(instrument) {
    :snapshot(snapshot) => db.transaction(tx => restore(edit tx, instrument, snapshot)) catch e {
      "the snapshot couldn't be saved: {e.operator_message()}"
    }
    :failed(reason) => reason
  }
}

// Returns why the snapshot can't be used, or none if the book is now live. The row is locked, so no
// message can arrive between reading the buffer and going live.
fn restore(edit tx: Tx, instrument: Str, snapshot: Image) -> Text? {
  claim if succeeds and result is none {
    (any store.lock_book(_, _) returned found { found.is_live() })
      or any store.save_book(_, _, saved) returned _ { saved.is_live() }
  }

  // A snapshot is only refused if the replay is too long or fails, and then nothing is changed.
  claim if succeeds and result is not none {
    store.buffered_above returned none or sequencing.resync failed _
  }

  claim if succeeds and result is not none {
    store.save_levels never called
      and store.clear_buffer never called
      and store.save_book never called
  }

  row = store.lock_book(edit tx, instrument)

  // A job is run again if its replica dies between this commit and the job's end.
  if row.is_live() { return none }

  buffered = store.buffered_above(edit tx, row.instrument, snapshot.sequence, max_replayed)
    else return "the snapshot leaves too many messages to replay"

  image = sequencing.resync(snapshot, row.sequence, buffered) catch refusal {
    return explain(refusal, snapshot)
  }

  // Most orders outlast a gap, so writing only the difference holds the feed up for less time.
  stale = store.load_all_levels(edit tx, row.instrument)
  store.save_levels(edit tx, row.instrument, stale, image.book)
  store.clear_buffer(edit tx, row.instrument)
  store.save_book(edit tx, row, BookRow { instrument: row.instrument, sequence: image.sequence })
  events.resync_finished(edit tx, row, snapshot.sequence, replayed: buffered.size)
  none
}

fn explain(refusal: Refusal, snapshot: Image) -> Text {
  why = match refusal {
    :behind_book => "is older than the book"
    :blocked(at, :gap) => "needs message {at}, which is missing"
    :blocked(at, :fault(fault)) => "doesn't fit message {at}: {fault}"
  }

  "the snapshot at {snapshot.sequence} {why}"
}

fn count_failure(edit tx: Tx, instrument: Str, reason: Str) {
  row = store.lock_book(edit tx, instrument)
  if row.is_live() { return }

  failed_fetches = row.failed_fetches + 1
  store.save_book(edit tx, row, BookRow { ..copy row, failed_fetches, last_failure: reason })
  events.fetch_failed(edit tx, instrument, reason, failed_fetches)
}
