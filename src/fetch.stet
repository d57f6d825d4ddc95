// One try of a resync's job, which fetches a snapshot and ends the resync with it, or else counts a
// failure.
import error
import tasks
import server/db { Tx }
import ./connections
import ./events
import ./fetch_queues { Job, Kind, max_try_cpu, max_try_time }
import ./recovery { Recovery }
import ./resync
import ./sequencing { Image, Refusal }
import ./store { BookRow }
import ./wire { Session }

// A replay is done in memory. A snapshot that's further behind than this has to be fetched again.
const max_replayed = 500_000

const drop_check_interval = 250ms

// The resync is over if this try ended it, or if something else had. A failure has its reason, in
// words for an operator.
type Outcome = resync_over | failed(Text)

pub fn run_queue(server: Recovery, kind: Kind) {
  fetch_queues.run(kind, job => try_until_dropped(server, job, kind))
}

// A try gives up its place once its job has gone, whatever it's waiting for.
fn try_until_dropped(server: Recovery, job: Job, kind: Kind) {
  claim if succeeds {
    (try_and_count_failure(job: job) returned _)
      or store.has_job_outside_transaction(job.idempotency_key) returned false
  }

  tasks.cancel_when(
    () => try_and_count_failure(server, job, kind),
    () => wait_until_dropped(job),
  ) catch e {
    // The queue would log that a job which has gone is to be retried.
    if store.has_job_outside_transaction(job.idempotency_key) { fail e }
  }
}

// It has to keep asking, since any replica may end the resync.
fn wait_until_dropped(job: Job) {
  while tasks.sleep(drop_check_interval) is :woke {
    // The try goes on while there's no telling. It asks again before it saves anything.
    is_queued = store.has_job_outside_transaction(job.idempotency_key) catch _ { continue }
    if not is_queued { return }
  }
}

// It only succeeds, and so ends the job, once it has found its resync over, or has ended it.
fn try_and_count_failure(server: Recovery, job: Job, kind: Kind) {
  claim if succeeds { apply_snapshot(job: job) returned :resync_over }

  // It only applies what the recovery server sent, as the session that it was sent as.
  claim before apply_snapshot(_, _, session, snapshot) {
    Recovery.fetch(_, job.value) returned :snapshot(session, snapshot)
  }

  // It only asks after its own job, and only locks that job's instrument.
  claim before store.has_job(_, id) { id == job.idempotency_key }
  claim before store.lock_book(_, instrument) { instrument == job.value }
  claim store.try_lock_book never called and store.try_add_book never called

  match within_limits(() => fetch_and_apply(server, job, kind)) {
    :resync_over => {}
    :failed(reason) => {
      connections.for_fetch(kind, () => {
        db.transaction(tx => count_failure(edit tx, job, kind, reason))
      })

      fail error.unavailable("the book has no usable snapshot yet")
    }
  }
}

// Work that panics, or runs out of time or memory, is a failure like any other.
fn within_limits(work: concurrent fn() -> Outcome) -> Outcome {
  limits = tasks.Limits { cpu: :total(max_try_cpu) }
  tasks.isolated(
    limits: limits,
    () => tasks.limit_waits(max_try_time, work),
  ) catch tasks.StopReport(report) {
    :failed("the try was stopped: {report}")
  }
}

fn fetch_and_apply(server: Recovery, job: Job, kind: Kind) -> Outcome {
  match server.fetch(job.value) {
    :snapshot(session, snapshot) => {
      connections.for_fetch(kind, () => {
        db.transaction(tx => apply_snapshot(edit tx, job, session, snapshot))
      }) catch e {
        :failed("the snapshot couldn't be saved: {e.operator_message()}")
      }
    }
    :failed(reason) => :failed(reason)
  }
}

// Returns none if the job's resync is over, even if a later one or a later book has its name.
// Whatever ends a resync takes its job while it holds the lock, so a job that's still there after
// that is this resync's.
fn lock_own_book(edit tx: Tx, job: Job) -> BookRow? {
  row = try store.lock_book(edit tx, job.value)
  if store.has_job(edit tx, job.idempotency_key) { row } else { none }
}

// Replays the buffer on the snapshot, and makes the book live. The row is locked, so no message can
// arrive between reading the buffer and going live.
fn apply_snapshot(edit tx: Tx, job: Job, session: Session, snapshot: Image) -> Outcome {
  claim if succeeds and result is :resync_over {
    (store.lock_book returned none)
      or (store.has_job returned false)
      or (any store.lock_book(_, _) returned some(found) { found.is_live() })
      or any store.save_book(_, _, saved) returned _ { saved.is_live() }
  }

  // A book never loses its buffer and its fetch without going live.
  claim if succeeds {
    after resync.finish returned live { store.save_book(_, _, live) returned _ }
  }

  // A snapshot is only refused if it's of another session, or the replay is too long or fails. Then
  // nothing is changed.
  claim if succeeds and result is :failed(_) {
    (any store.lock_book(_, _) returned some(found) { found.session != session })
      or store.buffered_above returned none
      or sequencing.resync failed _
  }

  claim if succeeds and result is :failed(_) {
    store.save_contents never called
      and store.clear_buffer never called
      and store.save_book never called
  }

  // A snapshot is only replayed for a book of its own session.
  claim before sequencing.resync(replayed, _, _, _) {
    replayed == snapshot
      and any store.lock_book(_, _) returned some(found) { found.session == session }
  }

  row = lock_own_book(edit tx, job) else return :resync_over

  // An older build left a live book its job, if the replica died just after this commit.
  if row.is_live() { return :resync_over }

  if session != row.session {
    return :failed("the snapshot is of session {session}, but the book is in session {row.session}")
  }

  buffered = store.buffered_above(edit tx, row.instrument, snapshot.sequence, max_replayed)
    else return :failed("the snapshot leaves too many messages to replay")

  image = sequencing.resync(snapshot, row.sequence, buffered, row.last_sequence) catch refusal {
    return :failed(explain(refusal, snapshot, row))
  }

  // Most orders outlast a gap, so writing only the difference holds the feed up for less time.
  loaded = store.load_all_contents(edit tx, row.instrument)
  store.save_contents(edit tx, row.instrument, loaded, image.book)
  live = resync.finish(edit tx, row, image.sequence)
  store.save_book(edit tx, row, live)
  events.resync_finished(edit tx, row, snapshot.sequence, replayed: buffered.size)
  :resync_over
}

fn explain(refusal: Refusal, snapshot: Image, row: BookRow) -> Text {
  why = match refusal {
    :behind_book => "is older than the book"
    :blocked(at, :gap) => "needs message {at}, which is missing"
    :blocked(at, :fault(fault)) => "doesn't fit message {at}: {fault}"
    :behind_feed(reached) =>
      "only takes the book to {reached}, but the feed has sent {row.last_sequence}"
  }

  "the snapshot at {snapshot.sequence} {why}"
}

fn count_failure(edit tx: Tx, job: Job, kind: Kind, reason: Str) {
  row = lock_own_book(edit tx, job) else return
  if row.is_live() { return }

  failed_fetches = row.failed_fetches + 1
  store.save_book(edit tx, row, BookRow { ..copy row, failed_fetches, last_failure: reason })
  events.fetch_failed(edit tx, row.instrument, reason, failed_fetches)
  if kind is :first { fetch_queues.swap_for_retry(edit tx, row) }
}
