// Keeps an order book for each instrument of a sequenced feed, and resyncs it from a snapshot when
// it can't be trusted. Any number of replicas can share the database. NOTES.md lists the rules that
// must always hold.
import client
import cores
import settings { Given }
import system
import server/config
import server/db { Db }
import server/http
import server/jobs_sql
import server/slots { SlotTable, Slots }
import ./access
import ./affected
import ./database
import ./feed
import ./fetch
import ./fetch_queues
import ./intake
import ./operators
import ./recovery { Recovery }
import ./removal
import ./resync
import ./sequencing
import ./staleness { AgeLimit }
import ./store { BookRow }
import ./traders

fn add_routes(edit router: http.Router<Text>, core: Int, core_count: Int) {
  // A message's sequence already makes it safe to send again.
  router.ignore_idempotency_keys()

  feed.add_routes(edit router)
  traders.add_routes(edit router)
  operators.add_routes(edit router)
  router.health("/healthz", () => true)

  // A large snapshot keeps its core busy, so retries don't share the first fetches' if there's
  // another.
  router.background(() => if core == 0 { fetch.run_queue(Given<Recovery>.get(), :first) })
  router.background(() => if core == core_count - 1 {
    fetch.run_queue(Given<Recovery>.get(), :retry)
  })
}

pub fn main() {
  system.private_file_modes()
  host = settings.host("HOST") else "127.0.0.1"
  port = settings.port("PORT") else 8080
  tokens = access.tokens_from_settings()
  recovery_server = recovery.from_settings()
  age_limit = staleness.from_settings()
  http_config = http.Config { max_body: 65_536, background_per_core: true }
  core_count = config.core_count(port)

  // Check the settings first, since a migration can't be undone.
  http_config.validate(host)

  var opened = database.open()
  opened.migrate<database.Migrations>()

  with Given<Recovery> = settings.give(recovery_server),
      Given<AgeLimit> = settings.give(age_limit),
      Slots = SlotTable.new() {
    cores.each(core_count, core => {
      with Db = opened, Http = client.new_pool() {
        http.serve(
          host,
          port,
          http_config,
          request => access.sign_in(request, tokens),
          http.json_errors,
          router => add_routes(edit router, core, core_count),
        )
      }
    })
  }
}

// ## Rules for every route and job
// Each is about one transaction, so what it requires is saved together or not at all. A proof knows
// which of store.stet's functions were called, and with what, but not what their SQL does.

// These are the only ways to write, and the rules below say when each may be used.
claim never uses Db.write except [
  store.try_lock_book,
  store.try_add_book,
  store.lock_book,
  store.save_book,
  store.save_contents,
  store.buffer,
  store.mark_heard,
  store.clear_buffer,
  store.remove_book,
  database.open,
]

// ## Locks

// Whether this row is the one that a lock returned. A job's lock only counts if the job is still
// queued, since an ended resync's isn't.
spec fn is_locked(row: BookRow) -> Bool {
  (store.lock_book returned some(row) and store.has_job returned true)
    or (store.try_lock_book returned :held(row))
    or store.try_add_book returned some(row)
}

spec fn is_name_locked(instrument: Str) -> Bool {
  any row: BookRow { is_locked(row) and row.instrument == instrument }
}

// A job asks whether it's still queued under the lock, so the resync can't end between the answer
// and what the job saves.
claim before store.has_job(_, _) inside db.change, db.transaction {
  store.lock_book returned some(_)
}

// A book's row is only saved over the one that was locked.
claim before store.save_book(_, before, after) inside db.change, db.transaction {
  is_locked(before) and after.instrument == before.instrument
}

// A book is only removed under its lock.
claim before store.remove_book(_, row) inside db.change, db.transaction { is_locked(row) }

// What a write depends on is read under its book's lock.
claim before store.load_affected_contents(_, instrument) inside db.change, db.transaction {
  is_name_locked(instrument)
}

claim before store.load_all_contents(_, instrument) inside db.change, db.transaction {
  is_name_locked(instrument)
}

claim before store.buffered_above(_, instrument) inside db.change, db.transaction {
  is_name_locked(instrument)
}

// ## Every book

// Contents are saved as a difference from those that were loaded.
claim before store.save_contents(_, instrument, loaded) inside db.change, db.transaction {
  (store.load_affected_contents(_, instrument) returned loaded)
    or store.load_all_contents(_, instrument) returned loaded
}

// A book keeps its session, never forgets a `last_sequence`, and is never live behind one.
claim before store.save_book(_, before, after) inside db.change, db.transaction {
  after.session == before.session
    and after.last_sequence >= before.last_sequence
    and if after.is_live() { after.sequence >= after.last_sequence }
}

// ## Live books

// A live book goes as far as its messages took it, and stays live only if none was left over and
// the feed has told of no more.
claim before store.save_book(_, before, after) inside db.change, db.transaction {
  if before.is_live() {
    any affected.outcome_of(start, messages) returned outcome {
      start.sequence == before.sequence
        and store.load_affected_contents(_, before.instrument, messages) returned start.book
        and after.sequence == outcome.image.sequence
        and after.is_live() == (outcome.obstacle is none and after.sequence >= after.last_sequence)
        and store.save_contents(_, before.instrument, start.book, outcome.image.book) returned _
    }
  }
}

// ## Resyncing books

// A resyncing book stands still, until its buffer is replayed on a snapshot or on its own levels.
claim before store.save_book(_, before, after) inside db.change, db.transaction {
  if not before.is_live() {
    if after.is_live() {
      is_ended_by_snapshot(before, after) or is_ended_by_late_messages(before, after)
    } else {
      after.sequence == before.sequence
    }
  }
}

spec fn is_ended_by_snapshot(before: BookRow, after: BookRow) -> Bool {
  any sequencing.resync(snapshot, applied, buffered, _) returned image {
    applied == before.sequence
      and after.sequence == image.sequence
      and store.buffered_above(_, before.instrument, snapshot.sequence) returned some(buffered)
      and store.clear_buffer(_, before.instrument) returned _
      and any store.load_all_contents(_, instrument) returned loaded {
        instrument == before.instrument
          and store.save_contents(_, instrument, loaded, image.book) returned _
      }
  }
}

// The whole buffer was applied just as a live book's batch is, so in order and with none left over.
spec fn is_ended_by_late_messages(before: BookRow, after: BookRow) -> Bool {
  any affected.outcome_of(start, waiting) returned outcome {
    start.sequence == before.sequence
      and store.buffered_above(_, before.instrument, before.sequence) returned some(waiting)
      and store.load_affected_contents(_, before.instrument, waiting) returned start.book
      and outcome.obstacle is none
      and after.sequence == outcome.image.sequence
      and store.save_contents(_, before.instrument, start.book, outcome.image.book) returned _
      and store.clear_buffer(_, before.instrument) returned _
  }
}

// ## Buffers

// Only a batch adds to a buffer, so intake.stet's claims say what's left in one.
claim never uses store.buffer except [intake.take_in]

// A buffer is kept until it has been replayed.
claim before store.clear_buffer(_, instrument) inside db.change, db.transaction {
  (any sequencing.resync(snapshot, _, buffered, _) returned _ {
    store.buffered_above(_, instrument, snapshot.sequence) returned some(buffered)
  })
    or any affected.outcome_of(start, waiting) returned outcome {
      outcome.obstacle is none
        and store.buffered_above(_, instrument, start.sequence) returned some(waiting)
    }
}

// A buffer only goes as its resync ends. These two callers claim that they then save the book as
// live.
claim never uses store.clear_buffer except [resync.finish]
claim never uses resync.finish except [fetch.apply_snapshot, intake.take_in]

// ## Fetches

// A book is never sent to resync without a fetch for it.
claim before store.save_book(_, before, after) inside db.change, db.transaction {
  if before.is_live() and not after.is_live() { resync.start returned after }
}

// A resync never ends without its fetch being dropped, so no later one can get anything from that.
claim before store.save_book(_, before, after) inside db.change, db.transaction {
  if not before.is_live() and after.is_live() {
    any fetch_queues.cancel(_, row) returned _ { row.instrument == before.instrument }
  }
}

// A fetch is only dropped along with its own book or that book's buffer, or for a retry.
claim never uses jobs_sql.Queue.remove_for except [fetch_queues.cancel, fetch_queues.swap_for_retry]
claim before jobs_sql.Queue.cancel { false }
claim before jobs_sql.any_cancel { false }

claim before fetch_queues.cancel(_, row) inside db.change, db.transaction {
  (store.remove_book(_, row) returned _) or store.clear_buffer(_, row.instrument) returned _
}

// A resync that has ended gets no retry.
claim before fetch_queues.swap_for_retry(_, row) inside db.change, db.transaction {
  is_locked(row) and not row.is_live()
}

// ## Adding and removing books

// Only a batch adds a book, so intake.take_in's claims cover every new one.
claim never uses store.try_add_book except [intake.take_in]

// A book is only removed by the route for that, or by a later session.
claim never uses store.remove_book except [removal.try_remove, removal.start_session]
claim never uses removal.try_remove except [operators.remove]
claim never uses removal.start_session except [intake.take_in]

// ## Ages, and what traders are shown

// Only a batch counts as hearing from a book, and only once it has been saved.
claim never uses store.mark_heard except [intake.take_in]

claim before store.mark_heard(_, instrument) inside db.change, db.transaction {
  last store.save_book(_, _, saved) returned _ and saved.instrument == instrument
}

// Levels are only shown of a book that's live, and not stale, in the same snapshot of the database.
claim before store.best_levels(_, instrument) inside db.snapshot {
  any store.find_aged_book(_, asked) returned some(found) {
    asked == instrument and found.row.is_live() and AgeLimit.is_stale(_, found) returned false
  }
}
