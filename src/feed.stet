// Takes in the feed's messages.
import error
import json { Json }
import server/db { Tx }
import server/http
import server/verbs { Verbs }
import ./access { Feed }
import ./affected
import ./draft { Draft }
import ./late
import ./removal
import ./resync
import ./sequencing { Sequence }
import ./store { BookRow }
import ./waiting { time_limit }
import ./wire { Instrument, Message, Session }

pub fn add_routes(edit router: http.Router<Text>) {
  // A late batch may apply 10,000 waiting messages.
  router.with(http.Options { max_body: 1 << 20, cpu: 2s, time_limit }, group => {
    group.write("POST /books/:instrument/messages", receive)
  })
}

pub type Batched = List<Message> where it.size <= 1_000

// `last_sequence` is the highest that the feed has sent so far, for this instrument and session.
pub data Batch { messages: Batched, session: Session = 0, last_sequence: Sequence? = none }
  where last_sequence is not some(last) or messages.all(message => message.sequence() <= last),
    "can't have a message above its last_sequence"

pub Batch is Json { null_is_none = false }

// Without a message or a `last_sequence`, nothing would be known of the new book's orders.
fn Batch.can_begin_book(self) -> Bool { not @messages.is_empty() or @last_sequence is not none }

pub type Status = live | resyncing
pub data Receipt is Json { status: Status, session: Session, sequence: Sequence }

// By the time of the reply, each message has been applied or buffered, or was a repeat.
fn receive(_: Feed, instrument: Instrument, batch: Batch) -> Receipt {
  claim if succeeds { take_in(_, instrument, batch) returned :taken(result) }

  waiting.when_free(instrument, () => {
    intake = db.transaction(tx => take_in(edit tx, instrument, batch, may_remove: false))
    if intake is not :needs_removal { return intake.receipt() }

    // Hundreds of books may change session at once, so each takes its turn among the removals.
    waiting.for_room_to_remove(() => {
      db.transaction(tx => take_in(edit tx, instrument, batch, may_remove: true)).receipt()
    })
  })
}

// Nothing is changed if someone else has the book locked, or if the batch is of a later session and
// may not remove it.
pub type Intake = taken(Receipt) | busy | needs_removal

fn Intake.receipt(self) -> Receipt? {
  if self is :taken(receipt) { receipt } else { none }
}

pub fn take_in(edit tx: Tx, instrument: Instrument, batch: Batch, may_remove: Bool) -> Intake {
  // The receipt tells of the row that was saved.
  claim if succeeds and result is :taken(receipt) {
    any store.save_book(_, _, saved) returned _ {
      receipt.session == saved.session
        and receipt.sequence == saved.sequence
        and (receipt.status is :live) == saved.is_live()
    }
  }

  // A book that it adds is never left as it was added.
  claim if succeeds {
    after store.try_add_book returned some(added) { store.save_book(_, added) returned _ }
  }

  // A book never loses its buffer and its fetch without going live.
  claim if succeeds {
    after resync.finish returned live { store.save_book(_, _, live) returned _ }
  }

  // It's only live once it has applied a message, or the feed has said that it has sent none.
  claim before store.save_book(_, before, after) {
    if after.is_live() and store.try_add_book returned some(before) {
      after.sequence >= 1 or batch.last_sequence == some(0)
    }
  }

  // The batch only reaches a book of its own session.
  claim before apply(_, row, _) { is_of_session(row.session, batch) }
  claim before store.save_book(_, _, saved) { is_of_session(saved.session, batch) }
  claim before removal.start_session(_, row, session) {
    may_remove and session == batch.session and session > row.session
  }

  // Its `last_sequence` is kept, and no book gets one that it wasn't given.
  claim before store.save_book(_, before, after) {
    after.last_sequence == max(before.last_sequence, batch.last_sequence else 0)
  }

  // The book is heard from exactly when a message is new, or `last_sequence` isn't below it.
  claim if succeeds and result is :taken(_) {
    any store.save_book(_, before, after) returned _ {
      any store.buffer(_, _, _, _) returned added {
        (store.mark_heard(_, after.instrument) called)
          == (after.sequence != before.sequence
            or added != 0
            or batch.last_sequence is some(last) and last >= before.sequence)
      }
    }
  }

  claim if succeeds and result is not :taken(_) {
    store.remove_book never called
      and store.save_book never called
      and store.mark_heard never called
  }

  // It's this batch that's applied, and what lies above the book is buffered.
  claim before affected.outcome_of(start, messages) {
    (wire.by_sequence(batch.messages) returned messages and store.buffer never called)
      or (store.buffer(_, _, batch.messages, start.sequence) returned _
        and store.buffered_above(_, _, start.sequence) returned some(messages))
  }

  claim if succeeds and result is :taken(receipt) {
    (store.buffer(_, _, batch.messages, receipt.sequence) returned _)
      or any resync.finish(_, stood, _) returned _ {
        store.buffer(_, _, batch.messages, stood.sequence) returned _
      }
  }

  // Nothing is left in a live book's buffer, or added to one that has been read for a replay.
  claim before store.save_book(_, _, saved) {
    every store.buffer(_, name, messages, above) returned _ {
      name == saved.instrument
        and (not saved.is_live()
          or (store.clear_buffer(_, saved.instrument) returned _)
          or every message in messages { message.sequence() <= above })
    }
  }

  claim before store.buffer {
    store.buffered_above never called
      and store.clear_buffer never called
      and store.save_book never called
  }

  before = match store.try_lock_book(edit tx, instrument) {
    :busy => return :busy
    :held(row) if batch.session == row.session => row
    :held(row) if batch.session < row.session => {
      fail error.conflict("The book is in a later session.", code: "old_session")
    }
    :missing | :held(_) if not batch.can_begin_book() => fail error.not_found()
    :missing => store.try_add_book(edit tx, instrument, batch.session) else return :busy
    :held(_) if not may_remove => return :needs_removal
    :held(row) => removal.start_session(edit tx, row, batch.session)
  }

  last_sequence = max(before.last_sequence, batch.last_sequence else 0)
  told = BookRow { ..copy before, last_sequence }
  known_before: Sequence? = if before.is_live() {
    none
  } else {
    late.highest_known(edit tx, before)
  }

  applied = if told.is_live() { apply(edit tx, told, batch.messages) } else { told }
  newly_buffered = store.buffer(edit tx, applied.instrument, batch.messages, applied.sequence)

  // Only a late message can end a resync here, so no other batch pays for a look at the buffer.
  has_late = known_before is some(known) and late.fills_gap(batch.messages, known, newly_buffered)
  after = if has_late { late.try_end_resync(edit tx, applied) } else { applied }
  store.save_book(edit tx, before, after)
  prove after.sequence >= before.sequence

  // Repeats and old heartbeats don't show that the feed is still up to date.
  has_news = after.sequence > before.sequence or newly_buffered > 0
  if has_news or (batch.last_sequence is some(last) and last >= after.sequence) {
    store.mark_heard(edit tx, after.instrument)
  }

  status: Status = if after.is_live() { :live } else { :resyncing }
  :taken(Receipt { status, session: after.session, sequence: after.sequence })
}

// Whether that's the batch's session, or that of the book which was added for it.
spec fn is_of_session(session: Session, batch: Batch) -> Bool {
  session == batch.session or any store.try_add_book(_, _, asked) returned some(added) {
    asked == batch.session and added.session == session
  }
}

// Applies what it can to a live book, and returns the book's new row.
fn apply(edit tx: Tx, row: BookRow, batch: [Message]) -> BookRow {
  claim if succeeds {
    result.instrument == row.instrument
      and result.session == row.session
      and result.last_sequence == row.last_sequence
      and result.sequence >= row.sequence
  }

  claim if succeeds and result.is_live() { result.sequence >= row.last_sequence }
  claim if succeeds and result.is_live() {
    every message in batch { message.sequence() <= result.sequence }
  }

  draft = Draft(edit tx, row, wire.by_sequence(batch))
  draft.save(edit tx)

  advanced = BookRow { ..copy row, sequence: draft.image.sequence }
  if draft.obstacle is some(obstacle) { return resync.start(edit tx, advanced, obstacle) }
  if advanced.sequence < advanced.last_sequence { return resync.start(edit tx, advanced, :gap) }
  advanced
}
