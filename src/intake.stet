// Takes one of the feed's batches into its book, in one transaction.
import error
import server/db { Db, Tx }
import ./affected
import ./draft { Draft }
import ./late
import ./removal
import ./resync
import ./store { BookRow }
import ./wire { Batch, Instrument, Message, Receipt, Session, Status }

// What to do if the book is of an earlier session than the batch. Replacing a large one holds a
// connection for seconds, so a route leaves it until it has a turn among the removals.
pub type EarlierBook = leave | replace

// A book is busy if someone else has it locked.
pub type Intake = taken(Receipt) | busy | left_earlier_book

// Finds, adds or replaces the batch's book, and then updates it.
pub fn take_in(
  edit tx: Tx,
  instrument: Instrument,
  batch: Batch,
  earlier_book: EarlierBook,
) -> Intake {
  // The rest is `update_book`'s work, so its claims hold of the whole transaction.
  claim never uses Db.write except [
    store.try_lock_book,
    store.try_add_book,
    removal.start_session,
    update_book,
  ]
  claim before update_book(_, _, given) { given == batch and update_book never called }
  claim if succeeds and result is :taken(receipt) { update_book returned receipt }

  // A batch that isn't taken changes nothing.
  claim if succeeds and result is not :taken(_) {
    store.remove_book never called and update_book never called
  }

  // The batch only reaches a book of its own session.
  claim before apply(_, row, _) { is_of_session(row.session, batch) }
  claim before store.save_book(_, _, saved) { is_of_session(saved.session, batch) }
  claim before removal.start_session(_, row, session) {
    earlier_book is :replace and session == batch.session and session > row.session
  }

  // A book that it adds is never left as it was added.
  claim if succeeds {
    after store.try_add_book returned some(added) { store.save_book(_, added) returned _ }
  }

  // That's only live once it has applied a message, or the feed has said that it has sent none.
  claim before store.save_book(_, before, after) {
    if after.is_live() and store.try_add_book returned some(before) {
      after.sequence >= 1 or batch.last_sequence == some(0)
    }
  }

  row = match store.try_lock_book(edit tx, instrument) {
    :busy => return :busy
    :held(found) if batch.session == found.session => found
    :held(found) if batch.session < found.session => {
      fail error.conflict("The book is in a later session.", code: "old_session")
    }
    :missing | :held(_) if not can_begin_book(batch) => fail error.not_found()
    :missing => store.try_add_book(edit tx, instrument, batch.session) else return :busy
    :held(earlier) => match earlier_book {
      :leave => return :left_earlier_book
      :replace => removal.start_session(edit tx, earlier, batch.session)
    }
  }

  :taken(update_book(edit tx, row, batch))
}

// Without a message or a `last_sequence`, nothing would be known of the new book's orders.
fn can_begin_book(batch: Batch) -> Bool {
  not batch.messages.is_empty() or batch.last_sequence is not none
}

// Whether that's the batch's session, or that of the book which was added for it.
spec fn is_of_session(session: Session, batch: Batch) -> Bool {
  session == batch.session or any store.try_add_book(_, _, asked) returned some(added) {
    asked == batch.session and added.session == session
  }
}

// Saves how far the batch takes a locked book, and whether that was heard from.
fn update_book(edit tx: Tx, stored: BookRow, batch: Batch) -> Receipt {
  // The row that's saved is the one that this batch led to.
  claim never uses Db.write except [apply_or_buffer, store.save_book, store.mark_heard]
  claim before apply_or_buffer(_, _, given) { given == batch and apply_or_buffer never called }
  claim before store.save_book(_, _, saved) {
    any apply_or_buffer returned progress { saved == progress.row }
  }

  // The receipt tells of that row.
  claim if succeeds {
    any store.save_book(_, _, saved) returned _ {
      result.session == saved.session
        and result.sequence == saved.sequence
        and (result.status is :live) == saved.is_live()
    }
  }

  // A book never loses its buffer and its fetch without going live.
  claim if succeeds {
    after resync.finish returned live { store.save_book(_, _, live) returned _ }
  }

  // It keeps its session and its highest `last_sequence`, and isn't live below that.
  claim before store.save_book(_, before, after) {
    after.session == before.session
      and after.last_sequence == max(before.last_sequence, batch.last_sequence else 0)
      and if after.is_live() { after.sequence >= after.last_sequence }
  }

  // The book is heard from exactly when a message is new, or `last_sequence` isn't below it.
  claim if succeeds {
    any store.save_book(_, before, after) returned _ {
      any store.buffer(_, _, _, _) returned added {
        (store.mark_heard(_, after.instrument) called)
          == (after.sequence != before.sequence
            or added != 0
            or batch.last_sequence is some(last) and last >= before.sequence)
      }
    }
  }

  Progress { row, newly_buffered } = apply_or_buffer(edit tx, stored, batch)
  store.save_book(edit tx, stored, row)

  // Repeats and old heartbeats don't show that the feed is still up to date.
  has_news = row.sequence > stored.sequence or newly_buffered > 0
  if has_news or (batch.last_sequence is some(last) and last >= row.sequence) {
    store.mark_heard(edit tx, row.instrument)
  }

  status: Status = if row.is_live() { :live } else { :resyncing }
  Receipt { status, session: row.session, sequence: row.sequence }
}

// `row` has yet to be saved.
data Progress { row: BookRow, newly_buffered: Int }

// A live book applies what it can, and buffers the rest. A resyncing book buffers it all, and may
// then have every message that it was missing.
fn apply_or_buffer(edit tx: Tx, stored: BookRow, batch: Batch) -> Progress {
  claim if succeeds { result.row.sequence >= stored.sequence }

  // It's this batch that's applied, by itself or as part of the buffer.
  claim before affected.outcome_of(start, messages) {
    (wire.by_sequence(batch.messages) returned messages and store.buffer never called)
      or (store.buffer(_, _, batch.messages, start.sequence) returned _
        and store.buffered_above(_, _, start.sequence) returned some(messages))
  }

  // What lies above the book is buffered.
  claim if succeeds {
    (store.buffer(_, _, batch.messages, result.row.sequence) returned _)
      or any resync.finish(_, stood, _) returned _ {
        store.buffer(_, _, batch.messages, stood.sequence) returned _
      }
  }

  // It goes to this book's buffer, and nothing is left there if the book is live.
  claim if succeeds {
    every store.buffer(_, name, _, _) returned _ { name == result.row.instrument }
  }

  claim if succeeds and result.row.is_live() {
    (store.clear_buffer(_, result.row.instrument) returned _)
      or every store.buffer(_, _, messages, above) returned _ {
        every message in messages { message.sequence() <= above }
      }
  }

  // Nothing is added to a buffer that has been read for a replay.
  claim before store.buffer {
    store.buffered_above never called
      and store.clear_buffer never called
      and store.save_book never called
  }

  last_sequence = max(stored.last_sequence, batch.last_sequence else 0)
  var row = BookRow { ..copy stored, last_sequence }
  if row.is_live() {
    row = apply(edit tx, row, batch.messages)
    newly_buffered = store.buffer(edit tx, row.instrument, batch.messages, row.sequence)
    return Progress { row, newly_buffered }
  }

  // Only a late message can end a resync here, so no other batch pays for a look at the buffer.
  known = late.highest_known(edit tx, stored)
  newly_buffered = store.buffer(edit tx, row.instrument, batch.messages, row.sequence)
  if late.fills_gap(batch.messages, known, newly_buffered) {
    row = late.try_end_resync(edit tx, row)
  }

  Progress { row, newly_buffered }
}

// Applies what it can to a live book, and returns the book's new row.
fn apply(edit tx: Tx, row: BookRow, batch: [Message]) -> BookRow {
  claim if succeeds {
    result.instrument == row.instrument
      and result.session == row.session
      and result.last_sequence == row.last_sequence
      and result.sequence >= row.sequence
  }

  claim if succeeds and result.is_live() { result.sequence >= row.last_sequence }
  claim if succeeds and result.is_live() {
    every message in batch { message.sequence() <= result.sequence }
  }

  draft = Draft(edit tx, row, wire.by_sequence(batch))
  draft.save(edit tx)

  advanced = BookRow { ..copy row, sequence: draft.image.sequence }
  if draft.obstacle is some(obstacle) { return resync.start(edit tx, advanced, obstacle) }
  if advanced.sequence < advanced.last_sequence { return resync.start(edit tx, advanced, :gap) }
  advanced
}
