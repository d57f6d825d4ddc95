// The two ways that a book goes: a caller removes it, or a later session replaces it.
import error
import server/db { Tx }
import ./events
import ./fetch_queues
import ./store { BookRow }
import ./wire { Instrument, Session }

// Returns the book as it was. Returns none, and changes nothing, if someone else has it locked.
pub fn try_remove(edit tx: Tx, instrument: Instrument, caller: Str) -> BookRow? {
  // A book never goes without its fetches, or unlogged.
  claim if succeeds and result is some(removed) {
    store.try_lock_book(_, instrument) returned :held(removed)
      and store.remove_book(_, removed) returned _
      and fetch_queues.cancel(_, removed) returned _
      and events.book_removed(_, removed, caller) returned _
  }

  claim if succeeds and result is none { store.remove_book never called }

  row = match store.try_lock_book(edit tx, instrument) {
    :held(locked) => locked
    :busy => return none
    :missing => fail error.not_found()
  }

  remove_with_fetch(edit tx, row)
  events.book_removed(edit tx, row, caller)
  row
}

// Replaces a locked book with an empty one of this session, and returns that.
pub fn start_session(edit tx: Tx, row: BookRow, session: Session) -> BookRow {
  // A book is never replaced without its fetches, or unlogged.
  claim if succeeds {
    store.remove_book(_, row) returned _
      and fetch_queues.cancel(_, row) returned _
      and events.session_started(_, row, session) returned _
      and store.try_add_book(_, row.instrument, session) returned some(result)
  }

  remove_with_fetch(edit tx, row)
  events.session_started(edit tx, row, session)
  store.try_add_book(edit tx, row.instrument, session)
    else panic("nobody else can take the name until the removal is committed")
}

fn remove_with_fetch(edit tx: Tx, row: BookRow) {
  // The job goes last, so that the queue's rows aren't locked while a large book is deleted.
  store.remove_book(edit tx, row)
  fetch_queues.cancel(edit tx, row)
}
