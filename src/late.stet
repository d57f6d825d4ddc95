// Ends a resync with no snapshot, once the messages that its book was missing have all turned up.
import server/db { Tx }
import ./draft { Draft }
import ./events
import ./resync
import ./sequencing { Sequence }
import ./store { BookRow }
import ./wire { Message }

// They're applied while the feed waits for its receipt. A book with more waits for a snapshot.
const max_waiting = 10_000

// The highest sequence that a resyncing book knows to have been sent. It's missing each message up
// to there that it has neither applied nor buffered.
pub fn highest_known(edit tx: Tx, row: BookRow) -> Sequence {
  max(store.highest_buffered(edit tx, row.instrument) else row.sequence, row.last_sequence)
}

// Whether a batch had a message that was missing, if `known` was the highest before it came. Those
// above `known` were all newly buffered, so any other that was must have filled a gap.
pub fn fills_gap(batch: [Message], known: Sequence, newly_buffered: Int) -> Bool {
  newly_buffered > wire.by_sequence(batch).count((sequence, _) => sequence > known)
}

// Applies a resyncing book's buffer, and returns the live row to save with it. It changes nothing
// if a message is still missing or doesn't fit, or too many are waiting.
pub fn try_end_resync(edit tx: Tx, row: BookRow) -> BookRow {
  proved require not row.is_live()

  claim if succeeds {
    result.instrument == row.instrument
      and result.session == row.session
      and result.last_sequence == row.last_sequence
  }

  claim if succeeds and result.is_live() {
    result.sequence > row.sequence and result.sequence >= row.last_sequence
  }

  claim if succeeds {
    (resync.finish returned result and events.resync_finished(_, row, none) returned _)
      or (result == row and store.save_contents never called and resync.finish never called)
  }

  // No message that was waiting is left out, nor any that the feed has told of.
  claim before resync.finish(_, _, reached) {
    reached >= row.last_sequence and any store.buffered_above(_, _, _, _) returned some(waiting) {
      waiting.all((sequence, _) => sequence <= reached)
    }
  }

  // The buffer may be vast, so it's only counted once it's known to be small.
  last = highest_known(edit tx, row)
  needed = last - row.sequence
  if not (1 <= needed <= max_waiting) { return row }
  if store.count_buffered(edit tx, row.instrument, row.sequence) < needed { return row }

  waiting = store.buffered_above(edit tx, row.instrument, row.sequence, max_waiting)
    else panic("no message is buffered above the highest")

  draft = Draft(edit tx, row, waiting)
  if draft.obstacle is not none or draft.image.sequence < last { return row }

  draft.save(edit tx)
  events.resync_finished(edit tx, row, snapshot_sequence: none, replayed: waiting.size)
  resync.finish(edit tx, row, draft.image.sequence)
}
