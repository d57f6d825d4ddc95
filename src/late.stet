// Ends a resync with no snapshot, once the messages that its book was missing have all turned up.
import server/db { Tx }
import ./affected
import ./events
import ./resync
import ./sequencing { Image, Sequence }
import ./store { BookRow }
import ./wire { Message }

// They're applied while the feed waits for its receipt. A book with more waits for a snapshot.
const max_waiting = 10_000

// The highest sequence that a resyncing book knows to have been sent. It's missing each message up
// to there that it has neither applied nor buffered.
pub fn highest_known(edit tx: Tx, row: BookRow) -> Sequence {
  max(store.highest_buffered(edit tx, row.instrument) else row.sequence, row.last_sequence)
}

// Whether a batch had a message that was missing, if `known` was the highest before it came. Those
// above `known` were all newly buffered, so any other that was must have filled a gap.
pub fn fills_gap(batch: [Message], known: Sequence, newly_buffered: Int) -> Bool {
  newly_buffered > wire.by_sequence(batch).count((sequence, _) => sequence > known)
}

// Applies a resyncing book's buffer, and returns the live row to save with it. It changes nothing
// if a message is still missing or doesn't fit, or too many are waiting.
pub fn catch_up(edit tx: Tx, row: BookRow) -> BookRow {
  // The buffer may be vast, so it's only counted once it's known to be small.
  last = highest_known(edit tx, row)
  if last - row.sequence > max_waiting { return row }
  if store.count_buffered(edit tx, row.instrument, row.sequence) < last - row.sequence {
    return row
  }

  waiting = store.buffered_above(edit tx, row.instrument, row.sequence, max_waiting)
    else panic("no message is buffered above the highest")

  loaded = store.load_affected_levels(edit tx, row.instrument, waiting)
  start = Image { book: loaded, sequence: row.sequence }
  outcome = affected.caught_up(start, waiting)
  if outcome.obstacle is not none or outcome.image.sequence < last { return row }

  store.save_levels(edit tx, row.instrument, start.book, outcome.image.book)
  events.resync_finished(edit tx, row, snapshot_sequence: none, replayed: waiting.size)
  resync.finish(edit tx, row, outcome.image.sequence)
}
