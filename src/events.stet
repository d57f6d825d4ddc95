// The log's lines about each instrument. They wait for the commit, so none tells of a change that
// was rolled back.
import logging
import system { LogField, LogRecord }
import server/db { Tx }
import ./sequencing { Obstacle }
import ./store { BookRow }

// `row` is the book as it was when it stopped.
pub fn resync_started(edit tx: Tx, row: BookRow, obstacle: Obstacle) {
  cause = match obstacle {
    :gap => "gap"
    :fault(fault) => fault.name
  }

  log(edit tx, :warn, "resync started", [
    LogField.text("instrument", row.instrument),
    LogField.text("cause", cause),
    LogField.number("at_sequence", row.sequence + 1),
  ])
}

pub fn fetch_failed(edit tx: Tx, instrument: Str, reason: Str, failed_fetches: Int) {
  log(edit tx, :warn, "snapshot fetch failed", [
    LogField.text("instrument", instrument),
    LogField.text("reason", reason),
    LogField.number("failed_fetches", failed_fetches),
  ])
}

// `row` is the book as it was while resyncing. There's no snapshot if late messages ended it.
pub fn resync_finished(edit tx: Tx, row: BookRow, snapshot_sequence: Int?, replayed: Int) {
  var fields: List<LogField> = [
    LogField.text("instrument", row.instrument),
    LogField.number("duration_ms", row.waited(Clock.now()).ms()),
    LogField.number("failed_fetches", row.failed_fetches),
  ]

  if snapshot_sequence is some(at) { fields.push(LogField.number("snapshot_sequence", at)) }
  fields.push(LogField.number("replayed", replayed))
  log(edit tx, :info, "resync finished", fields)
}

// `row` is the book as it was.
pub fn book_removed(edit tx: Tx, row: BookRow, caller: Str) {
  log(edit tx, :warn, "book removed", [
    LogField.text("instrument", row.instrument),
    LogField.number("sequence", row.sequence),
    LogField.text("caller", caller),
  ])
}

// `replaced` is the earlier session's book, as it was.
pub fn session_started(edit tx: Tx, replaced: BookRow, session: Int) {
  log(edit tx, :info, "session started", [
    LogField.text("instrument", replaced.instrument),
    LogField.number("session", session),
    LogField.number("previous_session", replaced.session),
  ])
}

fn log(edit tx: Tx, level: logging.Level, message: LogLine, fields: [LogField]) {
  tx.log_after_commit(LogRecord.new(message, level, fields).text())
}
