// How a route waits for a book that's busy.
import error
import tasks
import server/slots

// Each route that waits has this as its own limit too, which is what ends a wait for the lock.
pub const time_limit = 30s

// Calls `attempt` until it returns something. It should be one transaction, which returns none at
// once if the book is locked.
pub fn when_free<R>(instrument: Str, attempt: fn() -> R? fails error.Error) -> R {
  // A book's changes take turns, since a batch that overtook another would look like a gap.
  turn = "changes to {instrument}"
  slots.run_when_free(turn, () => 1, time_limit, () => keep_trying(attempt))
    else fail error.unavailable("the book's earlier changes took too long")
}

// A resync may keep its book locked for many seconds. Waiting for that inside a transaction would
// hold one of the connections that every other caller needs.
fn keep_trying<R>(attempt: fn() -> R? fails error.Error) -> R {
  var delay = 2ms
  loop {
    if attempt() is some(done) { return done }
    if tasks.sleep(delay) is not :woke { fail error.unavailable("the book stayed locked") }
    delay = min(delay * 2, 100ms)
  }
}
