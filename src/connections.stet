// How a replica shares out its 16 database connections. The library keeps two for statements
// outside a transaction, which leaves 14 for transactions. A fetch or a removal may hold one for
// many seconds, so they have 12 at most, and there are always two for batches, traders and
// operators.
import error
import server/slots
import ./fetch_queues { Kind, max_try_time }
import ./waiting

const max_fetches = 8

// These are among the fetches' eight, so a first fetch only waits if four others have one.
const max_retries = 4

const max_removals = 4

// Runs a try's transaction, once it has its turn.
pub fn for_fetch<R>(kind: Kind, transaction: fn() -> R fails error.Error) -> R {
  if kind is :first { return in_slot("fetches", max_fetches, transaction) }
  in_slot("retries", max_retries, () => in_slot("fetches", max_fetches, transaction))
}

fn in_slot<R>(name: Str, count: Int, work: fn() -> R fails error.Error) -> R {
  slots.run_when_free(name, () => count, max_try_time, work)
    else fail error.unavailable("other fetches took too long")
}

// Runs one of `waiting.when_free`'s attempts that may delete a book, once it has its turn.
pub fn for_removal<R>(attempt: fn() -> R? fails error.Error) -> R? {
  slots.run_when_free("removals", () => max_removals, waiting.time_limit, attempt)
    else fail error.unavailable("other removals took too long")
}
