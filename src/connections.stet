// How a replica shares out its 16 database connections. The library keeps two for statements
// outside a transaction, which leaves 14 for transactions. A fetch or a removal may hold one for
// many seconds, so they have 12 at most, and there are always two for batches, traders and
// operators.
import error
import server/slots
import ./resync { Kind }

const max_fetches = 8

// These are among the fetches' eight, so a first fetch only waits if four others have one.
const max_retries = 4

const max_removals = 4

// Runs a try's transaction, once it has its turn.
pub fn for_fetch<R>(
  kind: Kind,
  time_limit: Duration,
  transaction: fn() -> R fails error.Error,
) -> R {
  match kind {
    :first => in_fetch_slot("fetches", max_fetches, time_limit, transaction)
    :retry => in_fetch_slot(
      "retries",
      max_retries,
      time_limit,
      () => in_fetch_slot("fetches", max_fetches, time_limit, transaction),
    )
  }
}

fn in_fetch_slot<R>(
  name: Str,
  count: Int,
  time_limit: Duration,
  work: fn() -> R fails error.Error,
) -> R {
  slots.run_when_free(name, () => count, time_limit, work)
    else fail error.unavailable("other fetches took too long")
}

// Runs a transaction that may delete a book, once it has its turn.
pub fn for_removal<R>(time_limit: Duration, transaction: fn() -> R? fails error.Error) -> R? {
  slots.run_when_free("removals", () => max_removals, time_limit, transaction)
    else fail error.unavailable("other removals took too long")
}
