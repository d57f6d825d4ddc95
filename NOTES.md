# Notes

## Open questions
None.

## Rules that must always hold
1. After a resync, every buffered message above the snapshot's sequence has been applied exactly once, and none at or below it. If late messages ended it with no snapshot, they all have, and the book has the levels that it would have had if they had come in order.
2. A book that's reported as live has applied a contiguous run of sequences, with no gap.
3. Each price level's quantity equals the sum of the resting orders at that price.
4. A modify that would make a quantity negative, or a delete of an unknown order, sends the book to resync. It's never silently ignored.
5. Until it's removed or a later session replaces it, a resyncing book is never forgotten: its fetch is retried with backoff until it works or late messages end the resync, even if a replica restarts.
6. Until its book is removed or replaced, a message that the service has acknowledged is never lost, one that's sent again is never applied twice, and the book's sequence never falls.
7. Nothing outlives what it belongs to. No order, level, buffered message, heartbeat or snapshot of one session, or of a removed or replaced book, ever reaches a book of another session or a later book of that name. Nothing fetched for a resync that has ended ever changes a book.
8. Removing or replacing a book changes no other book.
9. Traders never get levels from a book that's stale, or behind a `last_sequence` that it was given.
10. A batch takes about as long however new its instrument is, and however many orders have come and gone at its price. Nobody has to tend the database for that.
11. On a replica with two cores or more, no retry, and no fetch whose resync has ended, holds up a first fetch for more than a second. First fetches never starve retries.

## Other rules
- An instrument's name has 1 to 64 letters, digits, dots, hyphens and underscores, and doesn't begin with a dot. Case matters.
- Prices are whole ticks, and may be zero or negative. Prices, quantities, sequences and sessions go up to 10^15. Order ids are integers from 0, and one may be used again once its order has gone.
- Bids and asks may cross. The service mirrors the feed, and matches nothing.
- A batch may be in any order. It gets 400 as a whole if it has an unknown field, a null `session` or `last_sequence`, or a message that's malformed or above its `last_sequence`.
- A message whose sequence has been applied or buffered is dropped as a repeat, even if its content differs. Within a batch, the first copy counts.
- Every book begins from sequence 0, so a feed or a session that's joined midway begins with a resync. An empty batch with no `last_sequence` begins none: it gets its book's receipt, or 404 if there's no book or the batch is of a later session.
- A replica takes a book's batches in the order in which they reach it, but replicas keep no order between them. A batch that overtakes another is a gap until the other comes, so the feed should wait for each receipt.
- A batch or a removal waits while its book is busy, and gets 503 after 30 seconds. A replica deletes up to four books at once, and a fifth waits within that time. Other books wait for neither.
- A removal or a new session is one step. A batch that races it lands wholly before or after it, and a trader sees the whole old book, the new one or, after a removal, a 404.
- A resyncing book's sequence stands still. It's missing each message that it hasn't got, up to the highest that's buffered or that a `last_sequence` has told of. Only the batch that brings the last of those can end the resync without a snapshot.
- The limit of 10,000 waiting messages counts the buffer and that batch's new ones, but not repeats. With more, or if one doesn't fit, none is applied, and the same resync goes on until a snapshot ends it.
- A snapshot is used whole or not at all, and its unknown fields are ignored. It's a failed fetch if it's malformed, takes over 10 seconds to arrive, is of another session, is older than the book or can't be saved. So is one if the messages above it have a gap, don't fit, number over 500,000 or fall short of the book's highest `last_sequence`.
- A resync's fetch is its first until a failure has been counted. It starts at once if a replica has room, and only waits to save if four or more other first fetches are saving. A retry that's due waits its turn among the retries.
- Failures are counted for each resync, from 0. A try also fails if it runs out of memory, or takes over ten minutes or a minute of CPU time. None is counted while the database is down, or for a try that a crash cut short, which is made again about 20 seconds later.
- Once a resync has ended, its fetch isn't retried. Within a second, the replica hangs up on one that's under way.
- A book's age runs from when its batch was saved, by the database's clock. A snapshot or a repeat doesn't count as hearing from it.
- A book is stale once its `age_ms` is over the limit, and not at it. It fetches nothing, and its receipts still say live. A replica won't start if `STALE_AFTER_SECONDS` is out of range or empty.
- `/resyncs` gives each book's `instrument`, `session` and `sequence`. A resyncing one also has `waiting_ms`, `failed_fetches` and `last_failure`, and the longest wait comes first. A stale one has `age_ms`, and the oldest comes first. Ties among those go by the bytes of their names, so Z comes before a.
- The log has a line, with the instrument, for each `resync started`, `snapshot fetch failed`, `resync finished`, `session started` and `book removed`. A resync that late messages ended has no `snapshot_sequence`. A replaced book gets only `session started`, with the `previous_session`, and a removal's line has the book's sequence and the caller's name.
- A token that's in several lists gets the lowest of their roles.
