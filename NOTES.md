# Notes

## Open questions
None.

## Rules that must always hold
1. After a resync, every buffered message above the snapshot's sequence has been applied exactly once, and none at or below it. If late messages ended it with no snapshot, they all have, and the book has the levels that it would have had if they had come in order.
2. A book that's reported as live has applied a contiguous run of sequences, with no gap.
3. Each price level's quantity equals the sum of the resting orders at that price.
4. A modify that would make a quantity negative, or a delete of an unknown order, sends the book to resync. It's never silently ignored.
5. Until it's removed or a later session replaces it, a resyncing book is never forgotten: its fetch is retried with backoff until it works or late messages end the resync, even if a replica restarts.
6. Until its book is removed or replaced, a message that the service has acknowledged is never lost, one that's sent again is never applied twice, and the book's sequence never falls.
7. Nothing outlives what it belongs to. No order, level, buffered message, heartbeat or snapshot of one session, or of a removed or replaced book, ever reaches a book of another session or a later book of that name. Nothing fetched for a resync that has ended ever changes a book.
8. Removing or replacing a book changes no other book.
9. Traders never get levels from a book that's stale, or behind a `last_sequence` that it was given.
10. A batch takes about as long however new its instrument is, and however many orders have come and gone at its price. Nobody has to tend the database for that.
11. On a replica with two cores or more, no retry, and no fetch whose resync has ended, holds up a first fetch for more than a second. First fetches never starve retries.

## Other rules
- Each instrument is sequenced by itself, from 1 in each session. The service never guesses that a sequence or a session is wrong, or that the numbers have started again.
- An instrument's first message or heartbeat, or its first since a removal or of a later session, begins a book from sequence 0. So a feed that's joined midway begins with a resync.
- An empty batch with no `last_sequence` gets its book's receipt. If there's no book, or it's of a later session than the book, it gets 404 and changes nothing. Books that such batches once made stay until they're removed or replaced.
- A batch of an earlier session than its book's gets 409, even if it's empty. A removal forgets the session, so any session may begin the next book.
- A later session replaces its book in one step, so a trader sees the whole old book or the new one. The log gets `session started`, and not `book removed`. An instrument's first book gets neither.
- A modify carries a signed change, and can't move the price. An order that's modified to zero is gone, so a later delete of it causes a resync.
- A resyncing book gives traders 409, and never its last good levels.
- An instrument's name has 1 to 64 letters, digits, dots, hyphens and underscores, and doesn't begin with a dot. Case matters.
- Prices are whole ticks, and may be zero or negative. Prices, quantities, a level's total and sequences go up to 10^15. Order ids are integers from 0, and one may be used again once its order has gone.
- A batch may be in any order. If any message in it is malformed or above its `last_sequence`, the whole batch gets 400. So does a `session` or a `last_sequence` that's null.
- A batch or a removal waits while its book is busy, as when a snapshot is being saved, and gets 503 after 30 seconds, which cover any deleting too. Other books don't wait with it.
- A replica takes a book's batches in the order in which they reach it, but replicas keep no order between them. A batch that overtakes another is a gap until the other comes, so the feed should wait for each receipt before it sends that book's next batch.
- A message whose sequence has been applied or buffered is dropped as a repeat, even if its content differs. Within a batch, the first copy counts.
- A modify of an unknown order, an add of an id that's resting, and a change that takes a level past 10^15 also send the book to resync.
- A gap only shows when a later message or a higher `last_sequence` comes. A resyncing book is missing each message that it hasn't got, up to the highest that's buffered or that a `last_sequence` has told of.
- The batch that brings the last missing message ends the resync with no snapshot, if at most 10,000 messages are then waiting and each fits. Repeats aren't counted. Its own messages and `last_sequence` can show that more are missing. Until then the book's sequence stands still.
- If a waiting message doesn't fit, none is applied. The same resync goes on, with its sequence, wait and failures, until a snapshot ends it.
- A batch that brings no missing message ends no resync. So a book whose late messages all came under an older build still waits for its snapshot.
- Bids and asks may cross. The service mirrors the feed, and matches nothing.
- A snapshot is used whole or not at all. It's a failed fetch if it's of another session or older than the book, if the messages above it have a gap or one that doesn't fit, if there are over 500,000 of them, or if with them it falls short of the highest `last_sequence` that the book was given. So is one that's over 32 MiB, takes over 10 seconds to arrive, is malformed or can't be saved.
- The buffer has no limit, and is kept until its resync ends or its book is removed or replaced.
- The first fetch starts at once, unless each replica is making eight other first fetches. It only waits to save if four or more other first fetches are saving. The waits after failures double from 1 second to 30, and never end. A retry that's due then waits its turn among the retries.
- A resync's fetch is its first until a failure has been counted. So one that a crash cut short is made again as a first fetch.
- Failures are counted for each resync, from 0. A try also fails if it runs out of memory, or takes over ten minutes or a minute of CPU time. One that a crash cuts short isn't counted, and is made again about 20 seconds later. Nor is one counted while the database is down.
- A removal takes a book, live or resyncing, with its orders, levels, buffer and failures. A batch that races it lands wholly before or wholly after it, and a trader sees the whole old book, a 404 or the new book.
- A replica deletes up to four books at once, for removals and new sessions together, so that they can't use up its connections. A fifth waits, within its 30 seconds. One that's waiting for a busy book isn't counted.
- A fetch isn't retried once its resync has ended, or its book has been removed or replaced. One that's under way gives no book its snapshot or a failure. Its replica looks for that four times a second, and then hangs up on the recovery server and frees its place.
- A book is heard from when a batch has a message newly applied or buffered, or a `last_sequence` at or above the book's sequence. Nothing else counts, not even a snapshot. Its age runs from when that batch was saved, by the database's clock.
- A live book is stale once its `age_ms` is over the limit, and not at it. Each replica goes by its own `STALE_AFTER_SECONDS`, and won't start if that's set but empty.
- Stale books of the same `age_ms` are listed by the bytes of their names, so Z comes before a.
- Books from before sessions are in session 0, and count as heard from at the upgrade.
- Nothing else writes to the tables. A level's total that's changed by hand would be shown to traders and carried on by later batches, and a resync might not mend it.
- Operators may also do what traders may, and the feed what operators may.
