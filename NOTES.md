# Notes

## Open questions
SPEC.md leaves the feed's format open. These are the answers that the program assumes.

- **Is each instrument sequenced by itself, from 1, for ever?** Assumed so. If the feed restarted its numbers, as at a new session, its messages would be taken for repeats, and the book would go stale while reported as live. One message with a wildly high number would hold its book in resync until a snapshot passed it. A snapshot with such a number is believed, and its book then stays live and ignores the feed. No route resets a book. One that did, or a limit on how far a sequence may jump, would be the way out.
- **Does a modify carry a change or a new quantity?** A signed change, since SPEC.md says that one can "make a quantity negative". It can't move the price.
- **Does an order that's modified to zero still rest?** No, so a later delete of it is a delete of an unknown order, and causes a resync.
- **Should traders see the last good levels of a resyncing book?** No, they get an error, since the book "can no longer be trusted".
- **Should an empty batch make a book?** It does, so traders then see a live, empty book at sequence 0 for an instrument that may have orders. That misleads if the feed joins midway and sends empty batches as heartbeats. The alternative is a 404 until the first message.
- **Can a snapshot be over 32 MiB, or about 500,000 orders?** Assumed not. The feed can build a larger book, which after a gap stays resyncing until it shrinks. Operators see why.
- **Does anything else write to the tables?** Assumed not. A level's total that's changed by hand is shown to traders, and a resync doesn't mend it unless that level's total changes. The alternative is to compare every level at each resync, which is slower.

## Rules that must always hold
1. After a resync, every buffered message above the snapshot's sequence has been applied exactly once, and none at or below it.
2. A book that's reported as live has applied a contiguous run of sequences, with no gap.
3. Each price level's quantity equals the sum of the resting orders at that price.
4. A modify that would make a quantity negative, or a delete of an unknown order, sends the book to resync. It's never silently ignored.
5. A resyncing book is never forgotten: its fetch is retried with backoff until it works, even if a replica restarts.
6. A message that the service has acknowledged is never lost, and one that's sent again is never applied twice.

## Other rules
- An instrument's first batch makes an empty book at sequence 0, so a feed that's joined midway begins with a resync.
- An instrument's name has 1 to 64 letters, digits, dots, hyphens and underscores, and doesn't begin with a dot. Case matters.
- Prices are whole ticks, and may be zero or negative. Prices, quantities, a level's total and sequences go up to 10^15. Order ids are integers from 0, and one may be used again once its order has gone.
- A batch may be in any order. If any message in it is malformed, the whole batch gets 400.
- A batch waits while its book is busy, as when a snapshot is being saved, and gets 503 after 30 seconds. Other books don't wait with it.
- A replica takes a book's batches in the order in which they reach it, but replicas keep no order between them. A batch that overtakes another is a gap, so the feed should wait for each receipt before it sends that book's next batch.
- A message whose sequence has been applied or buffered is dropped as a repeat, even if its content differs. Within a batch, the first copy counts.
- A modify of an unknown order, an add of an id that's resting, and a change that takes a level past 10^15 also send the book to resync.
- A gap only shows when a later message comes. Only a snapshot ends a resync, even if the missing message turns up.
- Bids and asks may cross. The service mirrors the feed, and matches nothing.
- A snapshot is used whole or not at all. It's a failed fetch if it's older than the book, if the messages above it have a gap or one that doesn't fit, or if there are over 500,000 of them. So is one that's over 32 MiB, takes over 10 seconds to arrive, is malformed or can't be saved.
- The buffer has no limit, and is kept until its resync ends.
- The first fetch starts at once. The waits after failures double from 1 second to 30, and never end. A replica makes up to eight fetches at once.
- Failures are counted for each resync, from 0. A try also fails if it runs out of memory, or takes over ten minutes or a minute of CPU time. One that a crash cuts short isn't counted, and is made again about 20 seconds later. Nor is one counted while the database is down.
- Operators may also do what traders may, and the feed what operators may.
