# Notes

## Open questions
SPEC.md leaves the feed's format open. These are the answers that the program assumes.

- **Is each instrument sequenced by itself, from 1, for ever?** Assumed so. If the feed restarted its numbers, as at a new session, its messages would be taken for repeats, and the book would go stale while reported as live. One message with a wildly high number would hold its book in resync until a snapshot passed it. No route resets a book.
- **Does a modify carry a change or a new quantity?** A signed change, since SPEC.md says that one can "make a quantity negative". It can't move the price.
- **Does an order that's modified to zero still rest?** No, so a later delete of it is a delete of an unknown order, and causes a resync.
- **Should traders see the last good levels of a resyncing book?** No, they get an error, since the book "can no longer be trusted".

## Rules that must always hold
1. After a resync, every buffered message above the snapshot's sequence has been applied exactly once, and none at or below it.
2. A book that's reported as live has applied a contiguous run of sequences, with no gap.
3. Each price level's quantity equals the sum of the resting orders at that price.
4. A modify that would make a quantity negative, or a delete of an unknown order, sends the book to resync. It's never silently ignored.
5. A resyncing book is never forgotten: its fetch is retried with backoff until it works, even if a replica restarts.
6. A message that the service has acknowledged is never lost, and one that's sent again is never applied twice.
