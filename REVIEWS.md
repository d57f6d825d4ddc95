# Reviews

## 2027-01-07, at 54a2853
I found one bug, which is of speed. I saw no wrong level, lost message or message applied twice.

### Bug: each batch for a new instrument can take time in proportion to its whole book
- **Input:** On a database with autovacuum as it comes, load 40 books of 100,000 orders each from snapshots, with 50 bids at each price. Wait two minutes. Then begin a new instrument with a heartbeat of 1, and give it a snapshot of the same kind. Send it 1,000 batches in turn, each with one message that changes order 77777 by +1.
- **Right answer:** About 4 ms a receipt, as the 40 older books get. Each batch affects one level of 50 orders. README.md said that a batch loads only the levels that it affects, and store.stet says that its cost doesn't grow with the rest of the book.
- **What it did:** With 100,000 orders, the 1,000 batches took 54 s, against 3.8 s for an older book of the same size. With 250,000 they took 123 s. The answers were right, but a feed that waits for each receipt, as NOTES.md asks, gets only 8 batches a second, and traders' levels fall behind with no sign.
- **When:** The first book was as slow after three minutes as at the start. After `analyze resting_order` by hand, the 123 s became 3.6 s. I also saw it with just one older book, of 500,000 orders, but not with 300 of 10,000. So it's most likely while a service has few instruments.

### For the owner to decide
README.md or NOTES.md names each of these, and I saw each happen.
1. **Numbers that start again in the same session give traders a mixed book.** A book had a bid at 100 and an ask at 101, at sequence 2. The feed's new messages 1 to 3 added a bid at 90 and asks at 91 and 92. The book was then live at 3, with the old two and the ask at 92. Once the feed has passed the old sequence, README.md's sign of this has gone, and a limit on age doesn't help. Likewise, a snapshot wrongly at 1,000 left a book live with old orders, though the feed's next `last_sequence` was 4.
2. **One book's ended fetches can hold up another's resync.** The recovery server took 9 s for one instrument, which had eight pairs of swapped messages. Nothing was then resyncing, yet another book's first fetch waited 8.5 s, and its traders were refused meanwhile. The ticket says that it starts at once. Should an ended fetch give up its place?
3. **A late batch can get 500 each time that it's sent.** This took 10,000 waiting messages whose levels held two million orders. A million worked, in 1.1 s. The late message isn't buffered, so a feed that waits for its receipt is stuck until a snapshot comes, and that book is too large for one. Should it be buffered, as when too many are waiting?
4. **Receipts do slow down with the buffer while snapshots are being refused.** With a recovery server that kept sending a snapshot older than the book, the slowest receipt around a try was 38 ms at 10,000 buffered messages, 339 ms at 500,000 and 463 ms at a million. The median stayed near 3.5 ms. With a server that answered 503, the slowest stayed near 20 ms. The ticket says that receipts mustn't get slower.
5. **A waiting message that doesn't fit needs a snapshot,** even if the feed sends it again corrected. This is the open question in NOTES.md.

### What else I tried, in the built program
- Twelve books on two replicas for four minutes, with 26 kills and 14 cuts of every database connection. Batches were repeated and reordered, among heartbeats and new sessions. One run had no snapshots, and the other had lost and garbled messages, removals, and slow, old and failing snapshots. All 51,000 depths that were shown matched a separate model at their sequence, and every book ended live, with no job or buffer left.
- 10,000 and 10,001 waiting messages, with and without repeats. The largest ids, prices, quantities and sequences. Odd names, paths and JSON, and each role and a stranger on the routes.
- Snapshots that were cut short, compressed, redirected, deeply nested or had nulls, and a `RECOVERY_URL` with a path.
- Eight snapshots of 500,000 orders at once, and again with 500,000 messages to replay on each. Those took 49 s and 87 s. A book of four million orders that shrank to one. 120 heartbeats that overtook their batches on a book of 500,000. A replica that was frozen while saving a snapshot.
