# Reviews

## 2027-01-07, at 54a2853
I found one bug, which is of speed. I saw no wrong level, lost message or message applied twice.

### Bug: each batch for a new instrument can take time in proportion to its whole book
- **Input:** On a database with autovacuum as it comes, load 40 books of 100,000 orders each from snapshots, with 50 bids at each price. Wait two minutes. Then begin a new instrument with a heartbeat of 1, and give it a snapshot of the same kind. Send it 1,000 batches in turn, each with one message that changes order 77777 by +1.
- **Right answer:** About 4 ms a receipt, as the 40 older books get. Each batch affects one level of 50 orders. README.md said that a batch loads only the levels that it affects, and store.stet says that its cost doesn't grow with the rest of the book.
- **What it did:** With 100,000 orders, the 1,000 batches took 54 s, against 3.8 s for an older book of the same size. With 250,000 they took 123 s. The answers were right, but a feed that waits for each receipt, as NOTES.md asks, gets only 8 batches a second, and traders' levels fall behind with no sign.
- **When:** The first book was as slow after three minutes as at the start. After `analyze resting_order` by hand, the 123 s became 3.6 s. I also saw it with just one older book, of 500,000 orders, but not with 300 of 10,000. So it's most likely while a service has few instruments.

### For the owner to decide
README.md or NOTES.md names each of these, and I saw each happen.
1. **Numbers that start again in the same session give traders a mixed book.** A book had a bid at 100 and an ask at 101, at sequence 2. The feed's new messages 1 to 3 added a bid at 90 and asks at 91 and 92. The book was then live at 3, with the old two and the ask at 92. Once the feed has passed the old sequence, README.md's sign of this has gone, and a limit on age doesn't help. Likewise, a snapshot wrongly at 1,000 left a book live with old orders, though the feed's next `last_sequence` was 4.
2. **One book's ended fetches can hold up another's resync.** The recovery server took 9 s for one instrument, which had eight pairs of swapped messages. Nothing was then resyncing, yet another book's first fetch waited 8.5 s, and its traders were refused meanwhile. The ticket says that it starts at once. Should an ended fetch give up its place?
3. **A late batch can get 500 each time that it's sent.** This took 10,000 waiting messages whose levels held two million orders. A million worked, in 1.1 s. The late message isn't buffered, so a feed that waits for its receipt is stuck until a snapshot comes, and that book is too large for one. Should it be buffered, as when too many are waiting?
4. **Receipts do slow down with the buffer while snapshots are being refused.** With a recovery server that kept sending a snapshot older than the book, the slowest receipt around a try was 38 ms at 10,000 buffered messages, 339 ms at 500,000 and 463 ms at a million. The median stayed near 3.5 ms. With a server that answered 503, the slowest stayed near 20 ms. The ticket says that receipts mustn't get slower.
5. **A waiting message that doesn't fit needs a snapshot,** even if the feed sends it again corrected. This is the open question in NOTES.md.

### What else I tried, in the built program
- Twelve books on two replicas for four minutes, with 26 kills and 14 cuts of every database connection. Batches were repeated and reordered, among heartbeats and new sessions. One run had no snapshots, and the other had lost and garbled messages, removals, and slow, old and failing snapshots. All 51,000 depths that were shown matched a separate model at their sequence, and every book ended live, with no job or buffer left.
- 10,000 and 10,001 waiting messages, with and without repeats. The largest ids, prices, quantities and sequences. Odd names, paths and JSON, and each role and a stranger on the routes.
- Snapshots that were cut short, compressed, redirected, deeply nested or had nulls, and a `RECOVERY_URL` with a path.
- Eight snapshots of 500,000 orders at once, and again with 500,000 messages to replay on each. Those took 49 s and 87 s. A book of four million orders that shrank to one. 120 heartbeats that overtook their batches on a book of 500,000. A replica that was frozen while saving a snapshot.

## 2027-01-07, at a132aab
This looked where the review above didn't, at the same code. I found one more bug, also of speed. I saw no wrong level, lost message or message applied twice, apart from the named gaps below.

### Bug: a batch can take time in proportion to the orders that have come and gone at its price
- **Input:** On a database with autovacuum as it comes, load 300 books of 30,000 orders each from snapshots, with 50 bids at each price. Wait two minutes. In one book, add 1.5 million orders at the best bid and delete them again, with each batch adding 500 and deleting the 500 before. The level is then back to its 50 orders. Wait two minutes, and send 1,000 batches in turn, each with one message that changes one of those 50 by +1.
- **Right answer:** 1 to 11 s in all, which is the range that the same batches took before the orders came and went, at another price of that book, and in another book. Each affects one level of 50 orders, and store.stet says that a batch loads just those. Adding and deleting orders at the best price is what a busy feed does all day.
- **What it did:** They took 108 s. With 300 books of 10,000 and 500,000 orders come and gone, they took 49 s, and the receipts had slowed steadily as the orders went by. The answers were right, but a feed that waits for each receipt gets only 9 batches a second for its busiest book, and traders' levels fall behind with no sign.
- **When:** It isn't the bug above. These books aren't new, there are 300 of them, and neither `analyze resting_order` nor a restart helped. After `vacuum resting_order` by hand, the 108 s became 1.2 s. Autovacuum hadn't come to it in either run.

### For the owner to decide
I saw each of these happen. NOTES.md names the rules behind the first three.
1. **Books whose fetches hang hold up a healthy book's resync.** The recovery server took over 10 s for 60 instruments, and answered at once for the rest. Three other books then each waited 75 s for their first fetch, with their traders refused. Unlike the last review's ended fetches, these are retried, so the delay lasts for as long as they hang. Should a first fetch go ahead of retries?
2. **After a removal, a late repeat can bring back an earlier session as live.** A book in session 8 was removed, and session 7's message 1 was then sent again. Traders were shown session 7's bid, with an `age_ms` of 1. It stays until the feed's next batch, or it goes stale.
3. **A sequence that's used again for a bad message starts no resync.** A book was live at 2, and got another message 2, which deleted an unknown order. The receipt was live at 2. So a feed that gives two messages one number loses the second with no sign.
4. **A crowded price slows each batch that touches it.** Adding one order took 15 ms at a level of 5,000 orders, 30 ms at 20,000 and 80 ms at 100,000, against 4 to 10 ms at an empty one. The code means to load whole levels, but README.md only gives that cost for late messages.
5. **A new session that begins with a gap is slowed by the buffer that it replaced.** After one of 5 million messages, each receipt took 60 ms for half a minute, with under 600 messages buffered. After one of 10 million, each took 200 ms.

### What else I tried, in the built program
- Four replicas starting at once on empty tables. SIGTERM during a fetch and while a snapshot was being saved. A replica's database connections going silent while it saved a snapshot: another replica took that book's batch after 3 s, and ended the resync after about 20.
- Snapshots and batches with repeated, unknown or missing fields and with fractions, and snapshots with NULs, bad UTF-8 and a 20 MB value. Each snapshot that was refused was counted once. A snapshot's unknown fields are ignored, where a batch's get 400. A `RECOVERY_URL` with a trailing slash, a query or a password, and the real waits between fetches, up to 30 s.
- 24 snapshots of 500,000 orders at once, and eight on one core with 400,000 messages to replay on each. Eight books of 480,000 levels, each with 490,000 adds to replay, beside twelve small books whose slowest receipt was 0.22 s. A snapshot that replaced all of 480,000 levels, and ids and prices that differ only in their high bits.
- A buffer of 10 million messages, whose receipts stayed as quick throughout, and one of 5 million that a snapshot ended with exactly 500,000 to replay. 19,200 resyncs that late messages ended, on 16 books at once, which left no job behind, with the replica under 20 MB.
