# Order book resync service

An HTTP service on Postgres that keeps an order book for each instrument of a sequenced feed. When a sequence is skipped or a message doesn't fit, it marks that book as resyncing, buffers the messages that follow, and queues a snapshot fetch. It then loads the snapshot and replays the buffered messages above it. Any number of replicas can share the database.

## Running it
Postgres 14 or later has to be installed.

    stet build
    export FEED_TOKENS=feed:[REDACTED]
    export TRADER_TOKENS=ann:[REDACTED]
    export OPERATOR_TOKENS=ops:[REDACTED]
    export RECOVERY_URL=http://127.0.0.1:9000
    kit/bin/with-database tmp/main

That serves http://127.0.0.1:8080 on a development database. For your own database, set `DATABASE_URL` and run the program by itself. `HOST` and `PORT` say where it listens, and `HOSTS` lists the names that it answers to. Fetches use up to eight of a replica's 16 database connections, and removals four, so don't set `SQL_POOL` lower. Each list of tokens is comma-separated `name:token` pairs.

    curl 127.0.0.1:8080/books/ACME/messages -H "Authorization: Bearer [REDACTED]" --json '{"messages": [
      {"sequence": 1, "type": "add", "order_id": 1, "side": "bid", "price": 100, "quantity": 5},
      {"sequence": 2, "type": "add", "order_id": 2, "side": "ask", "price": 101, "quantity": 8},
      {"sequence": 3, "type": "modify", "order_id": 1, "quantity_change": -2}]}'
    # {"status":"live","sequence":3}

    curl 127.0.0.1:8080/books/ACME/best -H "Authorization: Bearer [REDACTED]"
    # {"instrument":"ACME","sequence":3,"bid":{"price":100,"quantity":3},"ask":{"price":101,"quantity":8}}

    curl 127.0.0.1:8080/books/ACME/messages -H "Authorization: Bearer [REDACTED]" --json '{"messages": [
      {"sequence": 5, "type": "delete", "order_id": 2}]}'
    # {"status":"resyncing","sequence":3}

    curl 127.0.0.1:8080/resyncs -H "Authorization: Bearer [REDACTED]"
    # {"books":[{"instrument":"ACME","sequence":3,"waiting_ms":…,"failed_fetches":…,"last_failure":…}]}

## The API
| Route | Who | Reply |
|-|-|-|
| `POST /books/:instrument/messages` | The feed | The book's `status` and `sequence`, once each of up to 1,000 messages is applied or buffered. It's safe to send again, as after a 503. An empty batch for an unknown instrument is a 404 |
| `GET /books/:instrument/best` | Traders | The best `bid` and `ask`, each null if its side is empty |
| `GET /books/:instrument/depth?levels=10` | Traders | Up to 10,000 `bids` and `asks`, best first |
| `GET /resyncs` | Operators | The books that are resyncing, longest wait first |
| `DELETE /books/:instrument` | Operators and the feed | 204 once the book has gone, with its orders, levels, buffer and fetches. An unknown instrument is a 404 |
| `GET /healthz` | Anyone | 200 while the server is up |

Traders get levels only from a live book. One that's resyncing is a 409 with the code `resyncing`, and an unknown one is a 404.

The recovery server has to answer `GET $RECOVERY_URL/snapshots/ACME` with the orders that rest after the message at `sequence`:

    {"instrument": "ACME", "sequence": 4, "orders": [{"order_id": 2, "side": "ask", "price": 101, "quantity": 8}]}

A snapshot may have 32 MiB at most, which is about 500,000 orders. A larger one is a failed fetch, so after a gap, such a book stays resyncing until it shrinks.

The log has a line, with the instrument, for each `resync started`, `snapshot fetch failed`, `resync finished` and `book removed`. The last has the book's sequence and the caller's name.

## Recovering a ruined book
The service can't tell a wrong sequence or restarted numbers by itself, and it doesn't guess.
- After a snapshot whose sequence is too high, or once the feed starts its numbers again, new messages look like repeats. The book stays live and goes stale, and `/resyncs` doesn't list it. The sign is a `sequence`, in receipts and traders' replies, that's above the feed's.
- One message whose sequence is too high holds its book in resync. `/resyncs` lists it, with fetches that keep failing for a missing message.

Put the feed or the recovery server right, and then remove the book:

    curl -X DELETE 127.0.0.1:8080/books/ACME -H "Authorization: Bearer [REDACTED]"

Traders get 404 until the instrument's next message, which begins a new book from sequence 0. Unless that's message 1, the new book resyncs from a snapshot. A feed that starts its numbers again should remove each book first, and wait for the reply. A removal takes whichever book has the name, so one that's sent again can take the new book. Don't remove a book while a replica from before this route is running, since its fetches don't check for removals.

## What's proved, and what's tested
**Proved of a book in memory,** for every input:
- Each level's quantity is the sum of its orders.
- Applying messages takes a book through an unbroken run of sequences, each applied once. It reports an obstacle exactly when a message is left over. Of a batch's messages with one sequence, the first counts.
- A modify below zero, a modify or delete of an unknown order, and an add of a resting order's id are never applied or stepped over. They stop the run.
- A replay gives the snapshot plus every buffered message above it, once each and in order, and none at or below it. It succeeds exactly when the snapshot isn't older than the book, and the messages above it are an unbroken run in which each fits.
- A batch loads only the levels that it affects. It stops where it would on the whole book, and the rows that it picks to write and remove turn the stored book into what the whole would have become. So the stored levels stay the sums of the stored orders, provided that the SQL loads and writes just those rows, which is only tested.

**Proved of the steps in each transaction,** for every route and job:
- A book's row is locked before it's saved, and before its orders or buffer are loaded.
- A live book is saved at the sequence that its messages reached, along with the levels that they gave. If its run stopped, it's saved as resyncing, and a fetch is queued.
- A new book is saved as live only once it has applied a message.
- A resyncing book is saved as live only after a replay has succeeded, its levels have been saved and its buffer has been cleared. Until then its sequence stands still.
- No message above a live book's sequence is given to its buffer, and short of a removal, a buffer is cleared only after a replay of it has succeeded.
- The feed gets a receipt only after its batch has been given to the buffer, and the receipt tells of the row that was saved.
- A fetch's try succeeds only if it found its book removed or live, or made it live. It saves a snapshot or a failure only if, with the book locked, it found its own job still queued.
- Only the removal route removes a book or drops a fetch. It removes a book only under its lock, and drops only that instrument's fetches. It answers 204 only once it has done both, and has written the line for the log.
- Traders' levels are only read in a snapshot of the database in which their book is live.

These know which of store.stet's functions were called, and with what. They stop at its SQL, and trust the libraries' transactions, locks and job queue. That the book which is locked or fetched is the one that was meant is only tested.

**Only tested:**
- The SQL: that each statement reads or writes the right rows of the right instrument, that the buffer takes just the messages above the book and keeps the first copy of each, and that traders get the best levels first. Three books that share ids and prices are compared with a model, table by table, through a feed that loses, repeats, reorders and garbles messages, and through removals. So it's only tested that a removal leaves nothing for a later book, and changes no other.
- Reading the feed's and the recovery server's formats, and turning each message into a change. Fetching, backoff, never giving up, counting failures, the operators' list, the log and who may call each route.
- That a book which is locked for long, or is slow to delete, holds up no other, and that its waiting batches and removals keep their order. The exception is a removal that comes while four books are being deleted, which waits its turn.
- Races. A read and a batch are each stepped past every statement of another batch, and a message past those that end a resync. The simulator also tries a dozen or so orders of the last two. A batch and a read are stepped past a removal, and a removal past the end of a fetch. test/removal.py removes a book that another real replica is fetching for.
- That crashes and lost replies neither lose an acknowledged message, apply it twice nor remove part of a book, by simulating about a third of the possible single faults, and by killing one of two real replicas in test/replicas.py.
- The largest inputs, in test/largest.py and slow/longest_replay.py. A first snapshot of 500,000 orders loads in 5 to 12 seconds, and that instrument's feed waits meanwhile. Removing it takes under a second. Eight at once, each with the longest replay, take about 3 GB of memory. test/short_of_memory.py runs a replica that has too little.

**Checked as it runs:** Postgres checks, at each write, that a book's sequence never falls and that quantities are positive. Nothing checks the stored levels against the stored orders, so another program that wrote to those tables could put them wrong unnoticed.

## The code
In src/, book.stet and sequencing.stet are the proved core, and wire.stet has the feed's formats. affected.stet and patch.stet work out which rows a batch loads and saves. feed.stet, traders.stet and operators.stet have the routes, access.stet the roles, and waiting.stet the wait for a busy book. resync.stet is the job, recovery.stet its client and events.stet its log. store.stet has the queries, and database.stet the tables. main.stet ends with the claims about every transaction. NOTES.md has the rules and the open questions.
