# Order book resync service

An HTTP service on Postgres that keeps an order book for each instrument of a sequenced feed. When a sequence is skipped or a message doesn't fit, it marks that book as resyncing, buffers the messages that follow, and queues a snapshot fetch. It then loads the snapshot and replays the buffered messages above it, unless the missing messages turn up first. It follows the feed from one session to the next, and can stop showing a book once the feed goes quiet. Any number of replicas can share the database.

## Running it
Postgres 14 or later has to be installed.

    stet build
    export FEED_TOKENS=feed:[REDACTED]
    export TRADER_TOKENS=ann:[REDACTED]
    export OPERATOR_TOKENS=ops:[REDACTED]
    export RECOVERY_URL=http://127.0.0.1:9000
    kit/bin/with-database tmp/main

That serves http://127.0.0.1:8080 on a development database. For your own database, set `DATABASE_URL` and run the program by itself. `HOST` and `PORT` say where it listens, and `HOSTS` lists the names that it answers to. Fetches use up to eight of a replica's 16 database connections, and removals and new sessions four, so don't set `SQL_POOL` lower. Each list of tokens is comma-separated `name:token` pairs.

`STALE_AFTER_SECONDS`, from 1 to 86,400, limits how long a book is shown without being heard from. Give every replica the same value. Unset, there's no limit, and any other value stops the service from starting.

    curl 127.0.0.1:8080/books/ACME/messages -H "Authorization: Bearer [REDACTED]" --json '{"messages": [
      {"sequence": 1, "type": "add", "order_id": 1, "side": "bid", "price": 100, "quantity": 5},
      {"sequence": 2, "type": "add", "order_id": 2, "side": "ask", "price": 101, "quantity": 8},
      {"sequence": 3, "type": "modify", "order_id": 1, "quantity_change": -2}]}'
    # {"status":"live","session":0,"sequence":3}

    curl 127.0.0.1:8080/books/ACME/best -H "Authorization: Bearer [REDACTED]"
    # {"instrument":"ACME","session":0,"sequence":3,"age_ms":…,"bid":{"price":100,"quantity":3},"ask":{"price":101,"quantity":8}}

    curl 127.0.0.1:8080/books/ACME/messages -H "Authorization: Bearer [REDACTED]" --json '{"messages": [
      {"sequence": 5, "type": "delete", "order_id": 2}]}'
    # {"status":"resyncing","session":0,"sequence":3}

    curl 127.0.0.1:8080/resyncs -H "Authorization: Bearer [REDACTED]"
    # {"books":[{"instrument":"ACME","session":0,"sequence":3,"waiting_ms":…,"failed_fetches":…,"last_failure":…}],"stale":[]}

## The API
| Route | Who | Reply |
|-|-|-|
| `POST /books/:instrument/messages` | The feed | The book's `status`, `session` and `sequence`, once each of up to 1,000 messages is applied or buffered. It's safe to send again, as after a 503. A batch may carry a `session` and a `last_sequence`. An empty one with no `last_sequence` is a 404 for an unknown instrument or a later session |
| `GET /books/:instrument/best` | Traders | The best `bid` and `ask`, each null if its side is empty |
| `GET /books/:instrument/depth?levels=10` | Traders | Up to 10,000 `bids` and `asks`, best first |
| `GET /resyncs` | Operators | The `books` that are resyncing, longest wait first, and those that are `stale`, oldest first |
| `DELETE /books/:instrument` | Operators and the feed | 204 once the book has gone, with its orders, levels, buffer, fetches and session. An unknown instrument is a 404 |
| `GET /healthz` | Anyone | 200 while the server is up |

Traders get levels only from a live book that isn't stale, along with its `session`, `sequence` and `age_ms`. Any other is a 409 with the code `resyncing` or `stale`, and an unknown one is a 404.

The recovery server has to answer `GET $RECOVERY_URL/snapshots/ACME` with the orders that rest after the message at `sequence`:

    {"instrument": "ACME", "session": 0, "sequence": 4, "orders": [{"order_id": 2, "side": "ask", "price": 101, "quantity": 8}]}

A snapshot of another session than its book's is a failed fetch. A snapshot may have 32 MiB at most, which is about 500,000 orders. A larger one is a failed fetch, so after a gap, such a book stays resyncing until it shrinks.

A replica makes up to 16 fetches at once: eight that are a resync's first, and eight retries. Neither kind waits for the other's places, and a fetch whose resync has ended gives up its place within a second. Up to eight of the 16 save at once, and at most four of those are retries. Sixteen of the largest snapshots, each with the longest replay, took 3.4 GB of memory, so allow a replica 4 GB. Give it two cores or more, so that retries have a different one from first fetches. With one, the largest retries can keep a first fetch waiting for over a second.

The log has a line, with the instrument, for each `resync started`, `snapshot fetch failed`, `resync finished`, `session started` and `book removed`. A new session's has the `session` and the `previous_session`, and a removal's has the book's sequence and the caller's name.

## A late message
If the missing messages turn up, the resync ends with no snapshot. Above, ACME got message 5 without message 4:

    curl 127.0.0.1:8080/books/ACME/messages -H "Authorization: Bearer [REDACTED]" --json '{"messages": [
      {"sequence": 4, "type": "delete", "order_id": 1}]}'
    # {"status":"live","session":0,"sequence":5}

The batch that brings the last missing message applies all that were waiting, in order. The log gets `resync finished`, with a `replayed` of 2 here and no `snapshot_sequence`. The fetch isn't retried, and one that's under way is stopped. A batch that a heartbeat overtook ends its resync in the same way.

Up to 10,000 messages can be waiting, counting the buffer and the batch's new ones. With more, or if one of them doesn't fit, none is applied, and the book waits for a snapshot. It doesn't matter how many orders their levels hold.

## A change of day
A batch or a snapshot may carry a `session`, from 0 to 10^15, which is 0 if it's left out. The first batch of a later session replaces its book in one step, and the numbers start again from 1:

    curl 127.0.0.1:8080/books/ACME/messages -H "Authorization: Bearer [REDACTED]" --json '{"session": 20270108, "messages": [
      {"sequence": 1, "type": "add", "order_id": 1, "side": "bid", "price": 90, "quantity": 4}]}'
    # {"status":"live","session":20270108,"sequence":1}

A late batch of an earlier session then changes nothing:

    curl 127.0.0.1:8080/books/ACME/messages -H "Authorization: Bearer [REDACTED]" --json '{"session": 20270107, "messages": [
      {"sequence": 6, "type": "delete", "order_id": 1}]}'
    # 409, with the code old_session

Each book changes session by itself. An instrument that hasn't traded yet needs a heartbeat of 0 in the new session, or it keeps yesterday's book.

## Heartbeats and stale books
A batch may carry `last_sequence`, the highest sequence that the feed has sent so far for that instrument and session. A heartbeat is an empty batch that has one:

    curl 127.0.0.1:8080/books/ACME/messages -H "Authorization: Bearer [REDACTED]" --json '{"session": 20270108, "last_sequence": 1, "messages": []}'
    # {"status":"live","session":20270108,"sequence":1}

If it's above the book once the batch is applied, that's a gap, and the resync only ends at or above it. A heartbeat can also begin a book or a session, which is live and empty for 0, and otherwise resyncs.

`age_ms` is the time since a batch had a new message for the book, or a `last_sequence` at or above its sequence. A live book whose age is over `STALE_AFTER_SECONDS` is stale, and `/resyncs` lists its `instrument`, `session`, `sequence` and `age_ms`. It keeps its orders and fetches nothing, its receipts still say live, and it's shown again once it's heard from. So with a limit, the feed has to send heartbeats for quiet instruments.

## Upgrading
Stop every replica that has just one queue of fetches before you start this build, since it would neither run nor drop a first fetch that this one queues. The fetches that it leaves are taken as retries. Once the database is upgraded, an older build won't start on it.

Books from before sessions are in session 0, and count as heard from at the upgrade.

## Recovering a ruined book
The service can't tell a wrong sequence, a wrong session or restarted numbers by itself, and it doesn't guess.
- After a snapshot whose sequence is too high, or once the feed starts its numbers again in the same session, new messages look like repeats. The book stays live with old orders, and `/resyncs` only lists it if it goes stale. The sign is a `sequence`, in receipts and traders' replies, that's above the feed's.
- One message whose sequence is too high holds its book in resync. `/resyncs` lists it, with fetches that keep failing for a missing message.
- A `last_sequence` that's wrongly high does the same, with fetches that fall short of it. A lower one doesn't undo it, so the book needs a removal.
- A `session` that's wrongly high replaces the book, and the feed's real batches then get `old_session`. That needs a removal too.

Put the feed or the recovery server right, and then remove the book:

    curl -X DELETE 127.0.0.1:8080/books/ACME -H "Authorization: Bearer [REDACTED]"

Traders get 404 until the instrument's next message or heartbeat, which begins a new book from sequence 0, in any session. Unless that's message 1 or a heartbeat of 0, the new book resyncs from a snapshot. A feed that starts its numbers again without a new session should remove each book first, and wait for the reply. A removal takes whichever book has the name, so one that's sent again can take the new book.

**A removal forgets the book's session.** So a late batch of an earlier session isn't refused, and can begin a book that traders are shown as live, until the feed's next batch replaces it.

A vast buffer can take too long to remove. A removal or a new session has 30 seconds, which cover the deleting, and otherwise gets 503 and changes nothing. 500,000 orders and 5 million buffered messages took about 4 seconds, so a buffer of some 35 million would get 503 every time. Don't leave a busy book resyncing for that long.

## What's proved, and what's tested
**Proved of a book in memory,** for every input:
- Each level's quantity is the sum of its orders in a book that's made from a snapshot, and stays so through any messages.
- Messages are applied in order, each once, with none skipped. If any can't be applied, that's reported. If a batch has two with one sequence, the first counts.
- A modify below zero, a modify or delete of an unknown order, and an add of a resting order's id don't fit. Such a message isn't applied, and nor is any after it.
- A replay gives the snapshot plus every buffered message above it, once each and in order, and none at or below it. It succeeds exactly when the snapshot isn't older than the book, those messages have no gap and all fit, and the result reaches the book's `last_sequence`. NOTES.md has the other reasons why a snapshot may be refused before its replay.
- Applying a batch to just the orders that it names and their levels' totals, and saving what changed, gives the same book as applying it to all of them. So if the stored levels were the sums of the stored orders, they still are.

**Proved of the steps in each transaction,** for every route and job:
- A book is locked before it's saved, and before its orders or buffer are loaded.
- A live book is saved with the sequence and the levels that its messages gave. If a message is left over, or the book ends below its `last_sequence`, it's saved as resyncing and a fetch is queued.
- A new book is only live once it has applied a message, or been given a `last_sequence` of 0.
- A book keeps the highest `last_sequence` that it was given, and is never live below it.
- A book's session never changes, and it takes no batch or snapshot of another session.
- A book counts as heard from exactly when a batch moves its sequence, adds to its buffer, or has a `last_sequence` that isn't below the book.
- A resyncing book's sequence stands still. It only goes live once a replay has succeeded, the resulting levels are saved, its buffer is cleared and its fetch is dropped.
- When late messages end a resync, all the waiting messages are applied in order to the book's stored levels, with none left over. That those levels didn't change while the book waited is only tested, so "the levels that it would have had if they had come in order" is only partly proved. That the last late batch does end the resync, and the limit of 10,000, are only tested too.
- The feed only gets a receipt once its batch's unapplied messages have been given to the buffer. The receipt has the status, session and sequence that were saved.
- A batch leaves nothing in a live book's buffer. A buffer is only cleared when its book goes live after a replay, or is removed or replaced.
- Nothing fetched for a resync that has ended changes a book. A fetch only saves a snapshot or a failure if it finds, with the book locked, that it hasn't been dropped.
- A fetch only counts as done once it has made its book live, or has found that its resync is over.
- Only a removal or a later session deletes a book. Each locks it first, drops its fetches and no other instrument's, and writes a line for the log. A later session adds its new book in the same transaction. Nothing else drops a fetch, except the end of a resync, and the swap of a resyncing book's first fetch for its retry.
- Traders' levels are only read from a book that's live and within the limit on its age, as of that same read. That the limit is the setting's, and the age is right, is only tested.

The proofs stop at the SQL. They know which queries are called, and with what, but not what those do or how long they take. They trust the libraries' transactions, locks and job queue. That the book which is locked or fetched is the one that was meant is only tested.

**Only tested:**
- The SQL: that each statement reads or writes the right rows of the right instrument, that the buffer takes just the messages above the book and keeps and counts the first copy of each, and that traders get the best levels first. Three books that share ids and prices are compared with a model, table by table, through a feed that loses, repeats, reorders and garbles messages, and through removals, new sessions, heartbeats, late messages and silences. So it's only tested that a removal or a new session leaves nothing for a later book, and changes no other.
- Reading the feed's and the recovery server's formats, and turning each message into a change. Fetching, backoff, never giving up, counting failures, the operators' lists, the log, the upgrade and who may call each route.
- That retries hold up no first fetch, whether they hang, wait for a lock or are slow to save, and that first fetches starve no retry. That a fetch whose resync has ended holds up none either, whichever replica ended it and how. slow/stalled_fetches.py runs both in real time, and slow/heavy_retries.py times first fetches beside the largest retries.
- That a batch reads just a few rows for each message that it applies. A test counts the rows and pages that Postgres reads, at a crowded price, at one where orders have come and gone, and in a book that's newer than its statistics. slow/busy_price.py, slow/new_instrument.py and slow/vast_levels.py run those at full size.
- That a book which is locked for long, or is slow to delete, holds up no other, and that its waiting batches and removals keep their order. The exception is a removal or a new session that comes while four books are being deleted, which waits its turn. test/sessions.py changes 300 books' session at once.
- Races. A read and a batch are each stepped past every statement of another batch, and a message past those that end a resync. The simulator also tries a dozen or so orders of the last two. A batch and a read are stepped past a removal and a new session, and each of those, a heartbeat and a late message past the end of a fetch. Two replicas' late messages are stepped past each other, and test/late.py shuffles a feed between two real ones. test/removal.py removes a book that another real replica is fetching for, and test/stale.py has two agree on which book is stale.
- That crashes and lost replies neither lose an acknowledged message, apply it twice, remove or replace part of a book nor end part of a resync, by simulating about half of the possible single faults, and by killing one of two real replicas in test/replicas.py.
- The largest inputs, in test/largest.py, test/late.py and slow/longest_replay.py. A first snapshot of 500,000 orders loads in 5 to 12 seconds, and that instrument's feed waits meanwhile. Removing or replacing it takes about a second. The memory for 16 at once was only measured by hand. test/short_of_memory.py runs a replica that has too little. That receipts are as quick with a million buffered messages as with a hundred was only measured by hand.

**Checked as it runs:** Postgres checks, at each write, that a book's sequence never falls, that a live book isn't behind its `last_sequence` and that quantities are positive. Nothing checks the stored levels against the stored orders, so another program that wrote to those tables could put them wrong unnoticed.

## The code
In src/, book.stet and sequencing.stet are the proved core, and wire.stet has the feed's formats. affected.stet and patch.stet work out which rows a batch loads and saves. feed.stet, traders.stet and operators.stet have the routes, access.stet the roles, waiting.stet the wait for a busy book, and staleness.stet the limit on a book's age. resync.stet is the job, recovery.stet its client and events.stet its log. late.stet ends a resync with no snapshot. store.stet has the queries, and database.stet the tables. main.stet ends with the claims about every transaction. NOTES.md has the rules.
