# Order book resync service

An HTTP service on Postgres that keeps an order book for each instrument of a sequenced feed. When a sequence is skipped or a message doesn't fit, it marks that book as resyncing, buffers the messages that follow, and queues a snapshot fetch. It then loads the snapshot and replays the buffered messages above it. Any number of replicas can share the database.

## Running it
Postgres 14 or later has to be installed.

    stet build
    export FEED_TOKENS=feed:[REDACTED]
    export TRADER_TOKENS=ann:[REDACTED]
    export OPERATOR_TOKENS=ops:[REDACTED]
    export RECOVERY_URL=http://127.0.0.1:9000
    kit/bin/with-database tmp/main

That serves http://127.0.0.1:8080 on a development database. For your own database, set `DATABASE_URL` and run the program by itself. `HOST` and `PORT` say where it listens, and `HOSTS` lists the names that it answers to. Each list of tokens is comma-separated `name:token` pairs.

    curl 127.0.0.1:8080/books/ACME/messages -H "Authorization: Bearer [REDACTED]" --json '{"messages": [
      {"sequence": 1, "type": "add", "order_id": 1, "side": "bid", "price": 100, "quantity": 5},
      {"sequence": 2, "type": "add", "order_id": 2, "side": "ask", "price": 101, "quantity": 8},
      {"sequence": 3, "type": "modify", "order_id": 1, "quantity_change": -2}]}'
    # {"status":"live","sequence":3}

    curl 127.0.0.1:8080/books/ACME/best -H "Authorization: Bearer [REDACTED]"
    # {"instrument":"ACME","sequence":3,"bid":{"price":100,"quantity":3},"ask":{"price":101,"quantity":8}}

    curl 127.0.0.1:8080/books/ACME/messages -H "Authorization: Bearer [REDACTED]" --json '{"messages": [
      {"sequence": 5, "type": "delete", "order_id": 2}]}'
    # {"status":"resyncing","sequence":3}

    curl 127.0.0.1:8080/resyncs -H "Authorization: Bearer [REDACTED]"
    # {"books":[{"instrument":"ACME","sequence":3,"waiting_ms":…,"failed_fetches":…,"last_failure":…}]}

## The API
| Route | Who | Reply |
|-|-|-|
| `POST /books/:instrument/messages` | The feed | The book's `status` and `sequence`, once each of up to 1,000 messages is applied or buffered. It's safe to send again |
| `GET /books/:instrument/best` | Traders | The best `bid` and `ask`, each null if its side is empty |
| `GET /books/:instrument/depth?levels=10` | Traders | Up to 10,000 `bids` and `asks`, best first |
| `GET /resyncs` | Operators | The books that are resyncing, longest wait first |
| `GET /healthz` | Anyone | 200 while the server is up |

Traders get levels only from a live book. One that's resyncing is a 409 with the code `resyncing`, and an unknown one is a 404.

The recovery server has to answer `GET $RECOVERY_URL/snapshots/ACME` with the orders that rest after the message at `sequence`:

    {"instrument": "ACME", "sequence": 4, "orders": [{"order_id": 2, "side": "ask", "price": 101, "quantity": 8}]}

The log has a line, with the instrument, for each `resync started`, `snapshot fetch failed` and `resync finished`.

## What's proved, and what's tested
These are proved of the code that works on a book in memory, for every input:
- Each level's quantity is the sum of its orders.
- Applying messages takes a book through an unbroken run of sequences, each applied once. It reports an obstacle exactly when a message is left over.
- A modify below zero, a modify or delete of an unknown order, and an add of a resting order's id are never applied or stepped over. They stop the run.
- A resync that succeeds gives the snapshot plus every buffered message above it, once each and in order, and none at or below it. A snapshot that covers everything received passes that step.

The rest is only tested:
- Loading and saving books and buffers, marking a book as resyncing when its run stops, and what traders are shown. A model exchange checks those through a feed that loses, repeats and reorders messages.
- Fetching, backoff, the operators' list, the log and who may call each route.
- That races, crashes and lost replies neither lose an acknowledged message nor apply it twice, by simulation, and by killing one of two real replicas in test/replicas.py.
- The largest inputs, in test/largest.py and slow/longest_replay.py. A first snapshot of 500,000 orders loads in about 12 seconds, and that instrument's feed waits meanwhile.

Postgres also checks, at each write, that a book's sequence never falls and that quantities are positive.

## The code
In src/, book.stet and sequencing.stet are the proved core, and wire.stet has the feed's formats. feed.stet, traders.stet and operators.stet have the routes, and access.stet the roles. resync.stet is the job, recovery.stet its client and events.stet its log. store.stet has the queries, and database.stet the tables. NOTES.md has the rules and the open questions.
