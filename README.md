# Order book resync service

This HTTP service keeps an order book for each instrument of a market-data feed, and shows traders its best prices. The feed numbers each instrument's messages from 1. If one is lost or doesn't fit, the book can't be trusted, so the service stops showing it and *resyncs* it: it buffers the messages that follow, fetches a snapshot from the feed's recovery server, and replays the buffered messages above that snapshot. The data is kept in Postgres, which any number of replicas can share.

## Try it
You need Stet, Postgres 14 or later, Python 3 and curl. From the project's top, start a recovery server that has one snapshot, and then the service, on a development database:

    stet build
    mkdir -p tmp/recovery/snapshots
    echo '{"instrument": "ACME", "sequence": 4, "orders": [
      {"order_id": 1, "side": "bid", "price": 100, "quantity": 3},
      {"order_id": 2, "side": "ask", "price": 101, "quantity": 8},
      {"order_id": 3, "side": "ask", "price": 102, "quantity": 6}]}' > tmp/recovery/snapshots/ACME
    python3 -m http.server 9000 --bind 127.0.0.1 --directory tmp/recovery &

    export FEED_TOKENS=feed:[REDACTED]
    export TRADER_TOKENS=ann:[REDACTED]
    export OPERATOR_TOKENS=ops:[REDACTED]
    export RECOVERY_URL=http://127.0.0.1:9000
    kit/bin/with-database tmp/main

Once it prints `ready`, open another terminal. Send three messages as the feed, and read the book as a trader:

    curl 127.0.0.1:8080/books/ACME/messages -H "Authorization: Bearer [REDACTED]" --json '{"messages": [
      {"sequence": 1, "type": "add", "order_id": 1, "side": "bid", "price": 100, "quantity": 5},
      {"sequence": 2, "type": "add", "order_id": 2, "side": "ask", "price": 101, "quantity": 8},
      {"sequence": 3, "type": "modify", "order_id": 1, "quantity_change": -2}]}'
    # {"status":"live","session":0,"sequence":3}

    curl 127.0.0.1:8080/books/ACME/best -H "Authorization: Bearer [REDACTED]"
    # {"instrument":"ACME","session":0,"sequence":3,"age_ms":…,"bid":{"price":100,"quantity":3},"ask":{"price":101,"quantity":8}}

Now suppose that message 4, which added order 3, is lost. Message 5 shows the gap, so the service fetches the snapshot and replays message 5 on it:

    curl 127.0.0.1:8080/books/ACME/messages -H "Authorization: Bearer [REDACTED]" --json '{"messages": [
      {"sequence": 5, "type": "delete", "order_id": 2}]}'
    # {"status":"resyncing","session":0,"sequence":3}

    sleep 2
    curl 127.0.0.1:8080/books/ACME/best -H "Authorization: Bearer [REDACTED]"
    # {"instrument":"ACME","session":0,"sequence":5,"age_ms":…,"bid":{"price":100,"quantity":3},"ask":{"price":102,"quantity":6}}

The database outlasts the service, so remove the book before you try this again:

    curl -X DELETE 127.0.0.1:8080/books/ACME -H "Authorization: Bearer [REDACTED]"

## How a book is kept
There are three kinds of message:
- An `add` puts a new order in the book, as a bid or an ask. A *level* is the total quantity on one side at one price.
- A `modify` adds `quantity_change`, which may be negative, to an order's quantity. It can't move the price, and an order that reaches zero is gone.
- A `delete` takes an order out.

A message doesn't fit if it adds an id that's in use, changes or deletes an unknown order, or takes a quantity below zero or a level past 10^15.

**Snapshots.** The recovery server answers `GET $RECOVERY_URL/snapshots/ACME` with the orders that rest after the message at `sequence`. A failed fetch is retried for as long as the resync lasts, with waits that double from 1 second to 30.

**Late messages.** If the missing messages turn up first, they end the resync with no snapshot, so long as at most 10,000 are waiting and all of them fit.

**Sessions.** A batch or a snapshot may carry a `session`, such as a trading day, which is 0 if it's left out. The first batch of a later session replaces its book, and the numbers start again from 1. Any batch of an earlier session gets 409 with the code `old_session`. Each book changes session by itself, so one that hasn't traded yet needs a heartbeat of 0, or it keeps yesterday's orders.

**Heartbeats.** A batch may carry `last_sequence`, the highest sequence that the feed has sent for that instrument and session. If the book ends below it, that's a gap. A heartbeat is an empty batch that has one, as in `{"last_sequence": 5, "messages": []}`.

**Stale books.** A book's `age_ms` is the time since it got a new message, or a `last_sequence` at or above its own sequence. If you set `STALE_AFTER_SECONDS`, a live book that's older than that is hidden until it's heard from, so the feed has to send heartbeats for quiet instruments.

## The API
| Route | Who may call it | What it does |
|-|-|-|
| `POST /books/:instrument/messages` | The feed | It applies or buffers a batch of up to 1,000 messages, and then returns a receipt. A batch is safe to send again, as after a 503. |
| `GET /books/:instrument/best` | Traders, operators and the feed | It returns the best `bid` and `ask`, each null if its side is empty. |
| `GET /books/:instrument/depth?levels=10` | Traders, operators and the feed | It returns up to 10,000 `bids` and `asks`, best first. |
| `GET /resyncs` | Operators and the feed | It lists the `books` that are resyncing, with their waits and failed fetches, and those that are `stale`. |
| `DELETE /books/:instrument` | Operators and the feed | It removes the book and all that belongs to it, and returns 204. |
| `GET /healthz` | Anyone | It returns 200 while the server is up. |

Traders get 409, with the code `resyncing` or `stale`, for a book that can't be shown. Reading or removing an unknown instrument gets 404.

## Running it for real
Set `DATABASE_URL`, `RECOVERY_URL` and the three lists of comma-separated `name:token` pairs, and run the program by itself. `HOST` and `PORT` say where it listens, and `HOSTS` lists the names that it answers to. `STALE_AFTER_SECONDS` is optional, goes from 1 to 86,400, and should be the same on every replica.

### Limits
- A snapshot may have 32 MiB, which is about 500,000 orders. After a gap, a larger book stays resyncing until it shrinks. The largest takes 5 to 12 seconds to load, and that instrument's feed waits meanwhile.
- A replica makes up to eight first fetches and eight retries at once. Allow it 4 GB of memory, since sixteen of the largest took 3.4 GB. Give it two cores or more, or the largest retries can keep a first fetch waiting for over a second.
- A replica has 16 database connections. First fetches and retries share eight, and removals and new sessions share four, so don't set `SQL_POOL` lower.
- A buffer has no limit, but a removal or a new session has only 30 seconds to delete it, and otherwise gets 503 and changes nothing. Five million messages and 500,000 orders took about 4 seconds, so some 35 million would fail every time. Don't leave a busy book resyncing for that long.
- Receipts slow down while a book's snapshots are being refused. The slowest took about half a second with a million messages buffered.
- Receipts also slow down for a while if a new session replaces a vast buffer and begins with a gap. After five million messages, each took 60 ms for half a minute.
- A batch trusts a level's stored total, so nothing else may write to the tables. A total that's changed by hand is shown to traders and carried on, and a resync might not mend it.

### Upgrades
**Stop every replica that has just one queue of fetches before you start this build,** since it would neither run nor drop a first fetch that this one queues. The fetches that it leaves are taken as retries, and it won't start on the upgraded database. Books from before sessions are in session 0, and count as heard from at the upgrade.

### Ruined books, and removals
The service can't tell that a number is wrong, and it doesn't guess.
- After a snapshot whose sequence is too high, or if the feed starts its numbers again in the same session, new messages look like repeats. The book stays live with old orders. The sign is a `sequence` in its replies that's above the feed's, and that sign goes once the feed has passed it.
- A message or a `last_sequence` that's wrongly high holds its book in resync, with fetches that keep failing. A lower one doesn't undo it.
- A `session` that's wrongly high replaces the book, and the feed's real batches then get `old_session`.

Put the feed or the recovery server right, and then remove the book. The instrument's next message or heartbeat begins a new one, which resyncs unless that's message 1 or a heartbeat of 0. A feed that starts its numbers again without a new session should remove each book first, and wait for the reply. A removal takes whichever book has the name, so one that's sent again can take the new book.

**A removal forgets the book's session.** So a late batch of an earlier session can begin a book that traders are shown as live, until the feed's next batch replaces it.

## What's proved, and what's only tested
These are proved for every input:
- Each level's quantity is the sum of its orders in a book that's made from a snapshot, and stays so through any messages, even though a batch loads only the orders that it names.
- Messages are applied in order, each once, with none skipped. A book that meets a gap or a message that doesn't fit stops there, is saved as resyncing, and has a fetch queued.
- A replay applies every buffered message above its snapshot exactly once, and none at or below it. A resyncing book only goes live after such a replay, or once all of its waiting messages have been applied to its stored levels.
- The feed only gets a receipt once each message that lies above the book has been handed to the buffer.
- A book is locked before it's saved or removed. It takes no batch or snapshot of another session, and nothing from a fetch that has been dropped.
- A book is never saved as live below a `last_sequence` that it was given. Traders' levels are only read from a book that's live and not stale.

The proofs stop at the SQL. They know which queries are called and with what, but not what those do, and they trust the libraries' transactions, locks and job queue. So these are only tested:
- Each query has to read or write the right rows of the right instrument. The tests compare every table with a model, through a feed that loses, repeats, reorders and garbles messages. That also checks that a removal or a new session leaves nothing behind, and that late messages do end a resync with the right levels.
- The JSON formats, retries and backoff, a book's age and its limit, the operators' lists, the log, the upgrade and who may call each route are tested on a simulated network and clock.
- Races are tested by stepping one call past each statement of another, and crashes and lost replies by simulating about half of the possible single faults. Scripts also run two real replicas, and kill one.
- Speed is tested at the largest sizes, and so is the rule that a busy book or a stalled fetch holds up no other. The times and the memory under "Limits" were only measured by hand.

Postgres also checks each write, so that a book's sequence never falls, a live book isn't behind its `last_sequence`, and quantities are positive.

## Working on it
    stet test                         # Runs the tests, in a minute or two.
    stet prove --thorough             # Proves the claims.
    stet test --thorough --scripts    # Tries more faults, and runs the scripts in test/ too.
    stet build && slow/run            # Runs the scripts in slow/, or just those that you name.

A change has to pass the second and the third. The scripts in slow/ take about 15 minutes in all, and need port 8080 and a quiet machine. NOTES.md has the rules that must always hold and the finer ones that this page leaves out, and AGENTS.md has a map of the code.
