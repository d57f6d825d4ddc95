// Long runs that are compared with a model, which shares no code with the service.
//
// The exchange keeps its orders in a plain list, and remembers that list at each sequence.
import json
import random
import server/scenarios { Peers, Reply, becomes_true, wait }
import ./helpers {
  add, ask_for, delete, expect_levels_add_up, logged, modify, offer, outcome, post, remove, send,
  stored,
}
import ../book { Side }
import ../main { two_seconds, with_server }
import ../wire { Message, RestingOrder }

with main

type Exchange { messages: List<Message> = [], history: List<List<RestingOrder>> = [[]] }

// With six ids and three prices, ids are used again and levels empty and fill.
fn Exchange.trade(edit self, edit rng: random.Rng) {
  var orders = copy @history[@messages.size]
  (sequence, order_id) = (@messages.size + 1, rng.below(6))
  if orders.find_where(order => order.order_id == order_id) is some(at) {
    var order = orders.remove(at)
    if rng.below(2) == 0 {
      @messages.push(delete(sequence, order_id))
    } else {
      quantity = rng.below(4)
      @messages.push(modify(sequence, order_id, quantity - order.quantity))
      if quantity > 0 { orders.push(RestingOrder { ..order, quantity }) }
    }
  } else {
    (side, price, quantity) = (Side.all[rng.below(2)], rng.below(3), 1 + rng.below(9))
    @messages.push(add(sequence, order_id, quantity, side, price))
    orders.push(RestingOrder { order_id, side, price, quantity })
  }

  @history.push(orders)
}

fn Exchange.ladder(self, sequence: Int, side: Side, prices: [Int]) -> Text {
  levels = prices.filter_map(price => {
    resting = @history[sequence].filter(order => order.side == side and order.price == price)
    if resting.is_empty() { return none }
    json.object()
      .put("price", price)
      .put("quantity", resting.sum(order => Int(order.quantity)))
      .finish()
  })

  "[{levels.join(",")}]"
}

fn Exchange.expect_shown(self, depth: Reply) {
  sequence = depth.int_at("sequence")
  expect depth.json_at("bids") == @ladder(sequence, :bid, [2, 1, 0])
  expect depth.json_at("asks") == @ladder(sequence, :ask, [0, 1, 2])
}

test "a live book is the exchange's, though messages are lost or repeated and snapshots lag" {
  set_time_limit(2m)
  var rng = random.new(each(1, 2, 3)), exchange = Exchange {}, times_live = 0
  with_server(() => {
    for _ in 0..80 {
      first = max(exchange.messages.size - rng.below(3), 0)
      for _ in 0..=rng.below(6) { exchange.trade(edit rng) }
      var batch = exchange.messages[first..].filter(_ => rng.below(20) > 0)
      rng.shuffle(edit batch)
      _ = send(batch)

      lagging = max(exchange.messages.size - rng.below(8), 0)
      offer(lagging, exchange.history[lagging])
      wait(500ms)
      expect_levels_add_up()

      depth = ask_for("depth")
      if depth.status() == 409 { continue }
      exchange.expect_shown(depth)
      expect batch.all(message => message.sequence() <= depth.int_at("sequence"))
      times_live += 1
    }

    last = exchange.messages.size
    offer(last, exchange.history[last])
    _ = send(exchange.messages[last - 1..])
    expect becomes_true(1m, () => ask_for("depth").status() == 200)
    expect ask_for("depth").int_at("sequence") == last
    exchange.expect_shown(ask_for("depth"))
    expect times_live >= 20 and Peers.fetched_at.size >= 3
  })
}

// A garbled copy of the message at this sequence, which can't follow the ones before it.
fn Exchange.misfit(self, sequence: Int, edit rng: random.Rng) -> Message {
  orders = @history[sequence - 1]
  id = rng.below(6)
  order = orders.first_where(resting => resting.order_id == id)
    else return if rng.below(2) == 0 { delete(sequence, id) } else { modify(sequence, id, 1) }

  match rng.below(3) {
    0 => modify(sequence, id, -order.quantity - 1)
    1 => add(sequence, id, 1, :ask, rng.below(3))
    else => add(sequence, 6, book.max_amount, order.side, order.price)
  }
}

// What the service should hold for one exchange. It needs no book, since it knows which messages
// are garbled, and the exchange has the orders at each sequence.
type Mirror {
  instrument: Text,
  exchange: Exchange = Exchange {},
  has_book: Bool = false,
  session: Int = 0,  // The exchange's, and the book's too between steps.
  last_sequence: Int = 0,
  heard_between: (Moment, Moment) = (Moment.epoch(), Moment.epoch()),
  sequence: Int = 0,
  is_live: Bool = true,
  is_garbled: Map<Int, Bool> = Map(),  // Of the first copy of each buffered sequence.
}

fn Mirror.run_from(self, start: Int) -> Int {
  var last = start
  while @is_garbled.get(last + 1) == false { last += 1 }
  last
}

fn Mirror.traders_status(self) -> Int {
  if not @has_book { 404 } else if @is_live { 200 } else { 409 }
}

// Sends a few new messages and old ones, of which any may be lost or garbled.
fn Mirror.feed(edit self, edit rng: random.Rng, tells_last: Bool = false) {
  first = max(@exchange.messages.size - rng.below(3), 0)
  for _ in 0..=rng.below(5) { @exchange.trade(edit rng) }

  var copies = List<(Message, Bool)>()
  for message in @exchange.messages[first..] {
    if rng.below(15) > 0 { copies.push((message, false)) }
    if rng.below(6) == 0 {
      copies.push((@exchange.misfit(message.sequence(), edit rng), true))
    }
  }

  rng.shuffle(edit copies)
  @deliver(copies, if tells_last { @exchange.messages.size } else { none })
}

// Sends a batch of messages, each with whether it's garbled.
fn Mirror.deliver(edit self, copies: [(Message, Bool)], last_sequence: Int?) {
  if copies.is_empty() and last_sequence is none and not @has_book {
    expect outcome(post([], @instrument, session: @session)) == "404"
    return
  }

  @has_book = true
  @last_sequence = max(@last_sequence, last_sequence else 0)
  is_heard = (last_sequence is some(last) and last >= @sequence)
    or copies.any(sent => sent.0.sequence() > @sequence and not @is_garbled.has(sent.0.sequence()))

  for (message, is_garbled) in copies {
    _ = @is_garbled.get_or_insert(message.sequence(), is_garbled)
  }

  // A resyncing book only moves if nothing is missing and all of it fits. No buffer here is large.
  reached = @run_from(@sequence)
  if reached >= @last_sequence and @is_garbled.all((sequence, _) => sequence <= reached) {
    @is_live = true
  }

  if @is_live { @sequence = reached }
  applied = @sequence
  @is_garbled.retain((sequence, _) => sequence > applied)
  @is_live = @is_live and @is_garbled.is_empty() and @sequence >= @last_sequence

  status = if @is_live { "live" } else { "resyncing" }
  in_session = if @session == 0 { "" } else { " in {@session}" }
  began = Clock.now()
  expect send(copies.map(sent => sent.0), @instrument, @session, last_sequence)
    == "{status} at {@sequence}{in_session}"
  if is_heard { @heard_between = (began, Clock.now()) }
}

// Lets one fetch have the snapshot at this sequence, which says that it's of this session.
fn Mirror.recover(edit self, snapshot: Int, session: Int = 0) {
  served = Peers.served
  offer(snapshot, @exchange.history[snapshot], @instrument, session: session)
  expect becomes_true(1m, () => Peers.served > served)
  Peers.snapshots.clear()
  wait(100ms)

  last = @run_from(snapshot)
  if snapshot < @sequence or @is_garbled.any((sequence, _) => sequence > last) { return }
  if session != @session or last < @last_sequence { return }
  @sequence = last
  @is_live = true
  @is_garbled.clear()
}

// Whatever state it's in, the book goes. Its exchange may carry on, or start its numbers again.
fn Mirror.remove(edit self, edit rng: random.Rng) {
  expect remove(@instrument) == if @has_book { 204 } else { 404 }
  exchange = if rng.below(2) == 0 { copy @exchange } else { Exchange {} }
  self = Mirror { instrument: copy @instrument, exchange }
}

// Compares every table with the mirrors, which are in the order of their names.
fn expect_stored(mirrors: [Mirror]) {
  expect stored("""
    select instrument, session, sequence, last_sequence, (resyncing_since is null)::text
    from book order by 1
    """)
    == mirrors.map(mirror => {
      "{mirror.instrument} {mirror.session} {mirror.sequence} {mirror.last_sequence} {mirror.is_live}"
    })

  expect stored("select owner from st_jobs order by 1")
    == mirrors.filter(mirror => not mirror.is_live).map(mirror => copy mirror.instrument)

  expect stored("select instrument, sequence from buffered_message order by 1, 2")
    == mirrors.flat_map(mirror => {
      mirror.is_garbled.keys().sorted().map(sequence => "{mirror.instrument} {sequence}")
    })

  expect stored(
    "select instrument, order_id, side, price, quantity from resting_order order by 1, 2"
  )
    == mirrors.flat_map(mirror => {
      mirror.exchange.history[mirror.sequence].sorted_by(order => order.order_id).map(order => {
        "{mirror.instrument} {order.order_id} {order.side.name} {order.price} {order.quantity}"
      })
    })

  expect_levels_add_up()
}

test "books that share ids and prices each follow their own exchange, through garbled messages" {
  set_time_limit(2m)
  var rng = random.new(each(1, 2, 3)), accepted = 0, refused = 0, misfits_met = 0
  var mirrors = ["A", "B", "a"].map(instrument => Mirror { instrument })
  has_removals = each(false, true)
  var removed = Set<Int>()  // What traders got of each book, just before.
  with_server(() => {
    for _ in 0..150 {
      edit mirror = mirrors[rng.below(3)]
      if has_removals and rng.below(8) == 0 {
        removed.add(mirror.traders_status())
        mirror.remove(edit rng)
      } else if mirror.is_live or rng.below(3) == 0 {
        was_live = mirror.is_live
        mirror.feed(edit rng)
        if was_live and mirror.is_garbled.has(mirror.sequence + 1) { misfits_met += 1 }
      } else {
        mirror.recover(max(mirror.exchange.messages.size - rng.below(5), 0))
        if mirror.is_live { accepted += 1 } else { refused += 1 }
      }

      depth = ask_for("depth", mirror.instrument)
      expect depth.status() == mirror.traders_status()
      if depth.status() == 200 { mirror.exchange.expect_shown(depth) }
      expect_stored(mirrors.filter(other => other.has_book))
    }

    expect accepted >= 10 and refused >= 5 and misfits_met >= 5
    expect not has_removals or removed.has(200) and removed.has(409)
  })
}

// The exchange starts its numbers again, and the feed begins with a heartbeat or with messages.
fn Mirror.start_session(edit self, edit rng: random.Rng) {
  self = Mirror { instrument: copy @instrument, session: @session + 1 + rng.below(2) }
  if rng.below(3) == 0 { @deliver([], 0) }
  while not @has_book { @feed(edit rng, tells_last: rng.below(2) == 0) }
}

// The exchange may trade unseen, and the heartbeat may be an old one.
fn Mirror.beat(edit self, edit rng: random.Rng) {
  if rng.below(3) == 0 { @exchange.trade(edit rng) }
  @deliver([], max(@exchange.messages.size - rng.below(2), 0))
}

// Checks what a trader gets under a limit of two seconds, and returns which kind of reply it was.
fn Mirror.check_trader(self) -> Text {
  least_ms = (Clock.now() - @heard_between.1).ms()
  depth = ask_for("depth", @instrument)
  most_ms = (Clock.now() - @heard_between.0).ms()
  if depth.status() == 200 {
    expect @traders_status() == 200 and least_ms <= depth.int_at("age_ms") <= min(most_ms, 2_000)
    expect depth.int_at("session") == @session and depth.int_at("sequence") == @sequence
    @exchange.expect_shown(depth)
    return "shown"
  }

  refusal = if not @has_book { "404" } else if @is_live { "409 stale" } else { "409 resyncing" }
  expect outcome(depth) == refusal and (refusal != "409 stale" or most_ms > 2_000)
  refusal
}

test "books follow their own exchanges through new sessions, heartbeats, late batches and silences" {
  set_time_limit(2m)
  var rng = random.new(each(1, 2, 3)), replies = Set<Text>(), replaced = Set<Int>()
  var mirrors = ["A", "B", "a"].map(instrument => Mirror { instrument })
  with_server(two_seconds, () => {
    for _ in 0..200 {
      edit mirror = mirrors[rng.below(3)]
      match rng.below(20) {
        0 => mirror.remove(edit rng)
        1 | 2 => {
          replaced.add(mirror.traders_status())
          mirror.start_session(edit rng)
        }
        3 => if mirror.has_book and mirror.session > 0 {
          late = [add(mirror.sequence + 1, 7, 1)]
          expect outcome(
            post(late, mirror.instrument, session: mirror.session - 1, last_sequence: 999)
          ) == "409 old_session"
        }
        4 | 5 => {
          wait(1s)
          mirror.deliver(mirror.exchange.messages.last_items(1).map(again => (again, false)), none)
        }
        6..=9 => mirror.beat(edit rng)
        else => if mirror.is_live or rng.below(4) == 0 {
          mirror.feed(edit rng, tells_last: rng.below(2) == 0)
        } else {
          session = if rng.below(5) == 0 { (mirror.session - 1).abs() } else { mirror.session }
          mirror.recover(max(mirror.exchange.messages.size - rng.below(3), 0), session)
        }
      }

      for other in mirrors { replies.add(other.check_trader()) }
      expect_stored(mirrors.filter(other => other.has_book))
    }

    expect replies.size == 4 and replaced.has(200) and replaced.has(409)
    for words in ["is of session", "but the feed has sent", "resync finished"] {
      expect not logged(words).is_empty()
    }
  })
}

test "books whose messages and heartbeats come in any order need no snapshot, unless one is garbled" {
  set_time_limit(2m)
  var rng = random.new(each(1, 2, 3)), ended = 0, stuck = 0
  var mirrors = ["A", "B", "a"].map(instrument => Mirror { instrument })
  var on_the_way = mirrors.map(_ => List<Message>())
  with_server(() => {
    for _ in 0..200 {
      at = rng.below(3)
      edit mirror = mirrors[at]
      edit pending = on_the_way[at]
      if pending.is_empty() {
        first = mirror.exchange.messages.size
        for _ in 0..=rng.below(6) { mirror.exchange.trade(edit rng) }
        pending.extend(mirror.exchange.messages[max(first - 1, 0)..])
        rng.shuffle(edit pending)
      }

      copies = pending.split_off(max(pending.size - rng.below(3), 0)).map(message => {
        if rng.below(30) > 0 { return (message, false) }
        (mirror.exchange.misfit(message.sequence(), edit rng), true)
      })

      last = mirror.exchange.messages.size
      was_live = mirror.is_live
      mirror.deliver(copies, if rng.below(4) == 0 { last } else { none })
      if mirror.is_live and not was_live { ended += 1 }
      expect_stored(mirrors.filter(other => other.has_book))
      if not on_the_way[at].is_empty() { continue }

      if mirrors[at].is_garbled.any((_, is_garbled) => is_garbled) {
        stuck += 1
        mirrors[at].recover(last)
      }

      depth = ask_for("depth", mirrors[at].instrument)
      expect depth.int_at("sequence") == last
      mirrors[at].exchange.expect_shown(depth)
    }

    expect ended >= 20 and stuck >= 2 and Peers.served == stuck
  })
}
