// Applies messages to a book in the order of their sequence numbers, and finds where it has to
// stop.
must only panic explicitly

import ./book { Book, Change, Fault, Level, Order, OrderId }

// 0 comes before an instrument's first message.
pub type Sequence = Int where 0 <= it <= book.max_amount

// Keyed by sequence, so neither the order that they came in nor a repeat can matter.
pub type Messages = Map<Sequence, Change>

// A book as it stands after every message up to `sequence`.
pub data Image { book: Book, sequence: Sequence }

// Why the next message can't be applied: it's missing though later ones aren't, or it doesn't fit.
pub type Obstacle = gap | fault(Fault)

// One order, after the messages that follow `start` have each been applied once, up to `last`.
pub spec fn replayed(start: Image, messages: Messages, last: Int, id: OrderId) -> Order? {
  if last <= start.sequence { return start.book.orders.get(id) }
  change = try messages.get(try Sequence.of(last))
  book.order_after(replayed(start, messages, last - 1, id), id, change)
}

// One level's quantity after those messages.
pub spec fn replayed_total(start: Image, messages: Messages, last: Int, level: Level) -> Int {
  if last <= start.sequence { return start.book.total(level) }
  sequence = Sequence.of(last) else return 0
  change = messages.get(sequence) else return 0
  replayed_total(start, messages, last - 1, level)
    + book.share(replayed(start, messages, last, change.order_id()), level)
    - book.share(replayed(start, messages, last - 1, change.order_id()), level)
}

// Whether this message is there, and makes sense after the ones before it.
pub spec fn follows_on(start: Image, messages: Messages, sequence: Sequence) -> Bool {
  change = messages.get(sequence) else return false
  match change {
    :add(id, _) => replayed(start, messages, sequence - 1, id) is none
    :modify(id, delta) => replayed(start, messages, sequence - 1, id) is some(order)
      and 0 <= order.quantity + delta <= book.max_amount
    :delete(id) => replayed(start, messages, sequence - 1, id) is not none
  }
}

// Whether it follows on, and leaves every level within the limit.
pub spec fn fits(start: Image, messages: Messages, sequence: Sequence) -> Bool {
  follows_on(start, messages, sequence) and every level: Level {
    replayed_total(start, messages, sequence, level) <= book.max_amount
  }
}

// Whether `end` is `start` plus an unbroken run of messages, with none repeated or passed over.
pub spec fn is_replay(start: Image, messages: Messages, end: Image) -> Bool {
  start.sequence <= end.sequence
    and (every sequence: Sequence {
      if start.sequence < sequence <= end.sequence { fits(start, messages, sequence) }
    })
    and (every id: OrderId {
      end.book.orders.get(id) == replayed(start, messages, end.sequence, id)
    })
    and every level: Level {
      end.book.total(level) == replayed_total(start, messages, end.sequence, level)
    }
}

// Applies the messages above the image's sequence for as long as it can. If any is left over, it
// says why, and the book mustn't be reported as live.
pub fn Image.catch_up(edit self, messages: Messages) -> Obstacle? {
  claim is_replay(old self, messages, self)
  claim book.leaves_out_as_much(@book, old @book)
  claim (result is none) == messages.all((sequence, _) => sequence <= @sequence)

  // It never stops without cause.
  claim if Sequence.of(@sequence + 1) is some(next) { not fits(old self, messages, next) }
  claim if result is some(obstacle) {
    match messages.get(@sequence + 1) {
      some(change) => obstacle is :fault(fault) and book.fault_of(@book, change) == fault
      none => obstacle is :gap
    }
  }

  while Sequence.of(@sequence + 1) is some(next) and messages.get(next) is some(change) {
    // Each turn lengthens the run by one message, so it can stop anywhere.
    invariant is_replay(old self, messages, self)
    invariant book.leaves_out_as_much(@book, old @book)

    if @book.apply(change) is some(fault) { return :fault(fault) }
    @sequence = next
  }

  if messages.any((sequence, _) => sequence > @sequence) { :gap } else { none }
}

// Why a snapshot can't end a resync.
pub type Refusal = behind_book | blocked(at: Int, obstacle: Obstacle) | behind_feed(reached: Int)

// Whether the messages above the snapshot are an unbroken run, in which each fits.
spec fn joins_up(snapshot: Image, buffered: Messages) -> Bool {
  every last, _ in buffered {
    every sequence: Sequence {
      if snapshot.sequence < sequence <= last { fits(snapshot, buffered, sequence) }
    }
  }
}

// Whether the snapshot or a buffered message is at or above this sequence.
spec fn reaches(snapshot: Image, buffered: Messages, sent: Sequence) -> Bool {
  snapshot.sequence >= sent or any sequence, _ in buffered { sequence >= sent }
}

// Returns the snapshot with the buffered messages above it replayed. `applied` is the sequence that
// the book had reached, and `sent` is the highest that the feed has said that it sent. It's all or
// nothing, so the buffer can be kept whole for the next snapshot.
pub fn resync(snapshot: Image, applied: Sequence, buffered: Messages, sent: Sequence) -> Image {
  claim if succeeds { is_replay(snapshot, buffered, result) }
  claim if succeeds and snapshot.book.is_whole() { result.book.is_whole() }

  // Nothing that the service has received is left out.
  claim if succeeds {
    result.sequence >= applied and buffered.all((sequence, _) => sequence <= result.sequence)
  }

  // Nor is anything that the feed has told it of.
  claim if succeeds { result.sequence >= sent }

  // No snapshot is refused without cause.
  claim succeeds
    == (snapshot.sequence >= applied
      and joins_up(snapshot, buffered)
      and reaches(snapshot, buffered, sent))

  // So one that covers everything received or told of is always accepted.
  claim if snapshot.sequence >= max(applied, sent)
      and buffered.all((sequence, _) => sequence <= snapshot.sequence) {
    succeeds
  }

  // The messages between it and the book were applied and not kept, so they can't be replayed.
  if snapshot.sequence < applied { fail Refusal.behind_book }

  var image = copy snapshot
  if image.catch_up(buffered) is some(obstacle) {
    fail Refusal.blocked(at: image.sequence + 1, obstacle: obstacle)
  }

  if image.sequence < sent { fail Refusal.behind_feed(reached: image.sequence) }
  image
}
