// A batch is applied to just the orders that it names, and the totals of their levels. That's
// proved to leave the tables as if the whole book had been loaded, so the stored levels stay the
// sums of the stored orders.
must only panic explicitly

part proofs/affected

import ./book { Book, Level, Order, OrderId, Quantity }
import ./patch { Patch }
import ./sequencing { Image, Messages, Obstacle, Sequence }

// The orders that some messages are about, and the levels that they add to.
pub data Named { ids: List<OrderId>, levels: List<Level> }

pub fn named_by(messages: Messages) -> Named {
  claim every _, change in messages {
    result.ids.has(change.order_id())
      and if change is :add(_, order) { result.levels.has(order.level) }
  }

  var ids = List<OrderId>(), levels = List<Level>()
  for _, change in messages {
    ids.push(change.order_id())
    if change is :add(_, order) { levels.push(order.level) }
  }

  Named { ids, levels }
}

// What store.load_affected_contents has to return: `part` has just the named orders and the totals
// of `levels`, and those include each level that's named or where a named order rests.
spec fn is_loaded(part: Book, whole: Book, named: Named, levels: [Level]) -> Bool {
  has_just(part, whole, named.ids, levels)
    and (every level in named.levels { levels.has(level) })
    and every id in named.ids {
      if whole.orders.get(id) is some(order) { levels.has(order.level) }
    }
}

spec fn has_just(part: Book, whole: Book, ids: [OrderId], levels: [Level]) -> Bool {
  (every id: OrderId {
    part.orders.get(id) == if ids.has(id) { whole.orders.get(id) } else { none }
  })
    and every level: Level {
      part.levels.get(level) == if levels.has(level) { whole.levels.get(level) } else { none }
    }
}

// What to write to the tables of orders and of levels.
pub data Writes { orders: Patch<OrderId, Order>, levels: Patch<Level, Quantity> }

pub fn writes_between(before: Book, after: Book) -> Writes {
  // Tables that held `before` then hold `after`.
  claim turns_into(before, result, after)

  Writes {
    orders: patch.between(before.orders, after.orders),
    levels: patch.between(before.levels, after.levels),
  }
}

spec fn turns_into(stored: Book, writes: Writes, wanted: Book) -> Bool {
  (every id: OrderId {
    writes.orders.applied(id, stored.orders.get(id)) == wanted.orders.get(id)
  })
    and every level: Level {
      writes.levels.applied(level, stored.levels.get(level)) == wanted.levels.get(level)
    }
}

pub data Outcome { image: Image, obstacle: Obstacle? }

// Where `Image.catch_up` takes a copy of `start`, as a value that claims can name.
pub fn outcome_of(start: Image, messages: Messages) -> Outcome {
  var image = copy start
  obstacle = image.catch_up(messages)
  Outcome { image, obstacle }
}

// The part stops where the whole book would, for the same cause. Saving what changed in it turns
// the stored book into the one that the whole would have become, whose levels still add up.
pub proof fn part_is_enough(part: Image, whole: Image, messages: Messages, levels: [Level]) {
  require part.sequence == whole.sequence
  require is_loaded(part.book, whole.book, named_by(messages), levels)

  claim outcome_of(part, messages).image.sequence == outcome_of(whole, messages).image.sequence
  claim outcome_of(part, messages).obstacle == outcome_of(whole, messages).obstacle
  claim turns_into(
    whole.book,
    writes_between(part.book, outcome_of(part, messages).image.book),
    outcome_of(whole, messages).image.book,
  )

  claim if whole.book.is_whole() { outcome_of(whole, messages).image.book.is_whole() }

  spec ids = named_by(messages).ids
  spec part_end = outcome_of(part, messages).image
  spec whole_end = outcome_of(whole, messages).image
  stops_alike(part, whole, messages, ids, levels, part_end, whole_end)
  replays_agree(part, whole, messages, ids, levels, part_end.sequence)
}
