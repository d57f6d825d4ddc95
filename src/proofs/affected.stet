// The lemmas behind part_is_enough.
part of affected

spec fn covers(ids: [OrderId], levels: [Level], whole: Book, messages: Messages) -> Bool {
  (every _, change in messages {
    ids.has(change.order_id()) and if change is :add(_, order) { levels.has(order.level) }
  })
    and every id in ids {
      if whole.orders.get(id) is some(order) { levels.has(order.level) }
    }
}

spec fn is_part(
  part: Image,
  whole: Image,
  messages: Messages,
  ids: [OrderId],
  levels: [Level],
) -> Bool {
  part.sequence == whole.sequence
    and has_just(part.book, whole.book, ids, levels)
    and covers(ids, levels, whole.book, messages)
}

// Whether no message is missing between `start` and `last`.
spec fn has_run(messages: Messages, start: Sequence, last: Sequence) -> Bool {
  every sequence: Sequence {
    if start < sequence <= last { messages.has(sequence) }
  }
}

// An order that isn't named is never changed. Any other is the same in both replays, and never
// rests outside the loaded levels.
spec fn order_agrees(
  part: Image,
  whole: Image,
  messages: Messages,
  ids: [OrderId],
  levels: [Level],
  last: Int,
  id: OrderId,
) -> Bool {
  in_part = sequencing.replayed(part, messages, last, id)
  in_whole = sequencing.replayed(whole, messages, last, id)
  stored = whole.book.orders.get(id)
  if ids.has(id) {
    in_part == in_whole and if in_part is some(order) { levels.has(order.level) }
  } else {
    in_part is none and in_whole == stored
  }
}

// The same goes for a level.
spec fn level_agrees(
  part: Image,
  whole: Image,
  messages: Messages,
  levels: [Level],
  last: Int,
  level: Level,
) -> Bool {
  in_part = sequencing.replayed_total(part, messages, last, level)
  in_whole = sequencing.replayed_total(whole, messages, last, level)
  if levels.has(level) {
    in_part == in_whole
  } else {
    in_part == part.book.total(level) and in_whole == whole.book.total(level)
  }
}

proof fn replays_agree(
  part: Image,
  whole: Image,
  messages: Messages,
  ids: [OrderId],
  levels: [Level],
  last: Sequence,
) {
  require is_part(part, whole, messages, ids, levels), has_run(messages, part.sequence, last)
  decreases last
  claim every id: OrderId { order_agrees(part, whole, messages, ids, levels, last, id) }
  claim every level: Level { level_agrees(part, whole, messages, levels, last, level) }

  if last > part.sequence { replays_agree(part, whole, messages, ids, levels, last - 1) }
}

proof fn fits_alike(
  part: Image,
  whole: Image,
  messages: Messages,
  ids: [OrderId],
  levels: [Level],
  next: Sequence,
) {
  require is_part(part, whole, messages, ids, levels)
  require next > part.sequence, has_run(messages, part.sequence, next)
  claim sequencing.fits(part, messages, next) == sequencing.fits(whole, messages, next)

  replays_agree(part, whole, messages, ids, levels, next)
}

spec fn has_stopped(start: Image, messages: Messages, end: Image) -> Bool {
  sequencing.is_replay(start, messages, end)
    and if Sequence.of(end.sequence + 1) is some(next) {
      not sequencing.fits(start, messages, next)
    }
}

proof fn stops_alike(
  part: Image,
  whole: Image,
  messages: Messages,
  ids: [OrderId],
  levels: [Level],
  part_end: Image,
  whole_end: Image,
) {
  require is_part(part, whole, messages, ids, levels)
  require has_stopped(part, messages, part_end), has_stopped(whole, messages, whole_end)
  claim part_end.sequence == whole_end.sequence

  if part_end.sequence != whole_end.sequence {
    fits_alike(part, whole, messages, ids, levels, min(part_end.sequence, whole_end.sequence) + 1)
  }
}
