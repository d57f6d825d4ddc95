import ./book { Level, Quantity }

const level = Level { side: :bid, price: 10 }

// A book whose one order, number 1, has this quantity.
fn image_at(sequence: Sequence, quantity: Quantity) -> Image {
  var start = Book.new()
  expect start.apply(:add(1, Order { level, quantity })) is none
  Image { book: start, sequence }
}

// Message n adds 10^n to order 1, so the digits of its quantity count how often each was applied.
fn numbered(sequences: [Sequence]) -> Messages {
  Map.of(sequences, sequence => (sequence, Change.modify(1, 10.pow(sequence))))
}

test "messages are applied in sequence, and repeats are dropped" {
  var image = image_at(2, 1)
  expect image.catch_up(numbered([5, 3, 1, 4, 2])) is none
  expect image == image_at(5, 111_001)
  expect image.catch_up(numbered([4, 5])) is none and image.catch_up(Map()) is none
  expect image == image_at(5, 111_001)
}

test "nothing is applied past a gap" {
  var image = image_at(0, 1)
  expect image.catch_up(numbered([1, 3, 4])) == :gap
  expect image == image_at(1, 11)
}

test "nothing is applied past a message that doesn't fit" {
  var image = image_at(0, 1), messages = numbered([1, 3])
  messages[2] = :delete(9)
  expect image.catch_up(messages) == :fault(:unknown_order)
  expect image == image_at(1, 11)
}

test "the highest sequence can be reached" {
  var image = image_at(book.max_amount - 1, 1), messages = Messages()
  messages[book.max_amount] = :modify(1, 1)
  expect image.catch_up(messages) is none and image == image_at(book.max_amount, 2)
}

test "a resync replays only what lies above the snapshot" {
  buffered = numbered([3, 4, 5])
  expect resync(image_at(2, 1), 1, buffered, 0) == image_at(5, 111_001)
  expect resync(image_at(4, 1), 1, buffered, 0) == image_at(5, 100_001)
  expect resync(image_at(5, 1), 1, buffered, 0) == image_at(5, 1)
  expect resync(image_at(9, 1), 1, buffered, 0) == image_at(9, 1)
}

test "a snapshot is refused unless all that lies above it can be replayed" {
  expect resync(image_at(0, 1), 1, numbered([3]), 0) fails :behind_book
  expect resync(image_at(1, 1), 1, numbered([3]), 0) fails :blocked(2, :gap)
  expect resync(image_at(2, 1), 1, numbered([3, 5]), 0) fails :blocked(4, :gap)

  var buffered = numbered([3])
  buffered[4] = :modify(1, -1_002)
  expect resync(image_at(2, 1), 1, buffered, 0) fails :blocked(4, :fault(:negative_quantity))
  expect resync(image_at(4, 1), 1, buffered, 0) == image_at(4, 1)
}

test "a snapshot is refused unless it reaches what the feed has sent, by itself or by its replay" {
  expect resync(image_at(3, 1), 2, Map(), 4) fails :behind_feed(3)
  expect resync(image_at(2, 1), 2, numbered([3]), 4) fails :behind_feed(3)
  expect resync(image_at(3, 1), 2, numbered([4]), 4) == image_at(4, 10_001)
  expect resync(image_at(4, 1), 2, Map(), 4) == image_at(4, 1)
  expect resync(image_at(5, 1), 2, Map(), 4) == image_at(5, 1)
}
