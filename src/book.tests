const bid_at_10 = Level { side: :bid, price: 10 }

fn add(id: OrderId, quantity: Quantity, level: Level = bid_at_10) -> Change {
  :add(id, Order { level, quantity })
}

fn book_after(changes: [Change]) -> Book {
  var book = Book.new()
  for change in changes { expect book.apply(change) is none }
  book
}

test "a level follows its orders through adds, modifies and deletes" {
  book = book_after([add(1, 5), add(2, 7), add(3, 1), :modify(1, -2), :modify(3, 9), :delete(2)])
  expect book.levels == Map.of_pairs([(bid_at_10, 13)])
}

test "a bid and an ask at one price are separate levels" {
  book = book_after([add(1, 5), add(2, 7, Level { side: :ask, price: 10 })])
  expect book.levels.size == 2 and book.levels.get(bid_at_10) == 5
}

test "an order that reaches zero leaves the book, and so does its empty level" {
  expect book_after([add(1, 5), :modify(1, -5)]) == Book.new()
}

test "a change that doesn't fit is refused, and changes nothing" {
  before = book_after([add(1, 5), add(2, 7)])
  var book = copy before
  expect book.apply(:modify(1, -6)) == :negative_quantity
  expect book.apply(:modify(3, 1)) == :unknown_order
  expect book.apply(:delete(3)) == :unknown_order
  expect book.apply(add(1, 5)) == :duplicate_order
  expect book.apply(add(3, max_amount - 11)) == :level_too_large
  expect book.apply(:modify(1, max_amount)) == :level_too_large
  expect book == before
  expect book.apply(add(3, max_amount - 12)) is none
}

test "a part's level moves with its orders, and counts those that were left out" {
  var part = part_of(book_after([add(1, 5)]), Map.of_pairs([(bid_at_10, max_amount - 1)]))
    else panic("the level holds the order")

  expect part.apply(add(2, 2)) == :level_too_large and part.apply(:modify(1, 2)) == :level_too_large
  expect part.apply(:delete(1)) is none
  expect part.orders.is_empty() and part.levels == Map.of_pairs([(bid_at_10, max_amount - 6)])
}

test "a part's level can't be less than its orders" {
  orders = book_after([add(1, 5), add(2, 7)])
  expect part_of(orders, Map.of_pairs([(bid_at_10, 12)])) == orders
  expect part_of(orders, Map.of_pairs([(bid_at_10, 11)])) is none and part_of(orders, Map()) is none
}
