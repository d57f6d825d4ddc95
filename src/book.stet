// One instrument's resting orders, and the total quantity at each of their prices.
must only panic explicitly

import maps
import sql { Row }

// Prices and quantities stay below 2^53, so that any JSON reader gets them exactly.
pub const max_amount = 1_000_000_000_000_000

pub type OrderId = Int where it >= 0
pub type Price = Int where -max_amount <= it <= max_amount  // In ticks. A spread's can be negative.
pub type Quantity = Int where 1 <= it <= max_amount
pub type Delta = Int where -max_amount <= it <= max_amount

pub type Side = bid | ask
pub Side is Row

pub data Level is Row { side: Side, price: Price }
pub data Order { level: Level, quantity: Quantity }

pub type Change = add(OrderId, Order) | modify(OrderId, Delta) | delete(OrderId)

pub fn Change.order_id(self) -> OrderId {
  match self {
    :add(id, _) | :modify(id, _) | :delete(id) => id
  }
}

// Why a change doesn't fit a book.
pub type Fault = duplicate_order | unknown_order | negative_quantity | level_too_large

// It may be a whole book, or a part that has only some of each level's orders.
pub type Book {
  pub readonly orders: Map<OrderId, Order> = Map(),
  pub readonly levels: Map<Level, Quantity> = Map(),
}
  claim every level: Level { (@levels.get(level) else 0) >= resting_at(@orders, level) }

  // A level only moves with its orders, so a whole book stays whole.
  claim every method { leaves_out_as_much(self, old self) }

// Each level's quantity is the sum of its orders. A Quantity is never 0, so no level is empty.
pub spec fn Book.is_whole(self) -> Bool {
  every level: Level { @left_out(level) == 0 }
}

// How much of a level's quantity is in orders that this book doesn't have.
spec fn Book.left_out(self, level: Level) -> Int { @total(level) - resting_at(@orders, level) }

pub spec fn leaves_out_as_much(a: Book, b: Book) -> Bool {
  every level: Level { a.left_out(level) == b.left_out(level) }
}

spec fn resting_at(orders: Map<OrderId, Order>, level: Level) -> Int {
  maps.sum(orders, order => if order.level == level { order.quantity } else { 0 })
}

// What is wrong with making this change to this book, if anything.
pub spec fn fault_of(book: Book, change: Change) -> Fault? {
  match change {
    :add(id, order) => {
      if book.orders.has(id) { return :duplicate_order }
      if book.total(order.level) + order.quantity > max_amount { return :level_too_large }
    }
    :modify(id, delta) => {
      order = book.orders.get(id) else return :unknown_order
      if order.quantity + delta < 0 { return :negative_quantity }
      if book.total(order.level) + delta > max_amount { return :level_too_large }
    }
    :delete(id) => if not book.orders.has(id) { return :unknown_order }
  }

  none
}

// What becomes of the order with this id when a change is made. None means that it isn't resting.
pub spec fn order_after(before: Order?, id: OrderId, change: Change) -> Order? {
  match change {
    :add(target, order) if target == id => order
    :modify(target, delta) if target == id => {
      order = try before
      Order { level: order.level, quantity: try Quantity.of(order.quantity + delta) }
    }
    :delete(target) if target == id => none
    else => before
  }
}

// How much this order adds to this level.
pub spec fn share(order: Order?, level: Level) -> Int {
  if order is some(resting) and resting.level == level { resting.quantity } else { 0 }
}

pub spec fn Book.total(self, level: Level) -> Int { @levels.get(level) else 0 }

pub fn Book.new() -> Book { Book {} }

// Returns these orders as part of a book that has these levels, or none if a level can't hold them.
pub fn part_of(take some_orders: Book, take levels: Map<Level, Quantity>) -> Book? {
  claim if result is some(part) { part.orders == some_orders.orders and part.levels == levels }
  claim (result is not none)
    == every level: Level { some_orders.total(level) <= (levels.get(level) else 0) }

  if some_orders.levels.any((level, sum) => sum > (levels.get(level) else 0)) { return none }
  Book { orders: take some_orders.orders, levels }
}

// Makes the change, or else leaves the book as it was and says why.
pub fn Book.apply(edit self, change: Change) -> Fault? {
  claim result == fault_of(old self, change)
  claim if result is not none { identical(self, old self) }
  claim if result is none {
    every id: OrderId {
      @orders.get(id) == order_after((old @orders).get(id), id, change)
    }
  }

  // A level moves by just as much as the order does.
  claim every level: Level {
    @total(level) - (old self).total(level)
      == share(@orders.get(change.order_id()), level)
        - share((old @orders).get(change.order_id()), level)
  }

  match change {
    :add(id, order) => {
      if @orders.has(id) { return :duplicate_order }
      @set_quantity(id, order.level, order.quantity)
    }
    :modify(id, delta) => {
      order = @orders.get(id) else return :unknown_order
      if order.quantity + delta < 0 { return :negative_quantity }
      @set_quantity(id, order.level, order.quantity + delta)
    }
    :delete(id) => {
      order = @orders.get(id) else return :unknown_order
      @set_quantity(id, order.level, 0)
    }
  }
}

// Sets an order's quantity, and moves its level's by as much. Either is removed if it reaches 0.
fn Book.set_quantity(edit self, id: OrderId, level: Level, quantity: Int) -> Fault? {
  proved require 0 <= quantity <= 2 * max_amount
  proved require if @orders.get(id) is some(order) { order.level == level }

  others = (@levels.get(level) else 0) - (@orders.get(id)?.quantity else 0)
  total = others + quantity
  if total > max_amount { return :level_too_large }

  if quantity == 0 { @orders.swap_remove(id) } else { @orders[id] = Order { level, quantity } }
  if total == 0 { @levels.swap_remove(level) } else { @levels[level] = total }
  none
}
