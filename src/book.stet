// One instrument's resting orders, and the total quantity at each of their prices.
must only panic explicitly

import maps
import sql { Row }

// Prices and quantities stay below 2^53, so that any JSON reader gets them exactly.
pub const max_amount = 1_000_000_000_000_000

pub type OrderId = Int where it >= 0
pub type Price = Int where -max_amount <= it <= max_amount  // In ticks. A spread's can be negative.
pub type Quantity = Int where 1 <= it <= max_amount
pub type Delta = Int where -max_amount <= it <= max_amount

pub type Side = bid | ask
pub Side is Row

pub data Level is Row { side: Side, price: Price }
pub data Order { level: Level, quantity: Quantity }

pub type Change = add(OrderId, Order) | modify(OrderId, Delta) | delete(OrderId)

pub fn Change.order_id(self) -> OrderId {
  match self {
    :add(id, _) | :modify(id, _) | :delete(id) => id
  }
}

// Why a change doesn't fit a book.
pub type Fault = duplicate_order | unknown_order | negative_quantity | level_too_large

pub type Book {
  pub readonly orders: Map<OrderId, Order> = Map(),
  pub readonly levels: Map<Level, Quantity> = Map(),
}
  // Each level's quantity is the sum of its orders. A Quantity is never 0, so no level is empty.
  claim every level: Level { (@levels.get(level) else 0) == resting_at(@orders, level) }

spec fn resting_at(orders: Map<OrderId, Order>, level: Level) -> Int {
  maps.sum(orders, order => if order.level == level { order.quantity } else { 0 })
}

// What is wrong with making this change to this book, if anything.
pub spec fn fault_of(book: Book, change: Change) -> Fault? {
  match change {
    :add(id, order) => {
      if book.orders.has(id) { return :duplicate_order }
      if resting_at(book.orders, order.level) + order.quantity > max_amount {
        return :level_too_large
      }
    }
    :modify(id, delta) => {
      order = book.orders.get(id) else return :unknown_order
      if order.quantity + delta < 0 { return :negative_quantity }
      if resting_at(book.orders, order.level) + delta > max_amount { return :level_too_large }
    }
    :delete(id) => if not book.orders.has(id) { return :unknown_order }
  }

  none
}

// What becomes of the order with this id when a change is made. None means that it isn't resting.
pub spec fn order_after(before: Order?, id: OrderId, change: Change) -> Order? {
  match change {
    :add(target, order) if target == id => order
    :modify(target, delta) if target == id => {
      order = try before
      Order { level: order.level, quantity: try Quantity.of(order.quantity + delta) }
    }
    :delete(target) if target == id => none
    else => before
  }
}

// How much this order adds to this level.
pub spec fn share(order: Order?, level: Level) -> Int {
  if order is some(resting) and resting.level == level { resting.quantity } else { 0 }
}

pub spec fn Book.total(self, level: Level) -> Int { @levels.get(level) else 0 }

pub fn Book.new() -> Book { Book {} }

// Makes the change, or else leaves the book as it was and says why.
pub fn Book.apply(edit self, change: Change) -> Fault? {
  claim result == fault_of(old self, change)
  claim if result is not none { identical(self, old self) }
  claim if result is none {
    every id: OrderId {
      @orders.get(id) == order_after((old @orders).get(id), id, change)
    }
  }

  // A level moves by just as much as the order does.
  claim every level: Level {
    @total(level) - (old self).total(level)
      == share(@orders.get(change.order_id()), level)
        - share((old @orders).get(change.order_id()), level)
  }

  match change {
    :add(id, order) => {
      if @orders.has(id) { return :duplicate_order }
      @set_quantity(id, order.level, order.quantity)
    }
    :modify(id, delta) => {
      order = @orders.get(id) else return :unknown_order
      if order.quantity + delta < 0 { return :negative_quantity }
      @set_quantity(id, order.level, order.quantity + delta)
    }
    :delete(id) => {
      order = @orders.get(id) else return :unknown_order
      @set_quantity(id, order.level, 0)
    }
  }
}

// Sets an order's quantity, and moves its level's by as much. Either is removed if it reaches 0.
fn Book.set_quantity(edit self, id: OrderId, level: Level, quantity: Int) -> Fault? {
  proved require 0 <= quantity <= 2 * max_amount
  proved require if @orders.get(id) is some(order) { order.level == level }

  others = (@levels.get(level) else 0) - (@orders.get(id)?.quantity else 0)
  total = others + quantity
  if total > max_amount { return :level_too_large }

  if quantity == 0 { @orders.swap_remove(id) } else { @orders[id] = Order { level, quantity } }
  if total == 0 { @levels.swap_remove(level) } else { @levels[level] = total }
  none
}

// A level's quantity depends on nothing but the orders that rest there.
pub proof fn same_orders_same_total(a: Book, b: Book, level: Level) {
  require every id: OrderId {
    share(a.orders.get(id), level) == share(b.orders.get(id), level)
  }

  claim a.total(level) == b.total(level)

  same_shares_same_sum(SpecMap.of(a.orders), SpecMap.of(b.orders), level)
}

// The two may list their orders differently, so this takes one id out of both at a time.
proof fn same_shares_same_sum(
  a: SpecMap<OrderId, Order>,
  b: SpecMap<OrderId, Order>,
  level: Level,
) {
  require every id: OrderId { share(a.get(id), level) == share(b.get(id), level) }
  decreases a.size() + b.size()
  claim a.entry_list().sum(entry => share(entry.value, level))
    == b.entry_list().sum(entry => share(entry.value, level))

  if (a.keys().first() else b.keys().first()) is some(id) {
    same_shares_same_sum(a.without(id), b.without(id), level)
  }
}
