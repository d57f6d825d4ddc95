// The feed's formats.
import json { Json }
import sql { Row }
import ./book { Book, Change, Delta, Level, Order, OrderId, Price, Quantity, Side }
import ./sequencing { Messages, Sequence }

const name_characters = ascii_set_where(c => c.is_letter() or c.is_digit() or c is '.' | '-' | '_')

// It goes into the recovery server's paths, so it can't be "..".
pub type Instrument = Text
  where 1 <= it.size <= 64 and it.skip(0, name_characters) == it.size and not it.starts_with(".")

// The feed numbers each instrument's messages from 1 again in each session, such as a trading day.
pub type Session = Int where 0 <= it <= book.max_amount

pub type MessageSequence = Sequence where it >= 1

pub data Add {
  sequence: MessageSequence,
  order_id: OrderId,
  side: Side,
  price: Price,
  quantity: Quantity,
}

pub data Modify { sequence: MessageSequence, order_id: OrderId, quantity_change: Delta }
pub data Delete { sequence: MessageSequence, order_id: OrderId }

// A resyncing book's buffer keeps messages in this form too.
pub type Message = add(Add) | modify(Modify) | delete(Delete)

pub Message is Json {
  tag = :member("type")
  is_saved = true
}

pub fn Message.sequence(self) -> Sequence {
  match self {
    :add(add) => add.sequence
    :modify(modify) => modify.sequence
    :delete(delete) => delete.sequence
  }
}

fn Message.change(self) -> Change {
  match self {
    :add(add) => {
      level = Level { side: add.side, price: add.price }
      :add(add.order_id, Order { level, quantity: add.quantity })
    }
    :modify(modify) => :modify(modify.order_id, modify.quantity_change)
    :delete(delete) => :delete(delete.order_id)
  }
}

spec fn first_with(messages: [Message], sequence: Sequence) -> Message? {
  messages.first_where(message => message.sequence() == sequence)
}

// If several have the same sequence, the first counts.
pub fn by_sequence(messages: [Message]) -> Messages {
  claim every message in messages { result.has(message.sequence()) }
  claim every sequence: Sequence {
    result.get(sequence) == first_with(messages, sequence)?.change()
  }

  var changes = Messages()
  for message in messages {
    if not changes.has(message.sequence()) { changes[message.sequence()] = message.change() }
  }

  changes
}

pub type Batched = List<Message> where it.size <= 1_000

// `last_sequence` is the highest that the feed has sent so far, for this instrument and session.
pub data Batch { messages: Batched, session: Session = 0, last_sequence: Sequence? = none }
  where last_sequence is not some(last) or messages.all(message => message.sequence() <= last),
    "can't have a message above its last_sequence"

pub Batch is Json { null_is_none = false }

pub type Status = live | resyncing
pub data Receipt is Json { status: Status, session: Session, sequence: Sequence }

// An order as a snapshot lists it, and as the database keeps it.
pub data RestingOrder is Json, Row {
  order_id: OrderId,
  side: Side,
  price: Price,
  quantity: Quantity,
}

// Fails with a Fault if an id is repeated or a level is too large.
pub fn book_of(orders: [RestingOrder]) -> Book {
  claim if succeeds { result.is_whole() }
  claim if succeeds {
    result.orders.size == orders.size and every listed in orders {
      result.orders.get(listed.order_id) is some(order)
        and order.level.side == listed.side
        and order.level.price == listed.price
        and order.quantity == listed.quantity
    }
  }

  var built = Book.new()
  for listed in orders {
    level = Level { side: listed.side, price: listed.price }
    order = Order { level, quantity: listed.quantity }
    if built.apply(:add(listed.order_id, order)) is some(fault) { fail fault }
  }

  built
}
