// The feed's route.
import server/db
import server/http
import server/verbs { Verbs }
import ./access { Feed }
import ./connections
import ./intake { take_in }
import ./waiting { time_limit }
import ./wire { Batch, Instrument, Receipt }

pub fn add_routes(edit router: http.Router<Text>) {
  // A late batch may apply 10,000 waiting messages.
  router.with(http.Options { max_body: 1 << 20, cpu: 2s, time_limit }, group => {
    group.write("POST /books/:instrument/messages", receive)
  })
}

// By the time of the reply, each message has been applied or buffered, or was a repeat.
fn receive(_: Feed, instrument: Instrument, batch: Batch) -> Receipt {
  claim if succeeds { take_in(_, instrument, batch) returned :taken(result) }

  waiting.when_free(instrument, () => {
    match db.transaction(tx => take_in(edit tx, instrument, batch, earlier_book: :leave)) {
      :taken(receipt) => receipt
      :busy => none
      :left_earlier_book => replace_in_turn(instrument, batch)
    }
  })
}

// Hundreds of books may change session at once, so each takes its turn among the removals. Returns
// none if the book is busy by then.
fn replace_in_turn(instrument: Instrument, batch: Batch) -> Receipt? {
  connections.for_removal(() => {
    replaced = db.transaction(tx => take_in(edit tx, instrument, batch, earlier_book: :replace))
    if replaced is :taken(receipt) { receipt } else { none }
  })
}
