// Works out what messages would make of a stored book, so that the caller can choose whether to
// save that. A live book saves as much as fits, but late messages are saved all together or not at
// all.
import server/db { Tx }
import ./affected
import ./book { Book }
import ./sequencing { Image, Messages, Obstacle }
import ./store { BookRow }

// `loaded` and `image` have just the part of the book that the messages can affect. There's an
// `obstacle` if a message is left over.
pub data Draft { instrument: Text, loaded: Book, image: Image, obstacle: Obstacle? }

// The book has to be locked. Nothing is written.
pub fn Draft.new(edit tx: Tx, row: BookRow, messages: Messages) -> Draft {
  loaded = store.load_affected_contents(edit tx, row.instrument, messages)
  start = Image { book: loaded, sequence: row.sequence }
  outcome = affected.outcome_of(start, messages)
  Draft {
    instrument: row.instrument,
    loaded: take start.book,
    image: take outcome.image,
    obstacle: outcome.obstacle,
  }
}

// The book's row is left for the caller to save.
pub fn Draft.save(self, edit tx: Tx) {
  store.save_contents(edit tx, @instrument, @loaded, @image.book)
}
