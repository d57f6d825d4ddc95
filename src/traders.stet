// What traders see. Each reply is read at one moment, so its levels match its sequence.
import error
import json { Json }
import settings { Given }
import server/db { Tx }
import server/http
import server/verbs { Verbs }
import ./access { Trader }
import ./sequencing { Sequence }
import ./staleness { AgeLimit }
import ./store { Quote }
import ./wire { Instrument, Session }

pub fn add_routes(edit router: http.Router<Text>) {
  router.query("GET /books/:instrument/best", show_best)
  router.query("GET /books/:instrument/depth", show_depth)
}

type LevelCount = Int where 1 <= it <= 10_000

data Wanted is http.Query { levels: LevelCount = 10 }

data Depth is Json {
  instrument: Text,
  session: Session,
  sequence: Sequence,
  age_ms: Int,
  bids: List<Quote>,
  asks: List<Quote>,
}

// Only a book that's live and not stale has a depth, so nobody can take an old or an empty list for
// the market.
fn show_depth(_: Trader, edit tx: Tx, instrument: Instrument, wanted: Wanted) -> Depth {
  // No reply shows an age that's over the limit.
  claim if succeeds {
    any AgeLimit.is_stale(limit, _) returned _ {
      if limit.seconds is some(seconds) { result.age_ms <= seconds * 1_000 }
    }
  }

  found = error.found(store.find_aged_book(edit tx, instrument))
  row = found.row
  if not row.is_live() {
    fail error.conflict("The book is resyncing.", code: "resyncing")
  }

  if Given<AgeLimit>.get().is_stale(found) {
    fail error.conflict("The book hasn't been heard from for too long.", code: "stale")
  }

  Depth {
    instrument,
    session: row.session,
    sequence: row.sequence,
    age_ms: found.age.ms(),
    bids: store.best_levels(edit tx, instrument, :bid, wanted.levels),
    asks: store.best_levels(edit tx, instrument, :ask, wanted.levels),
  }
}

data Best {
  instrument: Text,
  session: Session,
  sequence: Sequence,
  age_ms: Int,
  bid: Quote?,
  ask: Quote?,
}

Best is Json { writes_null = true }

fn show_best(trader: Trader, edit tx: Tx, instrument: Instrument) -> Best {
  top = show_depth(trader, edit tx, instrument, Wanted { levels: 1 })
  Best {
    instrument,
    session: top.session,
    sequence: top.sequence,
    age_ms: top.age_ms,
    bid: top.bids.first(),
    ask: top.asks.first(),
  }
}
