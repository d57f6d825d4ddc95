// The client for the feed's recovery server.
import json { Json }
import settings
import web
import ./sequencing { Image, Sequence }
import ./wire { RestingOrder, Session }

// About half a million orders.
const max_snapshot_bytes = 32 << 20

pub type Recovery { server: web.Client }

// It makes each call once, since the resync job does the retrying.
pub fn Recovery.new(url: Url) -> Recovery {
  Recovery { server: web.Client { site: web.site(url), timeout: 10s } }
}

pub fn from_settings() -> Recovery {
  Recovery(settings.url("RECOVERY_URL") else fail settings.invalid("RECOVERY_URL", "it isn't set"))
}

data Snapshot is Json {
  instrument: Text,
  session: Session = 0,
  sequence: Sequence,
  orders: List<RestingOrder>,
}

// A failure has its reason, in words for an operator.
pub type Fetched = snapshot(Session, Image) | failed(Text)

pub fn Recovery.fetch(self, instrument: Str) -> Fetched {
  claim if result is :snapshot(_, image) { image.book.is_whole() }

  sent = @server.send("/snapshots/{instrument}", web.Request { max_body: max_snapshot_bytes })
  :response(response) = sent else return :failed("the call failed: {sent.describe()}")
  if response.status != 200 {
    return :failed("the recovery server answered {response.status}")
  }

  snapshot = response.parse_json<Snapshot>() catch e {
    return :failed("the snapshot is malformed: {e.operator_message()}")
  }

  if snapshot.instrument != instrument { return :failed("the snapshot is of another instrument") }
  book = wire.book_of(snapshot.orders) catch fault {
    return :failed("the snapshot's orders don't make a book: {fault}")
  }

  :snapshot(snapshot.session, Image { book, sequence: snapshot.sequence })
}
