// The tests in scenes/ run the real server beside an empty database and a fake recovery server, on
// a simulated network and clock. A file of them gets these providers by saying `with main`.
import keys { FakeKeys }
import server/db { Schema }
import server/scenarios { FakeResponse, PeerRequest, Peers, peer_address }
import server/test_db

with scenarios

// The test database accepts any client, so its password is empty.
with Keys, KeyChecks = FakeKeys.with_keys([("DATABASE_URL", "".bytes)])

// It answers 503 for an instrument until a test gives it a snapshot.
pub shared type RecoveryServer {
  pub snapshots: Map<Text, Text> = Map(),
  pub fetched_at: List<Moment> = [],
  pub served: Int = 0,
  pub delay_ms: Int = 0,  // How long it holds back each reply, once it has chosen it.
  pub delays_ms: Map<Text, Int> = Map(),  // For the instruments that have their own.
}

pub RecoveryServer is Peers {
  fn respond(edit self, request: PeerRequest) -> FakeResponse {
    @fetched_at.push(request.at)
    ["GET", "snapshots", instrument] = request.route else return FakeResponse { status: 404 }
    delay_ms = @delays_ms.get(instrument) else @delay_ms
    body = @snapshots.get(instrument) else return FakeResponse { status: 503, delay_ms }
    @served += 1
    FakeResponse { body, delay_ms }
  }
}

with Peers = RecoveryServer {}

// A test's own statements go to its scene's database.
with db.Pool = db.new_pool(), db.Db = test_db.of_scene()

// The server gets a pool of its own, or else those statements would use up its connections.
pub fn replica() -> u8 {
  with db.Pool = db.new_pool() { main() }
}

pub fn usual_settings() -> List<Text> {
  [
    "RECOVERY_URL={peer_address("recovery")}",
    "TRADER_TOKENS=trader:test-token-of-trader",
    "OPERATOR_TOKENS=operator:test-token-of-operator",
    "FEED_TOKENS=feed:test-token-of-feed",
  ]
}

// Settings under which a book goes stale after two seconds.
pub const two_seconds: List<Text> = ["STALE_AFTER_SECONDS=2"]

pub fn with_server(more_settings: [Text] = [], scene: fn()) {
  test_db.run(replica, database.Migrations.steps, settings: usual_settings() + more_settings, scene)
}
