// These tests run the real server beside an empty database, on a simulated network and clock.
import keys { FakeKeys }
import sql
import server/db { Schema }
import server/scenarios { TestClient, anonymous, as_user }
import server/test_db

with scenarios

// The test database accepts any client, so its password is empty.
with Keys, KeyChecks = FakeKeys.with_keys([("DATABASE_URL", "".bytes)])

fn with_server(inserts: [Sql] = [], scene: fn()) {
  environment: [Str] = [
    "TRADER_TOKENS=trader:test-token-of-trader",
    "OPERATOR_TOKENS=operator:test-token-of-operator",
    "FEED_TOKENS=feed:test-token-of-feed",
  ]

  test_db.run(main, database.Migrations.steps, settings: environment, inserts: inserts, scene)
}

fn client(name: Str) -> TestClient {
  as_user(name).with_header("authorization", "Bearer test-token-of-{name}")
}

test "only operators see the books that are resyncing" {
  books: Sql = "insert into book (instrument, resyncing_since) values ('A', now()), ('B', null)"
  with_server([books], () => {
    listed = client("operator").get("/resyncs")
    expect listed.int_at("books.size") == 1 and listed.text_at("books.0.instrument") == "A"
    expect client("trader").get("/resyncs").status() == 403
    expect client("stranger").get("/resyncs").status() == 401
    expect anonymous().get("/resyncs").status() == 401
  })
}
