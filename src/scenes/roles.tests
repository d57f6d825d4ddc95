// Who may call each route.
import server/scenarios { anonymous, kill, start }
import ./helpers { add, await_depth, client, remove, send, usual_orders }
import ../main { with_server }

with main

test "each route needs its role" {
  with_server(() => {
    callers = [
      anonymous(),
      client("stranger"),
      client("trader"),
      client("operator"),
      client("feed"),
    ]
    _ = send([add(1, 1, 5)])
    sending = callers.map(who => who.post("/books/ACME/messages", `{"messages":[]}`).status())
    expect sending == [401, 401, 403, 403, 200]
    expect callers.map(who => who.get("/resyncs").status()) == [401, 401, 403, 200, 200]
    for path in ["/books/ACME/best", "/books/ACME/depth"] {
      expect callers.map(who => who.get(path).status()) == [401, 401, 200, 200, 200]
    }
  })
}

test "traders and strangers can't remove a book" {
  with_server(() => {
    _ = send(usual_orders(), "OTHER")
    expect remove("OTHER", caller: "trader") == 403 and remove("OTHER", caller: "stranger") == 401
    expect anonymous().delete("/books/OTHER").status() == 401
    expect await_depth("OTHER") == "2: bids 5 at 100; asks 8 at 101"
  })
}

test "a token that's in several lists gets the lowest of their roles" {
  with_server(() => {
    kill()
    start([
      "OPERATOR_TOKENS=operator:test-token-of-operator,trader:test-token-of-trader",
      "FEED_TOKENS=operator:test-token-of-operator,trader:test-token-of-trader",
    ])

    expect client("trader").get("/resyncs").status() == 403
    expect client("operator").get("/resyncs").status() == 200
    expect client("operator").post("/books/ACME/messages", `{"messages":[]}`).status() == 403
  })
}
