// These script the recovery server's side of a simulated socket.
import client
import fake_net
import test_peers { Step, response_steps, with_peers }
import ./book { Level }

with fake_net, Http = client.new_pool()

const good: Str = """
  \{"instrument":"ACME","sequence":7,"orders":[
    \{"order_id":1,"side":"bid","price":10,"quantity":5},
    \{"order_id":2,"side":"bid","price":10,"quantity":6}]}
  """

fn fetch_given(reply: List<Step>, opens_at_ms: Int = 0) -> Fetched {
  outcome = with_peers(
    60s,
    [test_peers.Server { port: 80, opens_at_ms }],
    [],
    (_, received) => {
      request = test_peers.read_http_message(edit received) else return []
      expect request.starts_with("GET /snapshots/ACME ")
      copy reply
    },
    () => Recovery("http://recovery:80").fetch("ACME"),
  )

  outcome.result else panic("a fetch ends within a minute")
}

fn fails_with(fetched: Fetched, words: Str) {
  :failed(reason) = fetched else panic("the fetch should have failed")
  expect reason.contains(words)
}

test "a snapshot becomes a book, even if it's slow" {
  expect fetch_given(response_steps(each(0, 9_000), 200, good)) is :snapshot(0, image)
    and image.sequence == 7
    and image.book.levels == Map.of_pairs([(Level { side: :bid, price: 10 }, 11)])
}

test "a snapshot may name its session" {
  session = each(0, 8, book.max_amount)
  reply = good.replace(`"sequence"`, "\"session\":{session},\"sequence\"")
  expect fetch_given(response_steps(0, 200, reply)) is :snapshot(named, _) and named == session
}

test "a server that's down, too slow or failing gives no snapshot" {
  fails_with(fetch_given([], opens_at_ms: 30_000), "refused")
  fails_with(fetch_given(response_steps(11_000, 200, good)), "no response in time")
  fails_with(fetch_given([Step { action: :reset }]), "the call failed")
  fails_with(fetch_given(response_steps(0, 503, good)), "answered 503")
}

test "a snapshot that's cut short or too large isn't used" {
  for size in [good.size + 1, max_snapshot_bytes + 1] {
    start = test_peers.send(0, "HTTP/1.1 200 OK\r\ncontent-length: {size}\r\n\r\n{good}")
    fails_with(fetch_given([start, Step { action: :close }]), "the call failed")
  }
}

test "a snapshot that can't be this instrument's book isn't used" {
  (part, replacement, reason) = each(
    ("ACME", "OTHER", "another instrument"),
    (`"orders"`, `"rows"`, "malformed"),
    (`"sequence":7`, `"sequence":-1`, "malformed"),
    (`"sequence":7`, `"sequence":7,"session":-1`, "malformed"),
    (`"sequence":7`, `"sequence":7,"session":1000000000000001`, "malformed"),
    (`"quantity":5`, `"quantity":-5`, "malformed"),
    (`"order_id":2`, `"order_id":1`, "duplicate_order"),
    (`"quantity":5`, `"quantity":1000000000000000`, "level_too_large"),
  )

  fails_with(fetch_given(response_steps(0, 200, good.replace(part, replacement))), reason)
}
