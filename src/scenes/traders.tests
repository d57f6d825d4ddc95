// What traders are shown.
import ./helpers { add, ask_for, describe, send }
import ../book
import ../main { with_server }

with main

test "traders get the best levels first" {
  with_server(() => {
    began = Clock.now()
    _ = send([add(1, 1, 5, :bid, 9), add(2, 2, 7, :bid, 10), add(3, 3, 1, :bid, 10)])
    best = ask_for("best")
    age_ms = best.int_at("age_ms")
    expect 0 <= age_ms <= (Clock.now() - began).ms()
    expect best.body.replace("\"age_ms\":{age_ms},", "")
      == `{"instrument":"ACME","session":0,"sequence":3,"bid":{"price":10,"quantity":8},"ask":null}`

    _ = send([add(4, 4, 2, :ask, 100), add(5, 5, 3, :ask, 11), add(6, 6, 4, :bid, -1)])
    expect ask_for("best").json_at("ask") == `{"price":11,"quantity":3}`

    depth = ask_for("depth?levels=2")
    expect depth.int_at("sequence") == 6
    expect depth.json_at("bids") == `[{"price":10,"quantity":8},{"price":9,"quantity":5}]`
    expect depth.json_at("asks") == `[{"price":11,"quantity":3},{"price":100,"quantity":2}]`
    expect ask_for("depth").int_at("bids.size") == 3
    expect ask_for("depth?levels=0").status() == 400
  })
}

test "a depth has ten levels unless another number is asked for, up to 10,000" {
  with_server(() => {
    name = "N".repeat(64)
    _ = send(List.filled_by(11, at => add(at + 1, at, 1, :ask, at)), name)
    expect ask_for("depth", name).int_at("asks.size") == 10
    expect ask_for("depth?levels=10000", name).int_at("asks.size") == 11
    expect ask_for("depth?levels=10001", name).status() == 400
  })
}

test "traders get no levels for a book that's unknown or resyncing" {
  view = each("best", "depth")
  with_server(() => {
    expect ask_for(view).status() == 404
    _ = send([add(1, 1, 5), add(3, 3, 1)])
    refusal = ask_for(view)
    expect refusal.status() == 409 and refusal.contains(`"resyncing"`)
  })
}

test "bids and asks may cross, even at the furthest prices, and nothing is matched" {
  with_server(() => {
    far = book.max_amount
    expect send([add(1, 1, 5, :bid, far)], "CROSS") == "live at 1"
    expect send([add(2, 2, 3, :ask, -far)], "CROSS") == "live at 2"
    expect send([add(3, 3, 2, :ask, 0)], "CROSS") == "live at 3"
    expect describe(ask_for("depth", "CROSS")) == "3: bids 5 at {far}; asks 3 at {-far}, 2 at 0"
  })
}
