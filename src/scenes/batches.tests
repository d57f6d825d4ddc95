// How a batch is applied, buffered or refused.
import json
import tasks
import ./helpers {
  add, ask_for, buffered, client, delete, listed, logged, modify, post, run_sql, send, stored,
  stored_levels,
}
import ../book
import ../main { with_server }

with main

test "messages build each instrument's own book, and repeats change nothing" {
  with_server(() => {
    expect send([add(2, 2, 7), add(1, 1, 5), add(3, 3, 4, :ask, 12)]) == "live at 3"
    expect send([add(1, 1, 9)], "BRK.B") == "live at 1"
    expect send([add(3, 3, 4, :ask, 12), modify(4, 1, -2), modify(4, 1, -1)]) == "live at 4"
    expect send([modify(4, 1, -2)]) == "live at 4" and send([]) == "live at 4"
    expect stored_levels() == ["ACME ask 12 4", "ACME bid 10 10", "BRK.B bid 10 9"]

    expect send([delete(5, 3), add(6, 3, 1, :bid, -3), modify(7, 2, -7)]) == "live at 7"
    expect stored_levels() == ["ACME bid -3 1", "ACME bid 10 3", "BRK.B bid 10 9"]
    expect buffered().is_empty()
  })
}

test "emptying a level leaves another book's order of that id, and level at that price" {
  with_server(() => {
    for instrument in ["ACME", "OTHER"] {
      _ = send([add(1, 1, 5), add(2, 2, 7, :ask, 12)], instrument)
    }

    expect send([delete(3, 1), modify(4, 2, -7)]) == "live at 4"
    expect stored_levels() == ["OTHER ask 12 7", "OTHER bid 10 5"]
    expect send([modify(3, 1, 1), delete(4, 2)], "OTHER") == "live at 4"
    expect stored_levels() == ["OTHER bid 10 6"]
    expect ask_for("depth").json_at("bids") == "[]"

    // Order 1 now rests in the other book alone.
    expect send([delete(5, 1)]) == "resyncing at 4"
  })
}

test "a gap sends only its own book to resync, which buffers from then on" {
  with_server(() => {
    expect send([add(1, 1, 5), add(3, 3, 1)]) == "resyncing at 1"
    expect send([add(1, 1, 5), add(2, 2, 1), add(3, 3, 1), add(5, 5, 1)]) == "resyncing at 1"
    expect send([add(1, 1, 9)], "OTHER") == "live at 1"
    expect buffered() == ["2", "3", "5"]
    expect stored_levels() == ["ACME bid 10 5", "OTHER bid 10 9"]
    expect listed("instrument") == [`"ACME"`]
  })
}

test "a message that doesn't fit sends its book to resync" {
  misfit = each(
    modify(2, 1, -6),
    modify(2, 9, 1),
    delete(2, 9),
    add(2, 1, 5, :ask, 99),
    add(2, 2, book.max_amount),
  )

  with_server(() => {
    expect send([add(1, 1, 5)]) == "live at 1"
    expect send([misfit, add(3, 3, 1)]) == "resyncing at 1"
    expect buffered() == ["2", "3"] and stored_levels() == ["ACME bid 10 5"]
  })
}

test "a level may reach 10^15, and a change that takes it further sends its book to resync" {
  with_server(() => {
    expect send([add(1, 1, book.max_amount - 1)], "BRIM") == "live at 1"
    expect send([add(2, 2, 1)], "BRIM") == "live at 2"
    expect ask_for("best", "BRIM").json_at("bid") == `{"price":10,"quantity":1000000000000000}`
    expect send([modify(3, 2, 1)], "BRIM") == "resyncing at 2"
    expect logged("resync started") is [line]
      and line.ends_with(`instrument="BRIM" cause="level_too_large" at_sequence=3`)
  })
}

test "a malformed batch is refused whole" {
  with_server(() => {
    malformed: [Str] = [
      `{"type":"delete","sequence":0,"order_id":1}`,
      `{"type":"delete","sequence":1000000000000001,"order_id":1}`,
      `{"type":"trade","sequence":2,"order_id":1}`,
      `{"type":"modify","sequence":2,"order_id":1,"quantity_change":1,"price":11}`,
      `{"type":"add","sequence":2,"order_id":2,"side":"bid","price":10,"quantity":0}`,
    ]

    for message in malformed {
      body = "\{\"messages\":[{json.encode(add(1, 1, 5))},{message}]}"
      expect client("feed").post("/books/ACME/messages", body).status() == 400
    }

    expect post(List.filled(1_001, add(1, 1, 5))).status() == 400
    names: [Str] = [".ACME", "A%20B", "N".repeat(65)]
    for name in names { expect post([add(1, 1, 5)], name).status() == 404 }
    expect post([add(1, 1, 5)], "A%2FB").status() == 400  // The router refuses an encoded slash.
    expect stored("select instrument from book").is_empty()
  })
}

test "an empty batch makes no book, and gets the receipt of one that exists" {
  with_server(() => {
    expect post([], "NEW").status() == 404
    expect ask_for("best", "NEW").status() == 404
    expect stored("select instrument from book").is_empty()

    _ = send([add(1, 1, 5, :bid, 100), add(2, 2, 8, :ask, 101)], "OTHER")
    expect send([], "OTHER") == "live at 2"
    _ = send([delete(2, 1)], "GAPPED")
    expect send([], "GAPPED") == "resyncing at 0"
  })
}

test "a batch that several connections send at once is applied once" {
  with_server(() => {
    batch = [add(1, 1, 5), modify(2, 1, 10)]
    replies = simulate(only: [], () => tasks.map_index(3, _ => send(batch)))
    expect replies.all(reply => reply == "live at 2")
    expect stored_levels() == ["ACME bid 10 15"]
  })
}

test "the database refuses a sequence that falls" {
  with_server(() => {
    _ = send([add(1, 1, 5), add(2, 2, 7)])
    expect run_sql("update book set sequence = 1") fails _
    run_sql("update book set sequence = 3")
  })
}
