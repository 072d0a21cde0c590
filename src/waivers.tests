import ./fixtures { day, put_linked_receipt }
import ./ledger { Entry }

fn waive(edit state: State, id: Str, entry_id: Str, cents: Int) -> Text {
  _ = put(edit state, id, Share { entry_id, cents }, "lost") catch e { return e.code }
  "ok"
}

// Links a new receipt to the entry "e".
fn link(edit state: State, id: Str, cents: Int) {
  put_linked_receipt(edit state, id, Share { entry_id: "e", cents })
}

fn with_entry() -> State {
  var state = State {}
  state.entries.put("e", Entry { date: day, payee: "Garage", cents: 100 })
  state
}

test "an entry takes one waiver, for up to what its receipts leave" {
  var state = with_entry()
  link(edit state, "r", 30)
  expect waive(edit state, "w", "gone", 1) == "no_such_entry"
  expect waive(edit state, "w", "e", 71) == "over_entry"
  expect waive(edit state, "w", "e", 1) == "ok"
  expect waive(edit state, "other", "e", 1) == "already_waived"
  expect waive(edit state, "w", "e", 70) == "ok" and state.waived_cents("e") == 70
}

test "a link takes the unsupported cents first, and then the waived ones" {
  var state = with_entry()
  expect waive(edit state, "w", "e", 60) == "ok"
  for (cents, waived) in [(39, 60), (1, 60), (1, 59), (58, 1), (1, 0)] {
    link(edit state, "{state.receipts.size()}", cents)
    expect state.waived_cents("e") == waived
  }

  expect state.waivers.size() == 0
}
