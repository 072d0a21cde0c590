// These tests break each rule in `State.rules` on purpose. The routes never do, so nothing else
// would notice if a rule were weakened or removed.
import ./fixtures { day, new_receipt }
import ./link { Link, Share }

fn entry_that_spent(cents: Int) -> Entry { Entry { date: day, payee: "Grocer", cents } }

fn receipt_of(member_id: Str, contents: Str) -> Receipt {
  new_receipt(contents, total_cents: 5000, member_id: member_id)
}

fn waive(edit state: State, entry_id: Str, cents: Int) {
  state.waivers.put("w", Waiver { link: Link { entry_id, cents }, note: "lost" })
}

fn add_link(edit state: State, receipt_id: Str, entry_id: Str, cents: Int) {
  expect state.receipts.update(receipt_id, receipt => {
    expect receipt.assign(Share { entry_id, cents })
  })
}

// Returns whether the rules let `user_id` make this edit, starting from a State in which Ann has
// the receipts "r" and "linked", and the second supports 600 of the 1,000 cents of the entry "e".
// `waived` of the rest are waived.
fn is_allowed(user_id: Str, role: Role, make_edit: fn(edit State), waived: Int = 0) -> Bool {
  var before = State {}
  before.receipts.put("r", receipt_of("ann", "photo"))
  before.receipts.put("linked", receipt_of("ann", "another photo"))
  before.entries.put("e", entry_that_spent(1000))
  add_link(edit before, "linked", "e", 600)
  if waived > 0 { waive(edit before, "e", waived) }
  var after = copy before, tx = saved_state.fake_tx(user_id, Moment.epoch(), role.level)
  make_edit(edit after)
  saved_state.run_rules(before, after, edit tx)
  tx.broken_rule is none
}

test "a receipt keeps the file and the uploader that it came with" {
  expect is_allowed("ann", :family, state => state.receipts.put("new", receipt_of("ann", "scan")))
  expect not is_allowed(
    "ann",
    :family,
    state => state.receipts.put("new", receipt_of("bo", "scan")),
  )
  expect not is_allowed("ann", :family, state => state.receipts.put("r", receipt_of("ann", "scan")))
}

test "only the bookkeeper changes links, or someone else's receipt" {
  expect not is_allowed("ann", :family, state => add_link(edit state, "r", "e", 1))
  expect not is_allowed("ann", :family, state => state.receipts.remove("linked"))
  expect is_allowed("ann", :family, state => state.receipts.remove("r"))
  expect is_allowed("bea", :bookkeeper, state => state.receipts.remove("r"))
  expect not is_allowed("bo", :family, state => state.receipts.remove("r"))
  expect not is_allowed("al", :accountant, state => state.receipts.remove("r"))
  expect not is_allowed("al", :accountant, state => state.receipts.put("new", receipt_of("al", "")))
}

test "only the bookkeeper changes the ledger" {
  role = each(Role.all)
  is_bookkeeper = role == :bookkeeper
  expect is_allowed("ann", role, state => state.entries.put("new", entry_that_spent(1)))
    == is_bookkeeper
  expect is_allowed("ann", role, state => state.ledger_text.put(1, "")) == is_bookkeeper
  expect is_allowed("ann", role, state => state.declarations.put(1, Declarations {}))
    == is_bookkeeper
  expect is_allowed("ann", role, state => state.ledger_version += 1) == is_bookkeeper
}

test "only the bookkeeper excuses spending" {
  role = each(Role.all)
  fares = Exemption { note: "fares", up_to_cents: 290 }
  expect is_allowed("ann", role, state => state.exemptions.put("x", fares)) == (role == :bookkeeper)
  expect is_allowed("ann", role, state => waive(edit state, "e", 1)) == (role == :bookkeeper)
}

test "confirmed links are to entries that spent at least as much" {
  expect is_allowed("bea", :bookkeeper, state => add_link(edit state, "r", "e", 400))
  expect not is_allowed("bea", :bookkeeper, state => add_link(edit state, "r", "e", 401))
  expect not is_allowed("bea", :bookkeeper, state => add_link(edit state, "r", "gone", 1))
  expect is_allowed("bea", :bookkeeper, state => state.entries.put("e", entry_that_spent(600)))
  expect not is_allowed("bea", :bookkeeper, state => state.entries.put("e", entry_that_spent(599)))
  expect not is_allowed("bea", :bookkeeper, state => state.entries.remove("e"))
}

fn is_allowed_with_waiver(make_edit: fn(edit State)) -> Bool {
  is_allowed("bea", :bookkeeper, make_edit, waived: 300)
}

test "a confirmed waiver is for no more than its entry's receipts leave" {
  expect is_allowed_with_waiver(state => waive(edit state, "e", 400))
  expect not is_allowed_with_waiver(state => waive(edit state, "e", 401))
  expect not is_allowed_with_waiver(state => waive(edit state, "gone", 1))
  expect is_allowed_with_waiver(state => add_link(edit state, "r", "e", 100))
  expect not is_allowed_with_waiver(state => add_link(edit state, "r", "e", 101))
  expect is_allowed_with_waiver(state => state.entries.put("e", entry_that_spent(900)))
  expect not is_allowed_with_waiver(state => state.entries.put("e", entry_that_spent(899)))
}

fn is_allowed_in_upload(make_edit: fn(edit State)) -> Bool {
  is_allowed("bea", :bookkeeper, state => {
    state.ledger_version += 1
    make_edit(edit state)
  })
}

test "a new ledger loses no receipt and no assigned cent" {
  expect is_allowed_in_upload(state => state.entries.put("new", entry_that_spent(1)))
  expect not is_allowed_in_upload(state => state.receipts.remove("r"))
  expect not is_allowed_in_upload(state => {
    _ = state.receipts.update("linked", receipt => { _ = receipt.unlink("e", waiting: false) })
  })
}

test "a new ledger adds no cents to the waivers" {
  cents = each(299, 300, 301)
  expect (cents <= 300) == is_allowed_with_waiver(state => {
    state.ledger_version += 1
    waive(edit state, "e", cents)
  })
}
