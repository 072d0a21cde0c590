// These tests break each rule in `State.rules` on purpose. The routes never do, so nothing else
// would notice if a rule were weakened or removed.
import time
import server/attachments { fake_file }
import ./receipt { Details, Upload }

const date = time.Date { year: 2027, month: 1, day: 5 }

fn entry_of(cents: Int) -> Entry { Entry { date, payee: "Grocer", cents } }

fn receipt_of(member_id: Str, contents: Str) -> Receipt {
  upload = Upload { member_id, file: fake_file(contents), media_type: "image/png" }
  Receipt { upload, details: Details { date, merchant: "Grocer", total_cents: 5000 } }
}

// Returns whether the rules let `user_id` make this edit, starting from a State in which Ann has
// the receipt "r".
fn is_allowed(user_id: Str, role: Role, make_edit: fn(edit State)) -> Bool {
  var before = State {}
  before.receipts.put("r", receipt_of("ann", "photo"))
  var after = copy before, tx = saved_state.fake_tx(user_id, Moment.epoch(), role.level)
  make_edit(edit after)
  saved_state.run_rules(before, after, edit tx)
  tx.broken_rule is none
}

test "a receipt keeps the file and the uploader that it came with" {
  expect is_allowed("ann", :family, state => state.receipts.put("new", receipt_of("ann", "scan")))
  expect not is_allowed(
    "ann",
    :family,
    state => state.receipts.put("new", receipt_of("bo", "scan")),
  )
  expect not is_allowed("ann", :family, state => state.receipts.put("r", receipt_of("ann", "scan")))
}

test "only the bookkeeper or its uploader changes a receipt" {
  expect is_allowed("ann", :family, state => state.receipts.remove("r"))
  expect is_allowed("bea", :bookkeeper, state => state.receipts.remove("r"))
  expect not is_allowed("bo", :family, state => state.receipts.remove("r"))
  expect not is_allowed("al", :accountant, state => state.receipts.remove("r"))
  expect not is_allowed("al", :accountant, state => state.receipts.put("new", receipt_of("al", "")))
}

test "only the bookkeeper changes the ledger" {
  role = each(Role.all)
  is_bookkeeper = role == :bookkeeper
  expect is_allowed("ann", role, state => state.entries.put("new", entry_of(1))) == is_bookkeeper
  expect is_allowed("ann", role, state => state.ledger_text.put(1, "")) == is_bookkeeper
  expect is_allowed("ann", role, state => state.ledger_version += 1) == is_bookkeeper
}
