// Helpers for the tests that work on a State directly. Those that run the server use
// household.tests.
import time
import server/attachments { fake_file }
import server/saved_state { Tx }
import ./access { Role }
import ./books
import ./journal
import ./ledger { Entry, Ledger }
import ./link { Share }
import ./receipt { Details, Receipt, Upload }
import ./state { State }
import ./upload

pub const day = time.Date { year: 2027, month: 1, day: 5 }

// ## Receipts

// `contents` are its file's.
pub fn new_receipt(
  contents: Str,
  total_cents: Int,
  merchant: Str = "Shop",
  date: time.Date = day,
  member_id: Str = "ann",
) -> Receipt {
  uploaded = Upload { member_id, file: fake_file(contents), media_type: "image/png" }
  Receipt(uploaded, Details { date, merchant: Text(merchant), total_cents })
}

// Adds a receipt with its entry's date and payee, and links all but `unassigned` of its cents.
pub fn put_linked_receipt(edit state: State, id: Str, share: Share, unassigned: Int = 0) {
  entry = state.entry_to_assign(share.entry_id)
  state.receipts.put(id, new_receipt(id, share.cents + unassigned, entry.payee, entry.date))
  _ = books.confirm(edit state, id, [share])
}

// ## Ledgers
// These take every step that the route does, and expect that the store's rules allow the change.

pub fn upload_text(edit state: State, text: Str) { save(edit state, text, journal.read(text)) }

// This is for entries that were drawn, and have no text.
pub fn upload_entries(edit state: State, entries: [Entry]) {
  save(edit state, "", Ledger { entries: ledger.identify(entries), non_spending: Set() })
}

fn save(edit state: State, text: Str, latest: Ledger) {
  before = copy state
  var tx = bookkeepers_tx()
  upload.carry_out(edit state, text, upload.plan_for(before, text, latest), edit tx)
  saved_state.run_rules(before, state, edit tx)
  expect tx.broken_rule is none and state.entries.all().to_map() == latest.entries
}

pub fn bookkeepers_tx() -> Tx {
  saved_state.fake_tx("bea", Moment.epoch(), Role.bookkeeper.level)
}
