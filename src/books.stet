// The changes that the bookkeeper makes to the State.
import error
import ./link { Departure, Share }
import ./receipt { Receipt }
import ./revision { Revision }
import ./state { State }

// `revision` has to have been worked out from this state's entries.
pub fn replace_ledger(edit state: State, text: Str, revision: Revision) {
  claim keeps_receipts(old state, state)
  claim if revision.departures.is_empty() and revision.written.is_empty() {
    identical(state.receipts, old state.receipts)
  }

  carry_links(edit state, revision)
  state.ledger_version += 1
  state.ledger_text.clear()
  state.ledger_text.put(state.ledger_version, text)
  for id in revision.removed { state.entries.remove(id) }
  for id, entry in revision.written { state.entries.put(id, entry) }
  resume_links(edit state, revision)
}

// Both have the same receipts, with the same details and as much assigned.
spec fn keeps_receipts(before: State, after: State) -> Bool {
  every id: Text {
    match (before.receipts.row(id), after.receipts.row(id)) {
      (some(was), some(now)) => now.details == was.details
        and now.upload == was.upload
        and now.links.sum(link => link.cents) == was.links.sum(link => link.cents)
      (none, none) => true
      else => false
    }
  }
}

fn carry_links(edit state: State, revision: Revision) {
  claim keeps_receipts(old state, state)
  claim if revision.departures.is_empty() { identical(state.receipts, old state.receipts) }

  var departures = Map<Text, Departure>(), affected = Set<Text>()
  for entry_id, departure in revision.departures {
    supported = state.supported_cents(entry_id)
    if supported == 0 { continue }
    departures[entry_id] = departure.for_links(supported)
    affected.extend(state.receipts_linked_to(entry_id))
  }

  for id in affected {
    _ = state.receipts.update(id, receipt => receipt.follow(departures))
  }
}

// This undoes the damage of uploading the wrong file, which would otherwise take a decision for
// every link.
fn resume_links(edit state: State, revision: Revision) {
  claim keeps_receipts(old state, state)
  claim if revision.written.is_empty() { identical(state.receipts, old state.receipts) }

  for entry_id, entry in revision.written {
    for id in state.receipts.all_with_key(it => it.awaited, entry_id).keys() {
      room = entry.cents - state.supported_cents(entry_id)
      _ = state.receipts.update(id, receipt => receipt.resume(entry_id, entry.copies, room))
    }
  }
}

// Every change to a receipt rewrites all of its links.
const max_links = 100

// Adds all of the links, or fails and adds none.
pub fn confirm(edit state: State, receipt_id: Str, shares: [Share]) -> Receipt {
  var receipt = error.found(state.receipts.get(receipt_id))
  for share in shares { assign(state, edit receipt, share) }
  state.receipts.put(receipt_id, receipt)
  receipt
}

// Replaces a link that waits with confirmed ones. What they don't use goes back to the receipt.
pub fn decide(edit state: State, receipt_id: Str, entry_id: Str, shares: [Share]) -> Receipt {
  var receipt = error.found(state.receipts.get(receipt_id))
  if not receipt.unlink(entry_id, waiting: true) { fail error.not_found() }
  for share in shares { assign(state, edit receipt, share) }
  state.receipts.put(receipt_id, receipt)
  receipt
}

fn assign(state: State, edit receipt: Receipt, share: Share) {
  entry = state.entries.get(share.entry_id)
    else fail error.conflict("the latest ledger has no such entry", code: "no_such_entry")

  // This also keeps one request from counting twice on the same unsupported cents.
  if receipt.is_confirmed_for(share.entry_id) {
    fail error.conflict("the receipt is already linked to that entry", code: "already_linked")
  }

  if receipt.links.size >= max_links {
    fail error.conflict("a receipt may have {max_links} links", code: "too_many_links")
  }

  unsupported = entry.cents - state.supported_cents(share.entry_id)
  if share.cents > unsupported {
    fail error.conflict("the entry has {unsupported} unsupported cents", code: "over_entry")
  }

  if not receipt.assign(share) {
    fail error.conflict("that would assign more than the receipt's total", code: "over_total")
  }
}

pub fn unlink(edit state: State, receipt_id: Str, entry_id: Str) {
  var receipt = error.found(state.receipts.get(receipt_id))
  if not receipt.unlink(entry_id, waiting: false) { fail error.not_found() }
  state.receipts.put(receipt_id, receipt)
}
