// The changes that the bookkeeper makes to the State.
part proofs/books, proofs/fitting

import error
import ./ledger { Entries, Entry, Ledger }
import ./link { Departure, Fate, Link, Share }
import ./money { Cents }
import ./receipt { Receipt, has_waiting }
import ./revision { Revision }
import ./state { State }
import ./successor_rules {
  are_apart, as_edit, is_best_edit, is_best_split, is_beyond_doubt, successors_in,
}
import ./waivers

// Works out what replacing this state's ledger with this one would change.
pub fn revision_to(state: State, latest: Ledger) -> Revision {
  claim follows_from(state, result) and identical(result.after, latest.entries)

  revision.compare(state.entries.all().to_map(), latest.entries, latest.non_spending)
}

// `revision` has to have been worked out from this state's entries.
pub fn replace_ledger(edit state: State, text: Str, revision: Revision) {
  claim keeps_receipts(old state, state)
  claim if revision.departures.is_empty() and revision.written.is_empty() {
    identical(state.receipts, old state.receipts)
  }

  // The new ledger is saved, and the links fit it, whatever it says.
  claim if follows_from(old state, revision) {
    has_entries(state, revision.after)
      and (state.has_fitting_links() or not (old state).has_fitting_links())
  }

  // Every receipt gets the verdict on each entry that it was linked to.
  claim passes_on(old state, state, revision)

  // If an entry has two equally good successors, every link to it waits.
  claim if revision.is_sound() { ties_wait(old state, state, revision) }

  spec start = state
  carry_links(edit state, revision)
  state.ledger_version += 1
  state.ledger_text.clear()
  state.ledger_text.put(state.ledger_version, text)
  write_entries(edit state, revision)
  prove if follows_from(start, revision) { has_entries(state, revision.after) }
  prove if follows_from(start, revision) and start.has_fitting_links() {
    state.has_fitting_links()
  } by {
    prove is_carried(start, state, revision)
    carried_links_fit(start, state, revision)
  }

  resume_links(edit state, revision)
  prove passes_on(start, state, revision)
  proof verdicts_make_ties_wait(start, state, revision)
}

spec fn follows_from(state: State, revision: Revision) -> Bool {
  revision.is_sound() and has_entries(state, revision.before)
}

spec fn has_entries(state: State, entries: Entries) -> Bool {
  every id: Text { state.entries.row(id) == entries.get(id) }
}

pub spec fn links_of(state: State, id: Text) -> [Link] {
  if state.receipts.row(id) is some(receipt) { receipt.links } else { [] }
}

// Each receipt has the links that its old ones were to become.
spec fn passes_on(before: State, after: State, revision: Revision) -> Bool {
  every id: Text {
    every link in links_of(before, id) {
      every now in outcome(link, before, revision) { now.is_kept_in(links_of(after, id)) }
    }
  }
}

spec fn outcome(link: Link, state: State, revision: Revision) -> [Link] {
  if link.wait is none and revision.departures.get(link.entry_id) is some(departure) {
    link.under(departure.verdict(state.support(link.entry_id)))
  } else {
    [link]
  }
}

spec fn ties_wait(before: State, after: State, revision: Revision) -> Bool {
  every id: Text {
    every link in links_of(before, id) {
      if link.wait is none and is_tied(link.entry_id, revision) {
        has_waiting(links_of(after, id), link)
      }
    }
  }
}

// The entry was edited, and has two successors that nothing beats. Nor was it clearly split, which
// is the one way that both could be right.
spec fn is_tied(entry_id: Text, revision: Revision) -> Bool {
  was = revision.before.get(entry_id) else return false
  arrived = revision.arrived
  not revision.keeps(entry_id)
    and (every ids: List<Text> { not is_best_split(was, ids, arrived) })
    and any first, one in arrived {
      any second, other in arrived {
        first != second and is_unbeaten(was, one, arrived) and is_unbeaten(was, other, arrived)
      }
    }
}

spec fn is_unbeaten(was: Entry, now: Entry, arrived: Entries) -> Bool {
  as_edit(was, now) is some(distance) and every _, other in arrived {
    if as_edit(was, other) is some(rival) { not rival.beats(distance) }
  }
}

// Both have the same receipts, with the same details and as much assigned.
pub spec fn keeps_receipts(before: State, after: State) -> Bool {
  every id: Text {
    match (before.receipts.row(id), after.receipts.row(id)) {
      (some(was), some(now)) => now.details == was.details
        and now.upload == was.upload
        and now.links.sum(link => link.cents) == was.links.sum(link => link.cents)
      (none, none) => true
      else => false
    }
  }
}

fn carry_links(edit state: State, revision: Revision) {
  claim keeps_receipts(old state, state)
  claim if revision.departures.is_empty() { identical(state.receipts, old state.receipts) }
  claim identical(state, State { ..old state, receipts: state.receipts })
  claim is_carried(old state, state, revision)

  spec start = state
  (verdicts, affected) = verdicts_on(state, revision)
  for id in affected {
    invariant every other: Text {
      links_of(state, other)
        == if affected.has(other) and not _rest.has(other) {
          carried_by(links_of(start, other), verdicts)
        } else {
          links_of(start, other)
        }
    }

    _ = state.receipts.update(id, receipt => receipt.follow(verdicts))
  }

  prove every id: Text {
    links_of(state, id) == outcomes(links_of(start, id), start, revision)
  } by {
    verdicts_suffice(start, revision, verdicts, affected, id)
  }
}

// Returns the verdict on each departed entry that has links, and the receipts that hold those.
fn verdicts_on(state: State, revision: Revision) -> (Map<Text, Departure>, Set<Text>) {
  claim if revision.departures.is_empty() { result.1.is_empty() }
  claim every entry_id: Text { has_verdict(entry_id, state, revision, result.0, result.1) }

  var verdicts = Map<Text, Departure>(), affected = Set<Text>()
  for entry_id, departure in revision.departures {
    invariant if revision.departures.is_empty() { affected.is_empty() }
    invariant every other: Text {
      if _rest.has(other) {
        not verdicts.has(other)
      } else {
        has_verdict(other, state, revision, verdicts, affected)
      }
    }

    ids = state.receipts_linked_to(entry_id)
    prove every id: Text { ids.has(id) == is_linked(state, id, entry_id) }
    if ids.is_empty() { continue }
    verdicts[entry_id] = departure.for_links(state.count_support_from(ids, entry_id))
    affected.extend(ids)
  }

  (verdicts, affected)
}

fn write_entries(edit state: State, revision: Revision) {
  claim identical(state, State { ..old state, entries: state.entries })
  claim every id: Text {
    state.entries.row(id)
      == if revision.written.has(id) {
        revision.written.get(id)
      } else if revision.removed.has(id) {
        none
      } else {
        (old state).entries.row(id)
      }
  }

  for id in revision.removed { state.entries.remove(id) }
  for id, entry in revision.written { state.entries.put(id, entry) }
}

// This undoes the damage of uploading the wrong file, which would otherwise take a decision for
// every link.
fn resume_links(edit state: State, revision: Revision) {
  claim keeps_receipts(old state, state)
  claim if revision.written.is_empty() { identical(state.receipts, old state.receipts) }
  claim keeps_settled(old state, state)
  claim identical(state.entries, old state.entries)
  claim if (old state).has_fitting_links() { state.has_fitting_links() }

  for id, entry in revision.written { resume_links_to(edit state, id, entry.copies) }
}

fn resume_links_to(edit state: State, entry_id: Str, copies: Int) {
  claim keeps_receipts(old state, state)
  claim keeps_settled(old state, state)
  claim identical(state, State { ..old state, receipts: state.receipts })
  claim if (old state).has_fitting_links() { state.has_fitting_links() }

  ids = state.receipts.all_with_key(it => it.awaited, entry_id).keys()
  if ids.is_empty() { return }
  entry = state.entries.get(entry_id) else return
  var room = entry.cents - state.count_support(entry_id)
  for id in ids {
    invariant keeps_receipts(old state, state)
    invariant keeps_settled(old state, state)
    invariant room == state.spent(entry_id) - state.support(entry_id)
    invariant if (old state).has_fitting_links() { state.has_fitting_links() }

    _ = state.receipts.update(id, receipt => { room -= receipt.resume(entry_id, copies, room) })
  }
}

// Every change to a receipt rewrites all of its links.
pub const max_links = 100

// Adds all of the links, or fails and adds none.
pub fn confirm(edit state: State, receipt_id: Str, shares: [Share]) -> Receipt {
  claim if (old state).has_fitting_links() { state.has_fitting_links() }
  claim every id: Text {
    links_of(state, id)
      == if succeeds and id == receipt_id {
        links_of(old state, id) + as_links(shares)
      } else {
        links_of(old state, id)
      }
  }

  var receipt = error.found(state.receipts.get(receipt_id))
  for done, share in shares {
    invariant adds_only_what_fits(state, receipt_id, receipt)
    invariant receipt.links == links_of(state, receipt_id) + as_links(shares[..done])

    assign(state, edit receipt, share)
  }

  state.receipts.put(receipt_id, receipt)
  for share in shares { waivers.give_way(edit state, share.entry_id) }
  receipt
}

spec fn as_links(shares: [Share]) -> [Link] {
  shares.map(share => Link { entry_id: share.entry_id, cents: share.cents })
}

// Replaces a link that waits with confirmed ones. What they don't use goes back to the receipt.
// If this fails, the change has to be dropped, as `database.write` does.
pub fn decide(edit state: State, receipt_id: Str, entry_id: Str, shares: [Share]) -> Receipt {
  claim if (old state).has_fitting_links() { state.has_fitting_links() }

  var receipt = error.found(state.receipts.get(receipt_id))
  if not receipt.unlink(entry_id, waiting: true) { fail error.not_found() }
  state.receipts.put(receipt_id, receipt)
  for share in shares {
    // The receipt may already be linked there, as when two of its entries were merged.
    linked = receipt.confirmed_cents(share.entry_id)
    if linked > 0 { unlink(edit state, receipt_id, share.entry_id) }
    cents = Cents.of(linked + share.cents) else fail over_total()
    receipt = confirm(edit state, receipt_id, [Share { ..share, cents }])
  }

  receipt
}

fn assign(state: State, edit receipt: Receipt, share: Share) {
  // It's refused only for one of these reasons.
  claim succeeds
    == (not (old receipt).is_confirmed_for(share.entry_id)
      and (old receipt).links.size < 100
      and state.support(share.entry_id) + share.cents <= state.spent(share.entry_id)
      and (old receipt).links.sum(link => link.cents) + share.cents
        <= (old receipt).details.total_cents)
  claim every entry_id: Text {
    if succeeds {
      receipt.cents_for(entry_id)
        == if entry_id == share.entry_id { share.cents } else { (old receipt).cents_for(entry_id) }
    }
  }

  claim if succeeds { receipt.links == (old receipt).links + as_links([share]) }

  entry = state.entry_to_assign(share.entry_id)

  // This also keeps one request from counting twice on the same unsupported cents.
  if receipt.is_confirmed_for(share.entry_id) {
    fail error.conflict("the receipt is already linked to that entry", code: "already_linked")
  }

  if receipt.links.size >= max_links {
    fail error.conflict("a receipt may have {max_links} links", code: "too_many_links")
  }

  unsupported = entry.cents - state.count_support(share.entry_id)
  if share.cents > unsupported {
    fail error.conflict(
      "the entry has room for {unsupported} cents from this receipt",
      code: "over_entry",
    )
  }

  if not receipt.assign(share) { fail over_total() }
}

fn over_total() -> error.Error {
  error.conflict("that would assign more than the receipt's total", code: "over_total")
}

pub fn unlink(edit state: State, receipt_id: Str, entry_id: Str) {
  claim if (old state).has_fitting_links() { state.has_fitting_links() }
  claim every id: Text {
    every link in links_of(old state, id) {
      links_of(state, id).has(link)
        or (id == receipt_id and link.entry_id == entry_id and not link.is_waiting())
    }
  }

  var receipt = error.found(state.receipts.get(receipt_id))
  if not receipt.unlink(entry_id, waiting: false) { fail error.not_found() }
  state.receipts.put(receipt_id, receipt)
}
