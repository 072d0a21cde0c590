// Confirms the matches that need no choosing.
import json { Json }
import time
import ./books { links_of }
import ./link { Link, Share }
import ./money { Cents }
import ./name { Name }
import ./proposals
import ./receipt { Receipt }
import ./state { State }

pub data Match is Json { receipt_id: Text, entry_id: Text, cents: Cents }

// `left` counts the receipts that were looked at, and got no link.
pub data Outcome is Json { confirmed: List<Match>, left: Int }

// Links each unused receipt of the period that has an obvious match.
// If this fails, the change has to be dropped, as `database.write` does.
pub fn confirm(edit state: State, first: time.Date?, last: time.Date?) -> Outcome {
  claim if (old state).has_fitting_links() { state.has_fitting_links() }
  claim if succeeds { adds_just(old state, state, result.confirmed) }
  claim keeps_uploads(old state, state)

  receipts = state.unused_between(first, last)
  matches = matches_for(state, receipts)
  for done, Match { receipt_id, entry_id, cents } in matches {
    invariant adds_just(old state, state, matches[..done])
    invariant keeps_uploads(old state, state)

    _ = books.confirm(edit state, receipt_id, [Share { entry_id, cents }])
  }

  Outcome { confirmed: matches, left: receipts.size - matches.size }
}

// Every receipt has the links that it had, confirmed or waiting, and then just those that are
// listed.
spec fn adds_just(before: State, after: State, matches: [Match]) -> Bool {
  every id: Text {
    links_of(after, id)
      == links_of(before, id) + matches
        .filter(it => it.receipt_id == id)
        .map(it => Link { entry_id: it.entry_id, cents: it.cents })
  }
}

// No receipt is added or removed, and each has the file and the uploader that it had.
spec fn keeps_uploads(before: State, after: State) -> Bool {
  every id: Text {
    after.receipts.row(id)?.upload == before.receipts.row(id)?.upload
  }
}

// Returns the matches in the order of their receipts.
fn matches_for(state: State, receipts: [(Text, Receipt)]) -> List<Match> {
  var matches = List<Match>()
  shares = proposals.only_exact(state, receipts.map(((_, receipt)) => receipt))
  for at, (receipt_id, receipt) in receipts {
    if receipt.links.size >= books.max_links { continue }
    Share { entry_id, cents } = shares[at] else continue
    entry = state.entries.get(entry_id) else panic("a proposal is for an entry in the ledger")
    if not is_one_merchant(receipt.details.merchant, entry.payee) { continue }
    matches.push(Match { receipt_id, entry_id, cents })
  }

  // An exact match takes all that's left of its entry, so if another receipt could have that, a
  // person has to choose. The period has no say in this.
  contested = proposals.contested(state, Set.of(matches.map(it => it.entry_id)))
  matches.filter(it => not contested.has(it.entry_id))
}

// Nobody looks at these links, so the names have to agree as they do when an upload moves one.
fn is_one_merchant(merchant: Str, payee: Str) -> Bool {
  payee == merchant or Name(payee).is_respelling_of(Name(merchant))
}
