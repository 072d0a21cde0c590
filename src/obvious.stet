// Confirms the matches that need no choosing.
import json { Json }
import time
import ./books { links_of }
import ./exact { ChargeIndex, PurchaseIndex }
import ./link { Link, Share }
import ./matching { Purchase }
import ./money { Cents }
import ./name { Name }
import ./proposals { awaited_by, charge_of, purchase_of }
import ./receipt { Receipt }
import ./state { State }

pub data Match is Json { receipt_id: Text, entry_id: Text, cents: Cents }

// `left` counts the receipts that were looked at, and got no link.
pub data Outcome is Json { confirmed: List<Match>, left: Int }

// Links each unused receipt of the period that has an obvious match.
// If this fails, the change has to be dropped, as `database.write` does.
pub fn confirm(edit state: State, first: time.Date?, last: time.Date?) -> Outcome {
  claim if (old state).has_fitting_links() { state.has_fitting_links() }
  claim if succeeds { adds_just(old state, state, result.confirmed) }
  claim keeps_uploads(old state, state)

  receipts = state.unused_between(first, last)
  matches = matches_for(state, receipts)
  for done, Match { receipt_id, entry_id, cents } in matches {
    invariant adds_just(old state, state, matches[..done])
    invariant keeps_uploads(old state, state)

    _ = books.confirm(edit state, receipt_id, [Share { entry_id, cents }])
  }

  Outcome { confirmed: matches, left: receipts.size - matches.size }
}

// Every receipt has the links that it had, confirmed or waiting, and then just those that are
// listed.
spec fn adds_just(before: State, after: State, matches: [Match]) -> Bool {
  every id: Text {
    links_of(after, id)
      == links_of(before, id) + matches
        .filter(it => it.receipt_id == id)
        .map(it => Link { entry_id: it.entry_id, cents: it.cents })
  }
}

// No receipt is added or removed, and each has the file and the uploader that it had.
spec fn keeps_uploads(before: State, after: State) -> Bool {
  every id: Text {
    after.receipts.row(id)?.upload == before.receipts.row(id)?.upload
  }
}

// Returns the matches in the order of their receipts.
fn matches_for(state: State, receipts: [(Text, Receipt)]) -> List<Match> {
  var matches = List<Match>()
  shares = only_exact(state, receipts.map(((_, receipt)) => receipt))
  for at, (receipt_id, receipt) in receipts {
    if receipt.links.size >= books.max_links { continue }
    Share { entry_id, cents } = shares[at] else continue
    entry = state.entries.get(entry_id) else panic("a proposal is for an entry in the ledger")
    if not is_one_merchant(receipt.details.merchant, entry.payee) { continue }
    matches.push(Match { receipt_id, entry_id, cents })
  }

  // An exact match takes all that's left of its entry, so if another receipt could have that, a
  // person has to choose. The period has no say in this.
  contested = contested_among(state, Set.of(matches.map(it => it.entry_id)))
  matches.filter(it => not contested.has(it.entry_id))
}

// Nobody looks at these links, so the names have to agree as they do when an upload moves one.
// A name with no words, such as "76", agrees only by its text.
fn is_one_merchant(merchant: Str, payee: Str) -> Bool {
  payee == merchant or Name(payee).is_respelling_of(Name(merchant))
}

// ## Finding exact matches

// Returns the link of each receipt's `exact` proposal, if it has just one. They have to be unused.
fn only_exact(state: State, receipts: [Receipt]) -> List<Share?> {
  purchases = PurchaseIndex(receipts.map(it => purchase_of(it) else panic("the receipt is unused")))
  var found = List.filled(receipts.size, List<Share>())
  for row in state.entries.all() {
    charge = charge_of(state, row.key(), row.value()) else continue
    entry_id = charge.entry_id
    purchases.each_match(charge, at => {
      // Two are enough to leave it.
      if found[at].size < 2 and not receipts[at].is_confirmed_for(entry_id) {
        found[at].push(Share { entry_id, cents: charge.unsupported_cents })
      }
    })
  }

  found.map(shares => if shares is [only] { some(only) } else { none })
}

// Returns those of these entries that are an `exact` match for more than one of all the receipts,
// by its unassigned cents or by a link that waits. Receipts have to leave some of each entry.
fn contested_among(state: State, entry_ids: Set<Text>) -> Set<Text> {
  ids = entry_ids.keys()
  charges = ChargeIndex(ids.map(id => {
    charge_of(state, id, state.entries.get(id) else panic("the entry is in the ledger"))
      else panic("some of the entry is left")
  }))

  var claimants = List.filled(ids.size, Claimants {})
  for row in state.receipts.all_by(it => it.unused) {
    (receipt_id, receipt) = (row.key(), row.value())
    charges.each_match(purchase_of(receipt) else continue, at => {
      if not receipt.is_confirmed_for(ids[at]) { claimants[at].add(receipt_id) }
    })
  }

  for purchase, waiting in waiting_purchases(state) {
    charges.each_match(purchase, at => {
      for receipt_id in waiting.ids { claimants[at].add(receipt_id) }
    })
  }

  var found = Set<Text>()
  for at, id in ids {
    if claimants[at].ids.size > 1 { found.add(id) }
  }

  found
}

// The first two receipts that want something, which is enough to tell that it's contested.
data Claimants { ids: List<Text> = [] }

fn Claimants.add(edit self, receipt_id: Str) {
  if @ids.size < 2 and not @ids.has(receipt_id) { @ids.push(receipt_id) }
}

// Many links may wait for one entry, and its payee may be long, so each purchase is listed once.
fn waiting_purchases(state: State) -> Map<Purchase, Claimants> {
  var found = Map<Purchase, Claimants>()
  for row in state.receipts.all_by(it => it.undecided) {
    for link in row.value().links {
      found.get_or_insert(awaited_by(link) else continue, Claimants {}).add(row.key())
    }
  }

  found
}
