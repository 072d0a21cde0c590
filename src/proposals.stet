// Matches receipts with the latest ledger. Nothing here links anything.
import ./exact
import ./ledger { Entry }
import ./link { Link, Share }
import ./matching { Charge, Proposal, Purchase }
import ./money { Cents }
import ./receipt { Receipt }
import ./state { State }

pub fn for_purchase(state: State, purchase: Purchase) -> List<Proposal> {
  matching.propose(purchase, charges_near(state, purchase))
}

pub fn for_receipt(state: State, receipt: Receipt) -> List<Proposal> {
  purchase = purchase_of(receipt) else return []

  // Only a decision can add to a link that's already there.
  var charges = charges_near(state, purchase)
  charges.retain(charge => not receipt.is_confirmed_for(charge.entry_id))
  matching.propose(purchase, charges)
}

// Returns none if the receipt is fully assigned.
fn purchase_of(receipt: Receipt) -> Purchase? {
  cents = try Cents.of(receipt.unassigned_cents())
  Purchase { date: receipt.details.date, merchant: receipt.details.merchant, cents }
}

// A link that waits is matched as its entry was, for its own cents. Returns none if it's confirmed.
pub fn awaited_by(link: Link) -> Purchase? {
  former = try link.wait?.entry
  Purchase { date: former.date, merchant: former.payee, cents: link.cents }
}

fn charges_near(state: State, purchase: Purchase) -> List<Charge> {
  // Past either end of the calendar, the range is open.
  first = purchase.date.plus_days(-matching.days_before)
  last = purchase.date.plus_days(matching.days_after)
  var charges = List<Charge>()
  for row in state.entries_between(first, last) {
    (entry_id, entry) = (row.key(), row.value())
    unsupported_cents = Cents.of(entry.cents - state.supported_cents(entry_id)) else continue
    charges.push(Charge { entry_id, date: entry.date, payee: entry.payee, unsupported_cents })
  }

  charges
}

// ## Many receipts at once

// Returns the link of each receipt's `exact` proposal, if it has just one. They have to be unused.
pub fn only_exact(state: State, receipts: [Receipt]) -> List<Share?> {
  purchases = exact.Index(receipts.map(it => purchase_of(it) else panic("the receipt is unused")))
  var found = List.filled(receipts.size, List<Share>())
  for row in state.entries.all() {
    entry_id = row.key()
    charge = left_of(state, entry_id, row.value()) else continue
    purchases.each_purchase_for(charge, at => {
      // Two are enough to leave it.
      if found[at].size < 2 and not receipts[at].is_confirmed_for(entry_id) {
        found[at].push(Share { entry_id, cents: charge.cents })
      }
    })
  }

  found.map(shares => if shares is [only] { some(only) } else { none })
}

// Returns those of these entries that are an `exact` match for more than one of all the receipts,
// by its unassigned cents or by a link that waits. Receipts have to leave some of each entry.
pub fn contested(state: State, entry_ids: Set<Text>) -> Set<Text> {
  ids = entry_ids.keys()
  charges = exact.Index(ids.map(id => {
    left_of(state, id, state.entries.get(id) else panic("the entry is in the ledger"))
      else panic("some of the entry is left")
  }))

  var claimants = List.filled(ids.size, Claimants {})
  for row in state.receipts.all_by(it => it.unused) {
    (receipt_id, receipt) = (row.key(), row.value())
    charges.each_charge_for(purchase_of(receipt) else continue, at => {
      if not receipt.is_confirmed_for(ids[at]) { claimants[at].add(receipt_id) }
    })
  }

  for purchase, waiting in waiting_purchases(state) {
    charges.each_charge_for(purchase, at => {
      for receipt_id in waiting.ids { claimants[at].add(receipt_id) }
    })
  }

  var found = Set<Text>()
  for at, id in ids {
    if claimants[at].ids.size > 1 { found.add(id) }
  }

  found
}

// The first two receipts that want something, which is enough to tell that it's contested.
data Claimants { ids: List<Text> = [] }

fn Claimants.add(edit self, receipt_id: Str) {
  if @ids.size < 2 and not @ids.has(receipt_id) { @ids.push(receipt_id) }
}

// Many links may wait for one entry, and its payee may be long, so each purchase is listed once.
fn waiting_purchases(state: State) -> Map<Purchase, Claimants> {
  var found = Map<Purchase, Claimants>()
  for row in state.receipts.all_by(it => it.undecided) {
    for link in row.value().links {
      found.get_or_insert(awaited_by(link) else continue, Claimants {}).add(row.key())
    }
  }

  found
}

// Returns what an entry's receipts leave of it, or none if that's nothing.
fn left_of(state: State, entry_id: Str, entry: Entry) -> Purchase? {
  cents = try Cents.of(entry.cents - state.supported_cents(entry_id))
  Purchase { date: entry.date, merchant: entry.payee, cents }
}
