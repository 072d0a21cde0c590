// Matches receipts with the latest ledger. Nothing here links anything.
import ./ledger { Entry }
import ./link { Link }
import ./matching { Charge, Proposal, Purchase }
import ./money { Cents }
import ./receipt { Receipt }
import ./state { State }

pub fn for_purchase(state: State, purchase: Purchase) -> List<Proposal> {
  matching.propose(purchase, charges_near(state, purchase))
}

pub fn for_receipt(state: State, receipt: Receipt) -> List<Proposal> {
  purchase = purchase_of(receipt) else return []

  // Only a decision can add to a link that's already there.
  var charges = charges_near(state, purchase)
  charges.retain(charge => not receipt.is_confirmed_for(charge.entry_id))
  matching.propose(purchase, charges)
}

// Returns none if the receipt is fully assigned.
pub fn purchase_of(receipt: Receipt) -> Purchase? {
  cents = try Cents.of(receipt.unassigned_cents())
  Purchase { date: receipt.details.date, merchant: receipt.details.merchant, cents }
}

// A link that waits is matched as its entry was, for its own cents. Returns none if it's confirmed.
pub fn awaited_by(link: Link) -> Purchase? {
  former = try link.wait?.entry
  Purchase { date: former.date, merchant: former.payee, cents: link.cents }
}

// Returns what an entry's receipts leave of it, or none if that's nothing.
pub fn charge_of(state: State, take entry_id: Text, take entry: Entry) -> Charge? {
  unsupported_cents = try Cents.of(entry.cents - state.supported_cents(entry_id))
  Charge { entry_id, date: entry.date, payee: entry.payee, unsupported_cents }
}

fn charges_near(state: State, purchase: Purchase) -> List<Charge> {
  // Past either end of the calendar, the range is open.
  first = purchase.date.plus_days(-matching.days_before)
  last = purchase.date.plus_days(matching.days_after)
  var charges = List<Charge>()
  for row in state.entries_between(first, last) {
    charges.push(charge_of(state, row.key(), row.value()) else continue)
  }

  charges
}
