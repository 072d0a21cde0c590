// Matches receipts with the latest ledger. Nothing here links anything.
import ./matching { Charge, Proposal, Purchase }
import ./money { Cents }
import ./receipt { Receipt }
import ./state { State }

pub fn for_purchase(state: State, purchase: Purchase) -> List<Proposal> {
  matching.propose(purchase, charges_near(state, purchase))
}

pub fn for_receipt(state: State, receipt: Receipt) -> List<Proposal> {
  purchase = purchase_of(receipt) else return []

  // Only a decision can add to a link that's already there.
  var charges = charges_near(state, purchase)
  charges.retain(charge => not receipt.is_confirmed_for(charge.entry_id))
  matching.propose(purchase, charges)
}

// Returns none if the receipt is fully assigned.
fn purchase_of(receipt: Receipt) -> Purchase? {
  cents = try Cents.of(receipt.unassigned_cents())
  Purchase { date: receipt.details.date, merchant: receipt.details.merchant, cents }
}

fn charges_near(state: State, purchase: Purchase) -> List<Charge> {
  // Past either end of the calendar, the range is open.
  first = purchase.date.plus_days(-matching.days_before)
  last = purchase.date.plus_days(matching.days_after)
  var charges = List<Charge>()
  for row in state.entries_between(first, last) {
    (entry_id, entry) = (row.key(), row.value())
    unsupported_cents = Cents.of(entry.cents - state.supported_cents(entry_id)) else continue
    charges.push(Charge { entry_id, date: entry.date, payee: entry.payee, unsupported_cents })
  }

  charges
}
