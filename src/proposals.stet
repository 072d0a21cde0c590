// Matches receipts with the latest ledger. Nothing here links anything.
import ./link { Share }
import ./matching { Charge, Proposal, Purchase }
import ./money { Cents }
import ./name { Directory, Name }
import ./receipt { Receipt }
import ./state { State }

pub fn for_purchase(state: State, purchase: Purchase) -> List<Proposal> {
  matching.propose(purchase, charges_near(state, purchase))
}

pub fn for_receipt(state: State, receipt: Receipt) -> List<Proposal> {
  purchase = purchase_of(receipt) else return []

  // Only a decision can add to a link that's already there.
  var charges = charges_near(state, purchase)
  charges.retain(charge => not receipt.is_confirmed_for(charge.entry_id))
  matching.propose(purchase, charges)
}

// Returns none if the receipt is fully assigned.
fn purchase_of(receipt: Receipt) -> Purchase? {
  cents = try Cents.of(receipt.unassigned_cents())
  Purchase { date: receipt.details.date, merchant: receipt.details.merchant, cents }
}

fn charges_near(state: State, purchase: Purchase) -> List<Charge> {
  // Past either end of the calendar, the range is open.
  first = purchase.date.plus_days(-matching.days_before)
  last = purchase.date.plus_days(matching.days_after)
  var charges = List<Charge>()
  for row in state.entries_between(first, last) {
    (entry_id, entry) = (row.key(), row.value())
    unsupported_cents = Cents.of(entry.cents - state.supported_cents(entry_id)) else continue
    charges.push(Charge { entry_id, date: entry.date, payee: entry.payee, unsupported_cents })
  }

  charges
}

// Returns the link of each receipt's `exact` proposal, if it has just one. Asking `for_receipt`
// takes minutes for 1,000 receipts, so this walks the ledger once. The two have to agree.
pub fn only_exact(state: State, receipts: [Receipt]) -> List<Share?> {
  // In this order, the receipts that an entry suits by amount and date are next to each other.
  keys = receipts.map(it => (it.unassigned_cents(), it.details.date.day_number()))
  order = List.filled_by(receipts.size, at => at).sorted_by(at => keys[at])
  merchants = Directory(order.map(at => Name(receipts[at].details.merchant)))

  var found = List.filled(receipts.size, List<Share>())
  for row in state.entries.all() {
    (entry_id, entry) = (row.key(), row.value())
    cents = Cents.of(entry.cents - state.supported_cents(entry_id)) else continue
    day = entry.date.day_number()
    start = order.partition_point(at => keys[at] < (cents, day - matching.days_after))
    end = order.partition_point(at => keys[at] <= (cents, day + matching.days_before))
    if start == end { continue }

    resembles = merchants.resembling(Name(entry.payee), start, end)
    for i, at in order[start..end] {
      if found[at].size > 1 { continue }  // Two are enough to leave it.
      is_merchant = resembles[i] or receipts[at].details.merchant == entry.payee
      if is_merchant and not receipts[at].is_confirmed_for(entry_id) {
        found[at].push(Share { entry_id, cents })
      }
    }
  }

  found.map(shares => if shares is [only] { some(only) } else { none })
}
