// Proposes the entries that a receipt may be for. Nothing here links anything.
import json { Json }
import time
import ./link { Share }
import ./money { Cents }
import ./name { Name }
import ./subsets

// An entry, with the part of its spending that no receipt supports yet.
pub data Charge is Json { entry_id: Text, date: time.Date, payee: Text, unsupported_cents: Cents }

// What's to be matched: a receipt, with the part of its total that's still unassigned.
pub data Purchase { date: time.Date, merchant: Text, cents: Cents }

// From the most convincing to the least.
pub type Kind =
  | exact            // one charge, of that merchant and amount
  | several_charges  // charges of that merchant that add up to the amount
  | same_amount      // one charge of that amount, under another name
  | same_merchant    // one charge of that merchant, for another amount, as with a tip

// `links` can be confirmed as it is. `charges` describes its entries, in the same order.
pub data Proposal is Json { kind: Kind, links: List<Share>, charges: List<Charge> }

// A charge may be dated a little before its receipt, and an order may ship weeks after it.
pub const days_before = 5
pub const days_after = 30

// Half a match is offered only this close to the date.
const near_days = 5

const max_proposals = 5

// Returns the best proposals first. Within a kind, those nearest in date come first.
pub fn propose(purchase: Purchase, charges: [Charge]) -> List<Proposal> {
  merchant = Name(purchase.merchant)
  var found = List<(Kind, List<Charge>)>(), parts = List<Charge>()
  for charge in charges.sorted_by(it => (days_from(purchase, it).abs(), it.entry_id[..])) {
    days = days_from(purchase, charge)
    if days < -days_before or days > days_after { continue }

    // A name with no words, such as "76", matches only by its text.
    is_merchant = charge.payee == purchase.merchant or Name(charge.payee).resembles(merchant)
    if kind_of(is_merchant, charge.unsupported_cents == purchase.cents, days <= near_days)
        is some(kind) {
      found.push((kind, [charge]))
    }

    if is_merchant and charge.unsupported_cents < purchase.cents { parts.push(charge) }
  }

  parts.truncate(subsets.max_amounts)
  amounts = parts.map(part => part.unsupported_cents)
  for set in subsets.adding_up_to(purchase.cents, amounts, max_proposals) {
    found.push((:several_charges, set.map(at => parts[at])))
  }

  found.sort_by_int(((kind, _)) => Int(kind))
  found.first_items(max_proposals).map(((kind, chosen)) => proposal(kind, chosen, purchase.cents))
}

fn days_from(purchase: Purchase, charge: Charge) -> Int {
  time.days_between(purchase.date, charge.date)
}

table kind_of(is_merchant: Bool, is_amount: Bool, is_near: Bool) -> Kind? {
  true  | true  | _    => :exact
  false | true  | true => :same_amount
  true  | false | true => :same_merchant
  _     | _     | _    => none
}

fn proposal(kind: Kind, charges: [Charge], cents: Cents) -> Proposal {
  links =
    charges.map(it => Share { entry_id: it.entry_id, cents: min(it.unsupported_cents, cents) })
  Proposal { kind, links, charges }
}
