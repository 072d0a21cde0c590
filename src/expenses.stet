// What each posting of a saved entry spent. An exemption for an account needs that, and an Entry
// keeps only the sum.
import unicode
import ./declarations { Declarations }
import ./journal/prices { cost_of }
import ./ledger { Entry, Posting }
import ./money { Amount }

// A posting to an expense account. `cents` is none if its amount was left out. If one was, the
// others weren't needed to read the entry, so they too may be unreadable, or in another currency.
pub data Expense { account: Text, cents: Int? }

// `declared` has to be what the entry was read with.
pub fn expenses_of(entry: Entry, declared: Declarations) -> List<Expense> {
  expenses = entry.postings.filter(it => declared.is_expense(it.account))

  // As in `prices.amount_spent`, the other postings give the currency if they gave the sum.
  is_stated = expenses.all(it => not it.amount.is_empty())
  basis = entry.postings.first_where(it => declared.is_expense(it.account) == is_stated)
  currency = if basis is some(posting) { saved_cost(posting)?.currency } else { none }
  expenses.map(posting => {
    amount = saved_cost(posting)
    cents = if amount?.currency == currency { amount?.cents } else { none }
    Expense { account: posting.account, cents }
  })
}

// A standard spelling has no decimal comma, so this needs no declarations. The currency is in NFC.
fn saved_cost(posting: Posting) -> Amount? {
  amount = cost_of(posting.amount, Declarations {}) catch _ { return none }
  Amount { currency: unicode.nfc(amount.currency), cents: amount.cents }
}
