// Works out which exemptions apply to an entry, and how much of its spending they cover.
import unicode
import ./declarations { Declarations }
import ./exemption { Exemption }
import ./expenses { Expense, expenses_of }
import ./finder { Finder }
import ./folding
import ./journal/drafts { max_payee_bytes }
import ./ledger { Entry }
import ./letters { continues_letter }

// All of the exemptions, ready to be tried on many entries. `payees` has a phrase for each, and
// `accounts` has each one's account in NFC.
pub type Policy {
  exemptions: List<Exemption>,
  payees: Finder,
  accounts: List<Text?>,
  declared: Declarations,
}

// `read_declared` gives what the entries were read with. That may be slow, so it's called only if
// accounts matter.
pub fn Policy.new(take exemptions: List<Exemption>, read_declared: fn() -> Declarations) -> Policy {
  payees = Finder(exemptions.map(it => phrase_of(it)))
  accounts = exemptions.map(it => it.account.map(account => unicode.nfc(account)))
  has_accounts = accounts.any(it => it is not none)
  Policy {
    exemptions,
    payees,
    accounts,
    declared: if has_accounts { read_declared() } else { Declarations {} },
  }
}

// Folding at most triples a payee's size. A longer phrase can't be found, so it's left out.
fn phrase_of(exemption: Exemption) -> Text {
  phrase = folding.for_exemption(exemption.payee else "")
  if phrase.size > 3 * max_payee_bytes { "" } else { phrase }
}

// `applied` has the positions of the exemptions that apply. With refunds among the postings,
// `cents` may be below zero, or above what the entry spent.
pub data Coverage { applied: List<Size> = [], cents: Int = 0 }

// `supported` is the sum of the entry's confirmed links.
pub fn Policy.coverage_of(self, entry: Entry, supported: Int) -> Coverage {
  if @exemptions.is_empty() { return Coverage {} }
  has_payee = @payees.find_in(folding.for_exemption(entry.payee), next => continues_letter(next))
  expenses = expenses_by_account(entry, @declared)
  var applied = List<Size>(), is_covered = List.filled(expenses.size, false), is_whole = false
  for at, exemption in @exemptions {
    if not exemption.allows_amounts(entry.cents, supported) { continue }
    if exemption.payee is not none and not has_payee[at] { continue }
    if @accounts[at] is some(account) {
      if not mark_postings(account, expenses, edit is_covered) { continue }
    } else {
      is_whole = true
    }

    applied.push(at)
  }

  cents = if is_whole { entry.cents } else { covered_cents(entry.cents, expenses, is_covered) }
  Coverage { applied, cents }
}

pub fn Policy.notes_of(self, coverage: Coverage) -> List<Text> {
  coverage.applied.map(at => Text(@exemptions[at].note))
}

// Returns them with their accounts in NFC, and sorted by those.
fn expenses_by_account(entry: Entry, declared: Declarations) -> List<Expense> {
  var expenses = expenses_of(entry, declared)
  for edit expense in expenses { expense.account = unicode.nfc(expense.account) }
  expenses.sort_by(it => it.account[..])
  expenses
}

// Marks the postings to this account and its subaccounts, and returns whether there are any.
// They're sorted by account, so those that begin with this one are together.
fn mark_postings(account: Str, expenses: [Expense], edit is_covered: [Bool]) -> Bool {
  first = expenses.partition_point(it => it.account < account)
  count = expenses[first..].partition_point(it => it.account.starts_with(account))
  var found = false
  for at in first..first + count {
    if expenses[at].account.get(account.size) is none | some(':') {
      is_covered[at] = true
      found = true
    }
  }

  found
}

// The postings whose amounts aren't known spent the rest between them. Nothing says how they share
// it, so that counts only if all of them are covered.
fn covered_cents(spent: Int, expenses: [Expense], is_covered: [Bool]) -> Int {
  var covered = 0, rest = spent, unknown = 0, unknown_covered = 0
  for at, expense in expenses {
    if expense.cents is some(cents) {
      rest -= cents
      if is_covered[at] { covered += cents }
    } else {
      unknown += 1
      if is_covered[at] { unknown_covered += 1 }
    }
  }

  if unknown > 0 and unknown_covered == unknown { covered + rest } else { covered }
}
