// Reads the spending from a journal, the plain text format of Ledger and hledger:
//
//     2027-01-05 * Corner Grocer  ; a note
//         Expenses:Food      $42.10
//         Liabilities:Card
//
// What can't be read exactly is refused, since a skipped entry would hide spending.
import unicode
import ./declarations { Declarations }
import ./journal/blocks { Block, blocks_of }
import ./journal/directives { check_directive, read_directives }
import ./journal/drafts { read_draft }
import ./journal/joins { check_not_joined }
import ./journal/prices { cost_of }
import ./journal/problems { Invalid }
import ./ledger { Entry, Ledger, NonSpending, Posting }
import ./money { Amount }

pub fn read(text: Str) -> Ledger {
  var entries = List<Entry>(), non_spending = NonSpending(), currency: Text? = none
  blocks = blocks_of(text)
  declared = read_directives(blocks.directives)
  for directive in blocks.directives { check_directive(directive, declared) }
  for template in blocks.templates { check_not_joined(template) }
  for block in blocks.entries {
    check_not_joined(block)
    var draft = read_draft(block, declared)
    if not draft.spends() {
      non_spending.add((draft.date.day_number(), draft.payee))
      continue
    }

    if currency is some(earlier) and earlier != draft.spent.currency {
      fail Invalid { line: block.header.number, problem: :second_currency }
    }

    currency = draft.spent.currency
    draft.respell(declared)
    entries.push(draft.into_entry())
  }

  Ledger { entries: ledger.identify(entries), non_spending, declared }
}

// An entry as it was read when old_ids.stet's ids were made, and as it's read now. Each is none if
// it spent nothing.
pub data BothWays { was: Entry?, now: Entry? }

// This refuses nothing, since a ledger that was saved may not be accepted today. If the
// declarations get an entry refused, it's read without them.
pub fn read_both_ways(text: Str) -> List<BothWays> {
  blocks = blocks_of(text) catch _ { return [] }
  undeclared = Declarations {}
  declared = read_directives(blocks.directives) catch _ { Declarations {} }
  blocks.entries.map(block => BothWays {
    was: read_as_before(block) catch _ { none },
    now: read_as_today(block, declared) catch _ {
      read_as_today(block, undeclared) catch _ { none }
    },
  })
}

fn read_as_before(block: Block) -> Entry? {
  draft = read_draft(block, Declarations {})
  if draft.spends() { draft.into_entry() } else { none }
}

fn read_as_today(block: Block, declared: Declarations) -> Entry? {
  var draft = read_draft(block, declared)
  if not draft.spends() { return none }
  draft.respell(declared)
  draft.into_entry()
}

// This refuses nothing either. It's for a ledger that was saved.
pub fn declarations_in(text: Str) -> Declarations {
  read_directives(blocks_of(text).directives) catch _ { Declarations {} }
}

// A posting to an expense account. `cents` is none if its amount was left out. If one was, the
// others weren't needed to read the entry, so they too may be unreadable, or in another currency.
pub data Expense { account: Text, cents: Int? }

// `declared` has to be what the entry was read with.
pub fn expenses_of(entry: Entry, declared: Declarations) -> List<Expense> {
  expenses = entry.postings.filter(it => declared.is_expense(it.account))

  // As in `amount_spent`, the other postings give the currency if they gave the sum.
  is_stated = expenses.all(it => not it.amount.is_empty())
  basis = entry.postings.first_where(it => declared.is_expense(it.account) == is_stated)
  currency = if basis is some(posting) { saved_cost(posting)?.currency } else { none }
  expenses.map(posting => {
    amount = saved_cost(posting)
    cents = if amount?.currency == currency { amount?.cents } else { none }
    Expense { account: posting.account, cents }
  })
}

// A standard spelling has no decimal comma, so this needs no declarations. The currency is in NFC.
fn saved_cost(posting: Posting) -> Amount? {
  amount = cost_of(posting.amount, Declarations {}) catch _ { return none }
  Amount { currency: unicode.nfc(amount.currency), cents: amount.cents }
}
