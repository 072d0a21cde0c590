// Reads the spending from a journal, the plain text format of Ledger and hledger:
//
//     2027-01-05 * Corner Grocer  ; a note
//         Expenses:Food      $42.10
//         Liabilities:Card
//
// What can't be read exactly is refused, since a skipped entry would hide spending.
import ./declarations { Declarations }
import ./journal/blocks { blocks_of }
import ./journal/directives { check_directive, read_directives }
import ./journal/drafts { read_draft }
import ./journal/joins { check_not_joined }
import ./journal/problems { Invalid }
import ./ledger { Entry, Ledger, NonSpending }

pub fn read(text: Str) -> Ledger {
  var entries = List<Entry>(), non_spending = NonSpending(), currency: Text? = none
  blocks = blocks_of(text)
  declared = read_directives(blocks.directives)
  for directive in blocks.directives { check_directive(directive, declared) }
  for template in blocks.templates { check_not_joined(template) }
  for block in blocks.entries {
    check_not_joined(block)
    var draft = read_draft(block, declared)
    if not draft.spends() {
      non_spending.add((draft.date.day_number(), draft.payee))
      continue
    }

    if currency is none { currency = draft.spent.currency }
    if currency != draft.spent.currency {
      fail Invalid { line: block.header.number, problem: :second_currency }
    }

    draft.respell(declared)
    entries.push(draft.into_entry())
  }

  Ledger { entries: ledger.identify(entries), non_spending, declared }
}

// This refuses nothing, since it's for a ledger that was saved, and may not be accepted today.
pub fn declarations_in(text: Str) -> Declarations {
  read_directives(blocks_of(text).directives) catch _ { Declarations {} }
}
