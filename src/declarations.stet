// What a journal's directives say about its entries. That holds for the whole file, wherever in it
// a directive stands.
import ./money

pub data Declarations {
  expense_accounts: Set<Text> = Set(),
  comma_currencies: Set<Text> = Set(),  // those that are shown with a decimal comma
}

// An account is an expense by its name, or because it or one of its parents is declared to be.
pub fn Declarations.is_expense(self, account: Str) -> Bool {
  var name = account
  while not @expense_accounts.has(name) {
    (parent, child) = name.cut_last(':')
    if child is none {
      return name.equals_no_case_ascii("expenses") or name.equals_no_case_ascii("expense")
    }

    name = parent
  }

  true
}

// `sample` is an amount that shows how a commodity is written, and may leave out its name.
pub fn Declarations.add_format(edit self, commodity: Str, sample: Str) {
  shown = money.take_apart(sample) else return
  if not money.shows_decimal_comma(shown.number) { return }
  named = money.take_apart(commodity)?.currency else money.unquoted(commodity)
  @comma_currencies.add(if shown.currency.is_empty() { named } else { shown.currency })
}

// Commas separate a comment's tags, and a tag's name is the word before its colon.
pub fn has_expense_tag(comment: Str) -> Bool {
  comment.lower_ascii().split(',').any(tag => {
    (before, value) = tag.cut(':')
    before.words().last() == "type" and (value else "").trim() is "x" | "expense"
  })
}
