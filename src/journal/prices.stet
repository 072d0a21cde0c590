// Works out what a posting cost, and what an entry spent.
import unicode
import ../declarations { Declarations }
import ../money { Amount }
import ./postings { PostingLine }
import ./problems { Invalid, Problem }

// Returns the sum of the postings to expense accounts, or none if there aren't any or they only pay
// each other. The amounts of other postings are read only if they're needed, so they may be in
// shares or anything else.
pub fn amount_spent(lines: [PostingLine], declared: Declarations) -> Amount? {
  expenses = lines.filter(line => declared.is_expense(line.posting.account))
  unstated = lines.filter(line => line.posting.amount.is_empty() and not line.has_balance)
  if unstated is [_, second, ..] {
    fail Invalid { line: second.number, problem: :missing_amount }
  }

  if not unstated.any(line => declared.is_expense(line.posting.account)) {
    return add_up(expenses, declared)
  }

  if lines is [only] { fail Invalid { line: only.number, problem: :bad_amount } }

  // An entry balances, so the expenses are the opposite of everything else.
  others = try add_up(lines.filter(line => not declared.is_expense(line.posting.account)), declared)
  Amount { currency: others.currency, cents: -others.cents }
}

fn add_up(lines: [PostingLine], declared: Declarations) -> Amount? {
  first = try lines.first()
  currency = cost_on(first, declared).currency
  var cents = 0
  for line in lines {
    amount = cost_on(line, declared)
    if amount.currency != currency {
      fail Invalid { line: line.number, problem: :second_currency }
    }

    cents += amount.cents
  }

  if cents.abs() > money.max_cents {
    fail Invalid { line: lines[lines.size - 1].number, problem: :too_large }
  }

  Amount { currency, cents }
}

fn cost_on(line: PostingLine, declared: Declarations) -> Amount {
  cost_of(line.posting.amount, declared) catch problem {
    fail Invalid { line: line.number, problem }
  }
}

// An amount such as "20 EUR @@ $22" counts as its cost, which takes the sign of the quantity.
pub fn cost_of(written: Str, declared: Declarations) -> Amount {
  if has_unclear_sign(written) { fail Problem.bad_amount }
  (quantity, price) = written.cut_text("@@")
  needed = (price else quantity).trim()
  amount = money.read_amount(needed) else fail Problem.bad_amount
  if needed.has(',') and declared.comma_currencies.has(amount.currency) {
    fail Problem.decimal_comma
  }

  if price is none or not is_negative(quantity) { return amount }
  Amount { currency: amount.currency, cents: -amount.cents.abs() }
}

// Arithmetic may be negative, and a typographic dash would pass for part of a currency's name.
fn has_unclear_sign(amount: Str) -> Bool {
  amount.starts_with("(")
    or amount.chars.any(
      c => c != '-' and (c == '\u{2212}' or unicode.category(c) == :dash_punctuation)
    )
}

const digits = ascii_set("0123456789")

// A hyphen in a quoted commodity, or in a lot's date after the number, isn't a sign.
fn is_negative(quantity: Str) -> Bool {
  (before, quoted) = quantity.cut('"')
  unquoted = before + ((quoted else "").cut('"').1 else "")
  unquoted.first_bytes(unquoted.find_in(digits) else unquoted.size).has('-')
}
