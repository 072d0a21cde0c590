// Every amount is a whole number of cents.

// A billion dollars. The limit lets any list of amounts that fits in memory add up in an Int.
pub const max_cents = 100_000_000_000

pub type Cents = Int where 1 <= it <= max_cents

// An amount in a ledger, which is negative for a refund or for the account that paid.
pub data Amount { currency: Text, cents: Int } where -max_cents <= cents <= max_cents

const number_bytes = ascii_set("0123456789.,")
const not_in_currency = ascii_set("0123456789.,+-*/()[]\{}@= \t")

// Reads an amount such as "$1,204.50", "-$4", "$-4" or "4.50 EUR". Nothing is rounded or guessed,
// so a third decimal place or a decimal comma gives none.
pub fn read_amount(text: Str) -> Amount? {
  start = try text.find_in(number_bytes)
  end = text.skip(start, number_bytes)
  size = try read_cents(text[start..end])
  (is_negative, before) = read_sign(text[..start].trim())
  after = text[end..].trim()
  currency = if before.is_empty() { after } else if after.is_empty() { before } else { return none }
  if currency.find_in(not_in_currency) is not none { return none }
  Amount { currency, cents: if is_negative { -size } else { size } }
}

// Takes a minus sign from either side of a currency.
fn read_sign(text: Str) -> (Bool, Str) {
  rest = (text.strip_prefix("-") else text.strip_suffix("-")) else return (false, text)
  (true, rest.trim())
}

fn read_cents(number: Str) -> Int? {
  (whole, fraction) = number.cut('.')
  places = fraction else ""
  if places.size > 2 or (whole.is_empty() and places.is_empty()) { return none }
  if not has_thousands_in_place(whole) { return none }
  cents = try "{whole.replace(",", "")}{places.pad_end(2, '0')}".to_u64()
  if cents > max_cents { return none }
  Int(cents)
}

fn has_thousands_in_place(whole: Str) -> Bool {
  groups = whole.split(',').list()
  [first, _, ..] = groups else return true
  1 <= first.size <= 3 and first[0] != '0' and groups[1..].all(group => group.size == 3)
}
