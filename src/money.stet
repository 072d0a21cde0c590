// Every amount is a whole number of cents.
import unicode

// A billion dollars. The limit lets any list of amounts that fits in memory add up in an Int.
pub const max_cents = 100_000_000_000

pub type Cents = Int where 1 <= it <= max_cents

// An amount in a ledger, which is negative for a refund or for the account that paid.
pub data Amount { currency: Text, cents: Int } where -max_cents <= cents <= max_cents

const number_bytes = ascii_set("0123456789.,")
const not_in_currency = ascii_set("0123456789.,+-*/()[]\{}@= \t")

// Reads an amount such as "$1,204.50", "-$4", "$-4" or "4.50 EUR". Nothing is rounded or guessed,
// so a third decimal place or a decimal comma gives none.
pub fn read_amount(text: Str) -> Amount? {
  Written { currency, is_negative, number } = try take_apart(text)
  size = try read_cents(number)
  if not is_plain(currency) { return none }
  Amount { currency, cents: if is_negative { -size } else { size } }
}

// An amount's parts. Nothing has checked what's between the ends of `number`.
pub data Written { currency: Str, is_negative: Bool, number: Str }

pub fn take_apart(text: Str) -> Written? {
  from text

  (start, end) = try number_in(text)
  (is_negative, before) = read_sign(unicode.trim(text[..start]))
  after = unicode.trim(text[end..])
  currency = if before.is_empty() { after } else if after.is_empty() { before } else { return none }
  Written { currency: unquoted(currency), is_negative, number: text[start..end] }
}

// Returns where the number starts and ends. Digits in a quoted currency aren't part of it.
fn number_in(text: Str) -> (Int, Int)? {
  var start: Int? = none, end = 0, is_quoted = false
  for at, byte in text.bytes {
    if byte == '"' { is_quoted = not is_quoted }
    if is_quoted or not number_bytes.has(byte) { continue }
    start = start else at
    end = at + 1
  }

  (try start, end)
}

// Quotes that aren't needed don't make it another currency.
pub fn unquoted(currency: Str) -> Str {
  from currency

  if is_plain(currency) { currency.trim_chars("\"") } else { currency }
}

pub fn is_plain(currency: Str) -> Bool { currency.find_in(not_in_currency) is none }

// Whether a number such as "1.000,000" or "1000,00" has a comma that can't mark thousands.
pub fn shows_decimal_comma(number: Str) -> Bool {
  [_, fraction] = number.split(',').list() else return false
  not fraction.has('.') and not has_thousands_in_place(number)
}

// Takes a minus sign from either side of a currency.
fn read_sign(text: Str) -> (Bool, Str) {
  rest = (text.strip_prefix("-") else text.strip_suffix("-")) else return (false, text)
  (true, unicode.trim(rest))
}

fn read_cents(number: Str) -> Int? {
  (whole, fraction) = number.cut('.')
  places = fraction else ""
  if places.size > 2 or (whole.is_empty() and places.is_empty()) { return none }
  if not has_thousands_in_place(whole) { return none }
  cents = try "{whole.replace(",", "")}{places.pad_end(2, '0')}".to_u64()
  if cents > max_cents { return none }
  Int(cents)
}

pub fn has_thousands_in_place(whole: Str) -> Bool {
  groups = whole.split(',').list()
  [first, _, ..] = groups else return true
  1 <= first.size <= 3 and first[0] != '0' and groups[1..].all(group => group.size == 3)
}
