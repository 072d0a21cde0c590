// Gives a posting's amount one standard spelling, so that a formatter can't edit an entry. Saved
// ids are made from this spelling, so it mustn't change.
import ./declarations { Declarations }
import ./money { Written }

// These set off a price, and a lot's price, date and note.
const separators = ascii_set("@\{}[(")

// Spells "EUR -2 @@ 2.2 $" as "-2.00 EUR @@ $2.20". A part that isn't an amount stays as it is.
pub fn standard(text: Str, declared: Declarations) -> Text {
  var parts = List<Text>(), rest = text
  while not rest.is_empty() {
    end = if separators.has(rest[0]) {
      rest.skip(0, separators)
    } else {
      rest.find_in(separators) else rest.size
    }

    part = rest[..end].trim()
    parts.push(standard_amount(part, declared) else part)
    rest = rest[end..].trim()
  }

  if parts is [only] { return only }
  parts.join(" ").replace("\{ ", "\{").replace(" }", "}").replace("[ ", "[").replace("( ", "(")
}

fn standard_amount(text: Str, declared: Declarations) -> Text? {
  Written { currency, is_negative, number } = try money.take_apart(text)
  if not money.is_plain(currency) and not currency.starts_with("\"") { return none }

  // A declaration only matters to a number such as "1,500", which can be read either way.
  size = try if declared.comma_currencies.has(currency) {
    standard_number(swap_marks(number)) else standard_number(number)
  } else {
    standard_number(number) else standard_number(swap_marks(number))
  }

  sign = if is_negative and size != "0.00" { "-" } else { "" }
  is_symbol = not currency.bytes.any(byte => byte.is_letter() or byte == '"')
  if is_symbol { "{currency}{sign}{size}" } else { "{sign}{size} {currency}" }
}

// Spells "01204.500" and "1,204.5" as "1204.50". Returns none if a comma can't mark thousands.
fn standard_number(number: Str) -> Text? {
  (whole, fraction) = number.cut('.')
  (units, places) = (whole.replace(",", ""), fraction else "")
  digits = units + places
  if digits.is_empty() or not digits.bytes.all(byte => byte.is_digit()) { return none }
  if not money.has_thousands_in_place(whole) { return none }
  first = units.skip(0, "0")
  end = places.bytes.find_last_where(byte => byte != '0').map(at => at + 1) else 0
  "{units[first..].pad_start(1, '0')}.{places[..end].pad_end(2, '0')}"
}

// Turns "1.204,5" into "1,204.5".
fn swap_marks(number: Str) -> Text {
  number.split(',').map(part => part.replace(".", ",")).join(".")
}
