// A plain reader, to say what a journal spends when nobody wrote it on purpose. It's more lenient
// than the real one, and shares no code with it.

data Posting { is_expense: Bool, cents: Int?, is_unstated: Bool }
data Entry { header: Text, postings: List<Posting> = [] }

// Returns a line for each entry that spent something, in sorted order. Returns none if there's a
// posting that belongs to nothing, or spending whose amount can't be told.
pub fn spending(text: Str) -> List<Text>? {
  var found = List<Text>()
  for entry in try entries(text) {
    cents = try spent(entry.postings)
    if cents > 0 { found.push("{try date_and_payee(entry.header)} {cents}") }
  }

  found.sorted()
}

const with_lines_below = ["account", "commodity", "payee", "tag"]

fn entries(text: Str) -> List<Entry>? {
  var found = List<Entry>(), above = "", is_comment = false
  declared = declared_expenses(text)
  for line in text.trim_prefix("\u{feff}").lines() {
    words = line.words().list()
    if is_comment {
      is_comment = not words.join(" ").starts_with("end comment")
    } else if words.is_empty() {
      above = ""
    } else if not line[0].is_space() {
      above = words[0]
      is_comment = above == "comment"
      if above[0].is_digit() { found.push(Entry { header: words.join(" ") }) }
    } else if above.get(0) is some('0'..='9') {
      if posting(line, declared) is some(it) { found[found.size - 1].postings.push(it) }
    } else if words[0][0] != ';' and above.get(0) is not some('~' | '=') {
      if not with_lines_below.any(name => name == above) { return none }
    }
  }

  found
}

fn declared_expenses(text: Str) -> List<Text> {
  var found = List<Text>(), account = "", is_comment = false
  for line in text.trim_prefix("\u{feff}").lines() {
    words = line.words().list()
    if is_comment {
      is_comment = not words.join(" ").starts_with("end comment")
      continue
    }

    (before, comment) = line.cut(';')
    if words.is_empty() or not line[0].is_space() {
      is_comment = words.first() == "comment"
      name = if words.first() == "account" { before["account".size..].trim() } else { "" }
      account = name.replace("\t", "  ").cut_text("  ").0
    }

    for tag in (comment else "").lower_ascii().split(',') {
      (label, value) = tag.cut(':')
      if " {label.trim().replace("\t", " ")}".ends_with(" type")
          and (value else "").trim() is "x" | "expense" {
        found.push(account)
      }
    }
  }

  found.filter(name => not name.is_empty())
}

fn date_and_payee(header: Str) -> Text? {
  (dates, rest) = header.cut(';').0.cut(' ')
  numbers = dates.cut('=').0.replace("/", "-").replace(".", "-").split('-').list()
  date = numbers.filter_map(it => it.to_int()).map(it => it.zero_pad(2)).join("-")
  var payee = unmarked(rest else "")
  if payee.starts_with("(") { payee = payee.cut(')').1 else payee }
  "{date.pad_start(10, '0')} {payee.cut('|').0.trim()}"
}

fn unmarked(text: Str) -> Text {
  trimmed = text.trim()
  if trimmed.get(0) is some('*' | '!') { trimmed[1..].trim() } else { trimmed }
}

fn posting(line: Str, declared: [Text]) -> Posting? {
  text = unmarked(line.cut(';').0).replace("\t", "  ")
  if text.get(0) is none | some('(' | '[') { return none }
  (account, rest) = text.cut_text("  ")
  name = account.lower_ascii() + ":"
  Posting {
    is_expense: name.starts_with("expenses:")
      or name.starts_with("expense:")
      or declared.any(parent => "{account}:".starts_with("{parent}:")),
    cents: cents_in((rest else "").cut('=').0),
    is_unstated: rest is none,
  }
}

fn spent(postings: [Posting]) -> Int? {
  is_worked_out = postings.any(it => it.is_expense and it.is_unstated)
  var cents = 0
  for it in postings {
    if it.is_expense and not is_worked_out { cents += try it.cents }
    if is_worked_out and not it.is_expense { cents -= try it.cents }
  }

  cents
}

fn cents_in(amount: Str) -> Int? {
  (quantity, cost) = amount.cut_text("@@")
  size = try size_in(cost else quantity)
  if is_negative(quantity) or is_negative(cost else "") { -size } else { size }
}

// A hyphen in a quoted name, or after the number, isn't a sign.
fn is_negative(amount: Str) -> Bool {
  var is_quoted = false
  for c in amount.bytes {
    if c == '"' { is_quoted = not is_quoted }
    if not is_quoted and (c == '-' or c.is_digit()) { return c == '-' }
  }

  false
}

// Returns none unless there's exactly one number, with nothing after its cents.
fn size_in(amount: Str) -> Int? {
  var digits = ""
  for c in amount.bytes {
    digits.push(if c.is_digit() or c == '.' or c == ',' { c } else { ' ' })
  }

  [number] = digits.words().list() else return none
  (whole, places) = number.cut('.')
  if (places else "").size > 2 or whole.starts_with("0,") { return none }
  if whole.split(',').list()[1..].any(group => group.size != 3) { return none }
  "{whole.replace(",", "")}{(places else "").pad_end(2, '0')}".to_int()
}
