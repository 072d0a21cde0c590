// Reads the spending from a journal, the plain text format of Ledger and hledger:
//
//     2027-01-05 * Corner Grocer  ; a note
//         Expenses:Food      $42.10
//         Liabilities:Card
//
// What can't be read exactly is refused, since a skipped entry would hide spending.
import time
import unicode
import ./declarations { Declarations }
import ./ledger { Entry, Ledger, NonSpending, Posting }
import ./money { Amount, Cents }
import ./spelling

pub const max_payee_bytes = 1_000

pub table Problem   | message: Literal {
  bad_date          | "write the date as year-month-day"
  bad_amount        | "write an amount such as $1,204.50, and a foreign one with its cost after @@"
  decimal_comma     | "this currency has a decimal comma, so write it as 1204.50, with no comma"
  missing_amount    | "only one posting may leave out its amount"
  too_large         | "the entry spends more than 1,000,000,000"
  long_payee        | "the payee is longer than 1,000 bytes"
  second_currency   | "all spending has to be in one currency, so give this one's cost after @@"
  indented_date     | "an entry's date can't be indented"
  joined_entry      | "an entry begins inside this line, so put a line feed before its date"
  carriage_return   | "end each line with a line feed, and not just a carriage return"
  hidden_character  | "the account has a no-break space or another character that can't be seen"
  stray_posting     | "this indented line belongs to no entry"
  unknown_directive | "this is neither an entry, a comment nor a directive that can be skipped"
}

pub data Invalid { line: Int, problem: Problem }

pub fn read(text: Str) -> Ledger {
  var entries = List<Entry>(), non_spending = NonSpending(), currency: Text? = none
  blocks = blocks_of(text)
  declared = read_directives(blocks.directives)
  for directive in blocks.directives { check_directive(directive, declared) }
  for template in blocks.templates { check_not_joined(template) }
  for block in blocks.entries {
    check_not_joined(block)
    var draft = read_draft(block, declared)
    if not draft.spends() {
      non_spending.add((draft.date.day_number(), draft.payee))
      continue
    }

    if currency is some(earlier) and earlier != draft.spent.currency {
      fail Invalid { line: block.header.number, problem: :second_currency }
    }

    currency = draft.spent.currency
    draft.respell(declared)
    entries.push(draft.into_entry())
  }

  Ledger { entries: ledger.identify(entries), non_spending, declared }
}

// An entry as it was read when old_ids.stet's ids were made, and as it's read now. Each is none if
// it spent nothing.
pub data BothWays { was: Entry?, now: Entry? }

// This refuses nothing, since a ledger that was saved may not be accepted today. If the
// declarations get an entry refused, it's read without them.
pub fn read_both_ways(text: Str) -> List<BothWays> {
  blocks = blocks_of(text) catch _ { return [] }
  undeclared = Declarations {}
  declared = read_directives(blocks.directives) catch _ { Declarations {} }
  blocks.entries.map(block => BothWays {
    was: read_as_before(block) catch _ { none },
    now: read_as_today(block, declared) catch _ {
      read_as_today(block, undeclared) catch _ { none }
    },
  })
}

fn read_as_before(block: Block) -> Entry? {
  draft = read_draft(block, Declarations {})
  if draft.spends() { draft.into_entry() } else { none }
}

fn read_as_today(block: Block, declared: Declarations) -> Entry? {
  var draft = read_draft(block, declared)
  if not draft.spends() { return none }
  draft.respell(declared)
  draft.into_entry()
}

// This refuses nothing either. It's for a ledger that was saved.
pub fn declarations_in(text: Str) -> Declarations {
  read_directives(blocks_of(text).directives) catch _ { Declarations {} }
}

// A posting to an expense account. `cents` is none if its amount was left out. If one was, the
// others weren't needed to read the entry, so they too may be unreadable, or in another currency.
pub data Expense { account: Text, cents: Int? }

// `declared` has to be what the entry was read with.
pub fn expenses_of(entry: Entry, declared: Declarations) -> List<Expense> {
  expenses = entry.postings.filter(it => declared.is_expense(it.account))

  // As in `amount_spent`, the other postings give the currency if they gave the sum.
  is_stated = expenses.all(it => not it.amount.is_empty())
  basis = entry.postings.first_where(it => declared.is_expense(it.account) == is_stated)
  currency = if basis is some(posting) { saved_cost(posting)?.currency } else { none }
  expenses.map(posting => {
    amount = saved_cost(posting)
    cents = if amount?.currency == currency { amount?.cents } else { none }
    Expense { account: posting.account, cents }
  })
}

// A standard spelling has no decimal comma, so this needs no declarations. The currency is in NFC.
fn saved_cost(posting: Posting) -> Amount? {
  amount = cost_of(posting.amount, Declarations {}) catch _ { return none }
  Amount { currency: unicode.nfc(amount.currency), cents: amount.cents }
}

// ## Lines

data Line { number: Int, text: Str }

// The first line of an entry, a template or a directive, and the indented ones under it.
data Block { header: Line, body: List<Line> = [] }
data Blocks { entries: List<Block>, templates: List<Block>, directives: List<Block> }

type Place = between | in_entry | in_template | in_directive | in_comment

// Others, such as include, alias and year, change entries in ways that this doesn't follow.
const known_directives = ["account", "commodity", "payee", "tag"]

fn blocks_of(text: Str) -> Blocks {
  var entries = List<Block>(), templates = List<Block>(), directives = List<Block>()
  var place = Place.between

  // A list of all the lines could take more memory than a report may use.
  for index, whole in text.trim_prefix("\u{feff}").split('\n') {
    line = Line { number: index + 1, text: whole.trim() }
    if line.text.has('\r') {
      fail Invalid { line: line.number, problem: :carriage_return }
    }

    if place == :in_comment {
      if tidy(line.text).starts_with("end comment") { place = :between }
    } else if line.text.is_empty() {
      place = :between
    } else if not whole[0].is_space() {
      place = place_begun_by(line)
      if place == :in_entry { entries.push(Block { header: line }) }
      if place == :in_template { templates.push(Block { header: line }) }
      if place == :in_directive { directives.push(Block { header: line }) }
    } else if problem_if_indented(line, place) is some(problem) {
      fail Invalid { line: line.number, problem }
    } else if place == :in_entry {
      entries[entries.size - 1].body.push(line)
    } else if place == :in_template {
      templates[templates.size - 1].body.push(line)
    } else if place == :in_directive {
      directives[directives.size - 1].body.push(line)
    }
  }

  Blocks { entries, templates, directives }
}

fn problem_if_indented(line: Line, place: Place) -> Problem? {
  word = first_word(line.text).0
  if read_date(word) is not none { return :indented_date }
  if place == :between and not word.starts_with(";") { :stray_posting } else { none }
}

fn place_begun_by(line: Line) -> Place {
  word = first_word(line.text).0
  match line.text.get(0) {
    some('0'..='9') => :in_entry
    some(';' | '#' | '*' | '%' | '|') => :between
    some('~' | '=') => :in_template  // a budget, or an automated posting
    _ if word == "comment" => :in_comment
    _ if word == "P" or word == "N" => :between  // These take one line, so a posting can't follow.
    _ if known_directives.any(name => name == word) => :in_directive
    _ => fail Invalid { line: line.number, problem: :unknown_directive }
  }
}

const blanks = ascii_set(" \t")

fn first_word(text: Str) -> (Str, Str) {
  end = text.find_in(blanks) else text.size
  (text[..end], text[end..].trim())
}

// A tab or two spaces ends an account, so its name may have single spaces. Returns the text before
// the first such gap, and the text after it.
fn cut_at_gap(text: Str) -> (Str, Str) {
  for at, byte in text.bytes {
    if byte == '\t' or (byte == ' ' and text.get(at + 1) is some(' ' | '\t')) {
      return (text[..at], text[text.skip(at, blanks)..])
    }
  }

  (text, "")
}

// Clearing an entry or a posting isn't an edit, so its mark is dropped.
fn without_status(text: Str) -> Str {
  (text.strip_prefix("*") else text.strip_prefix("!") else text).trim()
}

// Returns the text before `mark`, and adds what's after it to the notes.
fn cut_note(text: Str, mark: Str, edit notes: List<Text>) -> Text {
  (before, note) = text.cut_text(mark)
  if note is some(words) and not words.is_blank() { notes.push(tidy(words)) }
  before.trim()
}

fn tidy(text: Str) -> Text { text.words().list().join(" ") }

// ## Files that were joined

// If a file has no final line feed, the next one's first entry begins inside its last posting.
// Only `read` checks this, since a ledger that was saved may have such a line.
fn check_not_joined(block: Block) {
  for line in block.body {
    var rest = line.text.cut(';').0
    while not rest.is_empty() {
      (phrase, after) = cut_at_gap(rest)
      if has_header(phrase) { fail Invalid { line: line.number, problem: :joined_entry } }
      rest = after
    }
  }
}

// A date is followed by one space and a payee, or first by an equals sign and a second date.
fn has_header(phrase: Str) -> Bool {
  (words, last_word) = phrase.trim().cut_last(' ')
  last_word is not none and words.split_in(date_ends).any(word => runs_into_date(word))
}

const date_ends = ascii_set(" =")

// Whether this ends with a date that comes straight after a letter, a digit or a currency sign.
fn runs_into_date(word: Str) -> Bool {
  before_day = word.bytes.find_last_where(byte => date_marks.has(byte)) else return false
  before_month =
    word[..before_day].bytes.find_last_where(byte => date_marks.has(byte)) else return false
  start = before_month - 4
  if word.get(start) is not some('0'..='9') or read_date(word[start..]) is none { return false }

  // The second file may begin with a byte order mark, and a letter may end with an accent.
  last = word[..start].trim_suffix("\u{feff}").char_list().last() else return false
  category = unicode.category(last)
  unicode.is_letter(last)
    or category is :decimal_number | :currency_symbol | :nonspacing_mark | :spacing_mark
}

// ## Directives

fn read_directives(directives: [Block]) -> Declarations {
  var declared = Declarations {}
  for Block { header, body } in directives {
    if account_of(header) is some(account)
        and (is_tagged_expense(header) or body.any(line => is_tagged_expense(line))) {
      check_visible(account, header)
      declared.expense_accounts.add(account)
    }

    if argument_of("commodity", header) is some(commodity) {
      formats = body.filter_map(line => argument_of("format", line))
      for sample in [commodity] + formats { declared.add_format(commodity, sample) }
    }
  }

  declared
}

// Returns the argument from `KEYWORD ARGUMENT [; COMMENT]`, or none for any other line.
fn argument_of(keyword: Str, line: Line) -> Text? {
  (word, rest) = first_word(line.text)
  argument = rest.cut(';').0.trim()
  if word == keyword and not argument.is_empty() { argument } else { none }
}

fn account_of(header: Line) -> Text? { cut_at_gap(try argument_of("account", header)).0 }

// A comment may hold any character, so one that can't be seen counts as a space.
fn is_tagged_expense(line: Line) -> Bool {
  var comment = ""
  for c in (line.text.cut(';').1 else "").chars {
    comment.push_char(if is_hidden(c) { ' ' } else { c })
  }

  declarations.has_expense_tag(comment)
}

// Under an account's directive, these send it postings that don't name it.
const redirections = ["alias", "default", "payee"]

// Refuses the lines under a directive that could hide spending.
fn check_directive(directive: Block, declared: Declarations) {
  is_expense = account_of(directive.header) is some(account) and declared.is_expense(account)
  for line in directive.body {
    word = first_word(line.text).0
    if word == "format" { continue }  // Its digits may be grouped by no-break spaces.
    if declared.is_expense(read_posting(line).posting.account) {
      fail Invalid { line: line.number, problem: :stray_posting }
    }

    if is_expense and redirections.has(word) {
      fail Invalid { line: line.number, problem: :unknown_directive }
    }
  }
}

// ## Entries

data PostingLine { number: Int, posting: Posting, has_balance: Bool, notes: List<Text> }

// An entry with its amounts as they were written. It may have spent nothing, or less.
data Draft {
  date: time.Date,
  payee: Text,
  notes: List<Text>,
  lines: List<PostingLine>,
  spent: Amount,
}

fn read_draft(block: Block, declared: Declarations) -> Draft {
  var notes = List<Text>()
  (date, payee) = read_header(block.header, edit notes)
  lines = read_postings(block.body, edit notes)
  spent = amount_spent(lines, declared) else Amount { currency: "", cents: 0 }
  if spent.cents > 0 and payee.size > max_payee_bytes {
    fail Invalid { line: block.header.number, problem: :long_payee }
  }

  Draft { date, payee, notes, lines, spent }
}

fn Draft.spends(self) -> Bool { @spent.cents > 0 }

// Gives each amount its standard spelling.
fn Draft.respell(edit self, declared: Declarations) {
  for edit line in @lines {
    line.posting.amount = spelling.standard(line.posting.amount, declared)
  }
}

fn Draft.into_entry(take self) -> Entry {
  require @spends()

  // Notes are sorted along with their postings, or swapping two postings would be an edit.
  sorted = @lines.sorted_by(it => (it.posting.account[..], it.posting.amount[..], it.notes[..]))
  postings = sorted.map(it => it.posting)
  @notes += sorted.flat_map(it => it.notes)
  Entry { date: @date, payee: @payee, cents: @spent.cents, postings, notes: @notes }
}

// The header is `DATE[=DATE] [*] [(CODE)] PAYEE [| NOTE] [; NOTE]`.
fn read_header(header: Line, edit notes: List<Text>) -> (time.Date, Text) {
  text = cut_note(header.text, ";", edit notes)
  (dates, rest) = first_word(text)
  date = read_date(dates) else fail Invalid { line: header.number, problem: :bad_date }
  var description = without_status(rest)
  if description.starts_with("(") and description.cut(')') is (code, some(after)) {
    notes.push(tidy("{code})"))
    description = after
  }

  (date, tidy(cut_note(description, "|", edit notes)))
}

const date_marks = ascii_set("-/.")

// A second date may follow an equals sign, and is ignored.
fn read_date(dates: Str) -> time.Date? {
  [year, month, day] = dates.cut('=').0.split_in(date_marks).list() else return none
  if year.size != 4 { return none }
  time.Date.of(try year.to_int(), try month.to_int(), try day.to_int())
}

// A line with only a note belongs to the posting above it, or else to the entry. Virtual postings
// move no money, so they're left out.
fn read_postings(body: [Line], edit entry_notes: List<Text>) -> List<PostingLine> {
  var lines = List<PostingLine>()
  for line in body {
    if not line.text.starts_with(";") {
      lines.push(read_posting(line))
    } else {
      edit notes = if lines.is_empty() { entry_notes } else { lines[lines.size - 1].notes }
      _ = cut_note(line.text, ";", edit notes)
    }
  }

  lines.retain(line => line.posting.account.get(0) is not none | some('(' | '['))
  lines
}

// A posting is `[*] ACCOUNT  [AMOUNT] [= BALANCE] [; NOTE]`. The balance is left out of the
// Posting, since it changes when entries are reordered.
fn read_posting(line: Line) -> PostingLine {
  var notes = List<Text>()
  text = without_status(cut_note(line.text, ";", edit notes))
  (account, rest) = cut_at_gap(text)
  check_visible(account, line)
  (amount, balance) = rest.cut('=')
  posting = Posting { account, amount: tidy(amount) }
  PostingLine { number: line.number, posting, has_balance: balance is not none, notes }
}

fn check_visible(account: Str, line: Line) {
  if account.chars.any(c => is_hidden(c)) {
    fail Invalid { line: line.number, problem: :hidden_character }
  }
}

// Such a character would keep an account from being the one that it looks like. Joiners and
// variation selectors are let through, since Persian and emoji are spelled with them.
fn is_hidden(c: Char) -> Bool {
  c is not ' '..='~' | '\u{200c}' | '\u{200d}' | '\u{fe00}'..='\u{fe0f}'
    and (c.is_space() or unicode.is_default_ignorable(c))
}

// Returns the sum of the postings to expense accounts, or none if there aren't any or they only pay
// each other. The amounts of other postings are read only if they're needed, so they may be in
// shares or anything else.
fn amount_spent(lines: [PostingLine], declared: Declarations) -> Amount? {
  expenses = lines.filter(line => declared.is_expense(line.posting.account))
  unstated = lines.filter(line => line.posting.amount.is_empty() and not line.has_balance)
  if unstated is [_, second, ..] {
    fail Invalid { line: second.number, problem: :missing_amount }
  }

  if not unstated.any(line => declared.is_expense(line.posting.account)) {
    return add_up(expenses, declared)
  }

  if lines is [only] { fail Invalid { line: only.number, problem: :bad_amount } }

  // An entry balances, so the expenses are the opposite of everything else.
  others = try add_up(lines.filter(line => not declared.is_expense(line.posting.account)), declared)
  Amount { currency: others.currency, cents: -others.cents }
}

fn add_up(lines: [PostingLine], declared: Declarations) -> Amount? {
  first = try lines.first()
  currency = cost_on(first, declared).currency
  var cents = 0
  for line in lines {
    amount = cost_on(line, declared)
    if amount.currency != currency {
      fail Invalid { line: line.number, problem: :second_currency }
    }

    cents += amount.cents
  }

  if cents.abs() > money.max_cents {
    fail Invalid { line: lines[lines.size - 1].number, problem: :too_large }
  }

  Amount { currency, cents }
}

fn cost_on(line: PostingLine, declared: Declarations) -> Amount {
  cost_of(line.posting.amount, declared) catch problem {
    fail Invalid { line: line.number, problem }
  }
}

// An amount such as "20 EUR @@ $22" counts as its cost, which takes the sign of the quantity.
fn cost_of(written: Str, declared: Declarations) -> Amount {
  if has_unclear_sign(written) { fail Problem.bad_amount }
  (quantity, price) = written.cut_text("@@")
  needed = (price else quantity).trim()
  amount = money.read_amount(needed) else fail Problem.bad_amount
  if needed.has(',') and declared.comma_currencies.has(amount.currency) {
    fail Problem.decimal_comma
  }

  if price is none or not is_negative(quantity) { return amount }
  Amount { currency: amount.currency, cents: -amount.cents.abs() }
}

// Arithmetic may be negative, and a typographic dash would pass for part of a currency's name.
fn has_unclear_sign(amount: Str) -> Bool {
  amount.starts_with("(")
    or amount.chars.any(
      c => c != '-' and (c == '\u{2212}' or unicode.category(c) == :dash_punctuation)
    )
}

const digits = ascii_set("0123456789")

// A hyphen in a quoted commodity, or in a lot's date after the number, isn't a sign.
fn is_negative(quantity: Str) -> Bool {
  (before, quoted) = quantity.cut('"')
  unquoted = before + ((quoted else "").cut('"').1 else "")
  unquoted.first_bytes(unquoted.find_in(digits) else unquoted.size).has('-')
}
