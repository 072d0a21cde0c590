import random
import ./journal/problems { Problem }
import ./journal_model
import ./journal_writer

fn read_entries(text: Str) -> ledger.Entries { read(text).entries }

fn spending(text: Str) -> List<Text> {
  read_entries(text).values().map(entry => "{entry.date} {entry.payee} {entry.cents}").sorted()
}

test "a journal's spending is read, and the rest is skipped" {
  text = """
    ; Household accounts
    account Expenses:Food
        note What we eat
    ~ monthly
        Expenses:Rent  $900
        Assets:Bank
    comment
    2027-01-01 Not an entry
    end comment

    2027/1/5=2027/1/7 * (104) Corner  Grocer | weekly shop  ; paid by Ann
        Expenses:Food          $42.10  ; bread
        expenses:Home Goods\t$1,000.00
        Expenses:Coupons       -$2.10
        (Budget:Food)          $-42.10
        Liabilities:Card       = $-1,040
    2027-01-06 Cafe
        ! Assets:Cash  $-4.50 = $20
        Expenses:Coffee

    2027-01-07 Salary
        Assets:Bank  $3,000
        Income:Work
    2027-01-08 Refund
        Expenses:Food  $-5
        Liabilities:Card
    2027-01-09 Broker
        Assets:Shares  1.2345 VTI @ $200.001
        Expenses:Fees  $1
        Assets:Bank
    2027-01-10 Bäckerei
        Expenses:Travel  20 EUR @@ $22
        Expenses:Travel  -2 EUR @@ $2.20
        Liabilities:Card
    """
  expected: List<Text> = [
    "2027-01-05 Corner Grocer 104000",
    "2027-01-06 Cafe 450",
    "2027-01-09 Broker 100",
    "2027-01-10 Bäckerei 1980",
  ]
  expect spending(text) == expected
  expect spending("\u{feff}" + text.replace("\n", "\r\n")) == expected
  expect read_entries(text).values()[0].notes == ["paid by Ann", "(104)", "weekly shop", "bread"]
  expect spending("").is_empty()
}

fn refusal(text: Str) -> (Int, Problem)? {
  _ = read_entries(text) catch e { return (e.line, e.problem) }
  none
}

test refusal {
  "2027-02-30 A"                                    => (1, :bad_date)
  "01/05 A"                                         => (1, :bad_date)
  "2027-01-05 A\n Expenses:X  $1.005\n Cash"        => (2, :bad_amount)
  "2027-01-05 A\n Expenses:X  2 EUR @ $1.10\n Cash" => (2, :bad_amount)
  "2027-01-05 A\n Cash  = $20\n Expenses:X"         => (2, :bad_amount)
  "2027-01-05 A\n Expenses:X $1"                    => (2, :bad_amount)
  "2027-01-05 A\n Expenses:X $1\n Cash"             => (3, :missing_amount)
  "2027-01-05 A\n Expenses:X  $1000000000\n Expenses:Y  $1" => (3, :too_large)
  "2027-01-05 {"A".repeat(1001)}\n Expenses:X  $1"  => (1, :long_payee)
  "2027-01-05 A\n Expenses:X  $1\n Expenses:Y  1 EUR" => (3, :second_currency)
  "2027-01-05 A\n Expenses:X  $1\n2027-01-05 B\n Expenses:X  €1" => (3, :second_currency)
  "2027-01-05 A\n Expenses:X  $1\n\n Expenses:Y  $1" => (4, :stray_posting)
  "; Expenses\ninclude 2026.journal"                => (2, :unknown_directive)
  "2027-01-05 A\nP 2027-01-05 EUR $1\n Expenses:X  $1" => (3, :stray_posting)
  "account Expenses:Food\n note Bread\n alias food" => (3, :unknown_directive)
  "account Expenses  ; the rest\n default"          => (2, :unknown_directive)
  "account Assets:Bank\n alias bank"                => none
  "account Aus:Essen\n alias e\naccount Aus  ; type: X" => (2, :unknown_directive)
  "tag trip\n Aus:Essen  $1\naccount Aus  ; type: X" => (2, :stray_posting)
  "account Aus\u{a0} ; type: X"                     => (1, :hidden_character)
  "account  ; type: X\n ; nothing is declared"      => none
}

const coffee = "2027-01-05 Cafe\n  Expenses:Coffee  $4\n  Cash\n"

test "no spending hides behind a hyphen or the end of a comment" {
  expect spending("2027-01-05 A\n Expenses:X  1 \"GIFT-CARD\" @@ $25\n Cash")
    == ["2027-01-05 A 2500"]
  shares = " Assets:Shares  10 VTI [2026-01-02] @@ $2,000\n Cash  $-2,010\n"
  expect spending("2027-01-05 A\n{shares} Expenses:Fees") == ["2027-01-05 A 1000"]
  expect spending("comment\nend  comment ; of 2026\n{coffee}") == ["2027-01-05 Cafe 400"]
}

test "spending isn't hidden or moved by a slip that's hard to see" {
  (text, line) = each(
    ("; 2027\n" + coffee.replace("\n", "\r"), 2),
    (coffee.replace("  Expenses", " \u{a0}Expenses"), 2),
    (coffee.replace("  Expenses", "  \u{200b}Expenses"), 2),
    ("2027-01-05 Cafe\n  Expenses:Coffee\n  Cash  \u{2212}$4\n", 3),
    ("2027-01-05 Cafe\n  Expenses:Coffee\n  Cash  \u{2013}3 EUR @@ $4\n", 3),
    ("2027-01-05 Cafe\n  Expenses:Coffee\n  Cash  (1 - 4) @@ $4\n", 3),
    ("payee Cafe\n {coffee}", 2),
    ("{coffee} {coffee}".replace("Cash", "Cash  $-4"), 4),
    (coffee.replace("Cafe\n", "Cafe\ntag trip\n"), 3),
  )
  expect refusal(text)?.0 == line
}

fn is_joined(posting: Str) -> Bool {
  refusal("2027-01-05 A\n Expenses:X  $1\n {posting}\n") == (3, :joined_entry)
}

test is_joined {
  "Cash  -1 €2027.2.1 Vet"                  => true
  "Cash\t$-12027-02-01=02-03 (7) Vet ; Rex" => true
  "Caisse:Café2027-02-01 Vet"               => true
  "Caisse:Cafe\u{301}2027-02-01 Vet"        => true
  "Cash  $-1\u{feff}2027-02-01 Vet"         => true
  "Cash:12345-01-02 Main  $-1"              => true
  "Cash:12345-01-02\t$-1"                   => false
  "Cash:12345-01-02 \t $-1"                 => false
  "Cash:12345-01-02 ; a note"               => false
  "Cash:12345-02-30 Main  $-1"              => false
  "Cash 2027-02-01 Paris  $-1"              => false
  "Cash:€€-02-01 Paris  $-1"                => false
  "Cash  -1 VTI [2026-01-02] @@ $1"         => false
  "; ref A2027-02-01 paid"                  => false
}

test "a joined ledger that was saved still gives its declarations" {
  text = "account Aus  ; type: X\n2027-01-05 A\n Aus  $1\n Cash  $-12027-02-01 B\n Aus  $2\n"
  expect refusal(text) == (4, :joined_entry)
  expect declarations_in(text).is_expense("Aus")
}

test "a space before a tag's colon doesn't hide a declared account's spending" {
  expect spending("account Aus ;type :x\n" + coffee.replace("Expenses", "Aus"))
    == ["2027-01-05 Cafe 400"]
}

test "moving money from one expense account to another spends nothing" {
  moved = "2027-01-06 Wrong account\n  Expenses:Work  $4\n  Expenses:Coffee\n"
  expect spending(coffee + moved) == ["2027-01-05 Cafe 400"]
}

// Each is a number that a commodity directive may show, and whether it has a decimal comma.
const samples = [
  ("1.000,000", true),
  ("1000,00", true),
  ("1000,000", true),
  ("1.000.000,", true),
  ("1 000,000", true),
  ("1\u{202f}000,000", true),
  ("0,000", true),
  ("1,000.00", false),
  ("1,00,000.000", false),
  ("1,000,000", false),
  ("1,000", false),
  ("1000.", false),
]

// A directive and an amount may each write the currency on either side.
fn in_currency(number: Str, currency: Str, style: Int) -> Text {
  ["{number} {currency}", "{number}{currency}", "{currency}{number}", "{currency} {number}"][style]
}

test "a comma is read as thousands unless it's needed, and its currency has a decimal comma" (
  thousands: u8,
  seed: u32,
) {
  var rng = random.new(seed)
  (sample, has_decimal_comma) = samples[each(0..samples.size)]
  currencies = ["TND", "€", "\"TND\""]
  (declared, used) = (currencies[rng.below(3)], currencies[rng.below(3)])
  shown = in_currency(sample, declared, rng.below(4))
  directive = [
    "commodity {shown}\n",
    "commodity\t{shown}  ; since 2020, at 1.5\n",
    "commodity {declared}\n  note 1,5 to the dollar\n  format {shown} ; as at home\n",
    "commodity {declared}\n  format {sample}\n",
  ][rng.below(4)]

  amount = in_currency("{Int(thousands) + 1},500", used, rng.below(4))
  cents = 100_000 * (Int(thousands) + 1) + 50_000
  (postings, spent, is_needed) = [
    (" Expenses:X  {amount}\n Cash\n", cents, true),
    (" Cash  -{amount}\n Expenses:X\n", cents, true),
    (" Expenses:X  2 USD @@ {amount}\n Cash\n", cents, true),
    (" Expenses:X  {amount.replace(",", "")}\n Cash  -{amount}\n", cents, false),
    (" Expenses:X  {amount} @@ $22\n Cash  = {amount}\n", 2200, false),
  ][rng.below(5)]

  entry = "2027-01-05 A\n{postings}"
  is_same_currency = (declared == "€") == (used == "€")
  for (text, line) in [(entry + directive, 2), (directive + entry, directive.count("\n") + 2)] {
    if has_decimal_comma and is_same_currency and is_needed {
      expect refusal(text)?.0 == line
    } else {
      expect spending(text) == ["2027-01-05 A {spent}"]
    }
  }
}

test "layout, status marks and balances aren't part of an entry" {
  restyled = "2027/01/05  *  Cafe\n\tCash  = $16\n\t* Expenses:Coffee        $4\n"
  expect read_entries(restyled) == read_entries(coffee)
}

fn is_edit(amount: Str, other: Str) -> Bool {
  text = "commodity 1.000,000 TND\n{coffee}  Assets:Other  "
  read_entries(text + amount) != read_entries(text + other)
}

test is_edit {
  "$4", "$4.000"                        => false
  "$0", "-0.00 $"                       => false
  "-€4", "-4\u{a0}€"                    => false
  "$12000000000", "$12,000,000,000.00"  => false
  "1.5 VTI @ $200", "VTI 1.50@200.00 $" => false
  "20,50 EUR", "EUR 20,5"               => false
  "1.500,000 TND", "1500 TND"           => false
  "1,500 TND", "1500 TND"               => true
  "1,500 EUR", "1500 EUR"               => false
  "1.500 EUR", "1500 EUR"               => true
  "$4", "-$4"                           => true
  "$4", "$40"                           => true
  "$4", "€4"                            => true
  "$4", "4"                             => true
  "1.2345 VTI", "1.2346 VTI"            => true
  "1 VTI @ $4", "1 VTI @@ $4"           => true
  "1 VTI \{$4}", "1 VTI \{$5}"          => true
  "($4 * 2)", "($4 * 3)"                => true
}

test "filling in an amount that was left out is an edit" {
  expect read_entries(coffee.replace("Cash", "Cash  $-4")).keys() != read_entries(coffee).keys()
}

test "notes move with their postings, and a virtual posting's are ignored" {
  (food, home) = ("  Expenses:Food  $4  ; bread\n", "  Expenses:Home  $9\n  ; soap\n")
  entries = read_entries("2027-01-05 (no. 7) Shop\n{food}{home}  Cash\n")
  expect entries.values()[0].notes == ["(no. 7)", "bread", "soap"]
  expect read_entries("2027-01-05 (no.  7) Shop\n{home}{food}  Cash\n") == entries
  expect read_entries(coffee + "  (Budget)  $-4  ; a note\n") == read_entries(coffee)
}

test "the limit is on an entry's sum, whatever the order of its postings" {
  postings = " Expenses:X  $1000000000\n Expenses:Y  $1\n Expenses:Z  $-1\n"
  expect spending("2027-01-05 A\n{postings}") == ["2027-01-05 A 100000000000"]
}

test "an id is the same in every release, and tells alike entries apart" {
  ids = read_entries(coffee + coffee + coffee + "  ; Ann's\n").keys()
  expect ids == [
    "2027-01-05-c4bf4a04f3bfa65fbeb748-1", "2027-01-05-c4bf4a04f3bfa65fbeb748-2",
    "2027-01-05-fc40e2c0c0622ff4b1d046-1",
  ]
}

// With so few values, entries are often alike, or differ in just one way.
data Drawn { is_later: Bool, is_cafe: Bool, is_dear: Bool, has_note: Bool }

fn Drawn.text(self) -> Text {
  header = "2027-01-0{if @is_later { 6 } else { 5 }} {if @is_cafe { "Cafe" } else { "Grocer" }}"
  note = if @has_note { "  ; a note\n" } else { "" }
  "{header}\n{note}  Expenses:Food  ${if @is_dear { 9 } else { 4 }}\n  Cash\n"
}

test "the order of entries changes no entry and no id" (drawn: List<Drawn>, seed: u32) {
  var texts = drawn.map(it => it.text()), rng = random.new(seed)
  entries = read_entries(texts.join(""))
  expect entries.size == drawn.size
  rng.shuffle(edit texts)
  expect read_entries(texts.join("\n")) == entries
}

test "nor do layout, directives, balances, the spelling of amounts or the order of postings" (
  drawn: List<journal_writer.Drawn>,
  seed: u32,
) {
  var rng = random.new(seed)
  one = read(journal_writer.write(drawn, edit rng))
  other = read(journal_writer.write(drawn, edit rng))
  expect one.entries == other.entries and one.non_spending == other.non_spending
}

test "a journal in any layout yields all of its spending, and nothing else" (
  drawn: List<journal_writer.Drawn>,
  seed: u32,
) {
  var rng = random.new(seed)
  expect spending(journal_writer.write(drawn, edit rng)) == journal_writer.spending_of(drawn)
}

test "a damaged journal is read or refused" (at: u8, damage: Text) {
  cut = at % coffee.size
  _ = refusal(coffee[..cut] + damage + coffee[cut..])
}

// Makes one slip of the kind that a person makes in an editor.
fn damaged(text: Str, edit rng: random.Rng) -> Text {
  var lines: List<Text> = text.split('\n').map(line => Text(line))
  (at, other) = (rng.below(lines.size), rng.below(lines.size))
  line = copy lines[at]
  before = line.first_bytes(rng.below(line.size + 1))
  after = line[before.size..]
  typed =
    rng.choice([" ", "  ", "\n", ";", "-", ",", ".", "0", "7", "=", "@", "(", "$", "x"]) else ""
  match rng.below(8) {
    0 => _ = lines.remove(at)
    1 => lines.insert(other, line)
    2 => lines.swap(at, other)
    3 => lines[at] = if line.starts_with(" ") { line.trim() } else { " " + line }
    4 => lines[at] = before
    5 => lines[at] = before + typed + after.last_bytes(max(after.size - 1, 0))
    else => lines[at] = before + typed + after
  }

  lines.join("\n")
}

test "a damaged journal that's accepted spends what a plain reader finds in it" (
  drawn: List<journal_writer.Drawn>,
  seed: u32,
) {
  var rng = random.new(seed)
  text = journal_writer.write(drawn.first_items(3), edit rng)
  expect journal_model.spending(text) == journal_writer.spending_of(drawn.first_items(3))
  for _ in 0..8 {
    changed = damaged(text, edit rng)
    if refusal(changed) is none { expect journal_model.spending(changed) == spending(changed) }
  }
}

// Returns the line with a slip that leaves its meaning plain to a person.
fn mistyped(line: Str, edit rng: random.Rng) -> Text {
  at = rng.below(line.size)
  (before, after) = (line.first_bytes(at), line[line.first_bytes(at).size..])
  if line[0].is_digit() {
    return rng.choice([" {line}", "; new\r{line}", "{line}\ntag trip", "{line}\naccount Cash"])
      else ""
  }

  (ascii, lookalike) = rng.choice(lookalikes) else ("", "")
  (start, rest) = after.cut_text(ascii)
  before + start + (rest.map(it => lookalike + it) else "")
}

const lookalikes = [
  (" ", "\u{a0}"),
  (" ", "\u{2009}"),
  (" ", "\u{3000}"),
  (" ", " \u{200b}"),
  (" ", " \u{200e}"),
  (" ", " \u{feff}"),
  ("-", "\u{2010}"),
  ("-", "\u{2013}"),
  ("-", "\u{2212}"),
  ("-", "\u{ff0d}"),
]

// This needs no second reader, since the writer knows what was spent.
test "a journal with a slip in an entry is refused, or still yields just its spending" (
  drawn: List<journal_writer.Drawn>,
  seed: u32,
) {
  var rng = random.new(seed)
  text = journal_writer.write(drawn.first_items(3), edit rng)
  lines: List<Text> = text.lines().map(line => Text(line))
  for at, line in lines {
    if line.get(0) is not some(' ' | '\t' | '0'..='9') { continue }
    changed = (lines[..at] + [mistyped(line, edit rng)] + lines[at + 1..]).join("\n")
    if refusal(changed) is none {
      expect spending(changed) == journal_writer.spending_of(drawn.first_items(3))
    }
  }
}

// Notes and a directive's own lines are free text. After a mark such as a bracket or a colon, a
// date may belong to the posting.
fn is_posting_with_plain_end(line: Str) -> Bool {
  last = line.trim().bytes.last() else return false
  line[0].is_space()
    and not line.has(';')
    and line.words().first() is not some("note" | "format")
    and (last.is_letter() or last.is_digit() or last == '$')
}

test "no entry is lost by running into the posting above it" (
  drawn: List<journal_writer.Drawn>,
  seed: u32,
) {
  var rng = random.new(seed)
  lines: List<Text> =
    journal_writer.write(drawn.first_items(4), edit rng).lines().map(line => Text(line))
  for at in 1..lines.size {
    is_header = lines[at].get(0) is some('0'..='9')
    if not is_header or not is_posting_with_plain_end(lines[at - 1]) { continue }
    joined = lines[at - 1].trim_end() + lines[at].words().list().join(" ")
    expect refusal((lines[..at - 1] + [joined] + lines[at + 1..]).join("\n"))?.0 == at
  }
}
