import random
import ./journal
import ./journal_writer

fn coverage_in(text: Str, exemptions: [Exemption], supported: Int = 0) -> Coverage {
  policy = Policy(exemptions, () => journal.declarations_in(text))
  policy.coverage_of(journal.read(text).entries.values()[0], supported)
}

fn of_accounts(accounts: [Str]) -> List<Exemption> {
  accounts.map(account => Exemption { note: "why", account: Text(account) })
}

const acme = "2027-01-05 Acme\n  Expenses:Food  $80\n  Expenses:Home:Rent\n  Assets:Bank  $-100\n"

test "an account covers its own spending and its subaccounts', and each posting once" {
  expect coverage_in(acme, of_accounts(["Expenses:Home"])).cents == 2000
  expect coverage_in(acme, of_accounts(["Expenses:Food", "Expenses:Food"])).cents == 8000
  expect coverage_in(acme, of_accounts(["Expenses:Home:Rent", "Expenses"]))
    == Coverage { applied: [0, 1], cents: 10_000 }
  others = [
    "Expenses:Hom", "expenses:home", "Home", "Expenses:", "Expenses:Food:Tea", "Assets:Bank",
  ]
  expect coverage_in(acme, of_accounts(others)) == Coverage {}
}

test "postings whose amounts aren't known are covered together or not at all" {
  text = acme.replace("$80", "70 EUR") + "  Expenses:Fees  $5\n"
  for account in ["Expenses:Food", "Expenses:Home"] {
    expect coverage_in(text, of_accounts([account, "Expenses:Fees"])).cents == 500
  }

  expect coverage_in(text, of_accounts(["Expenses:Food", "Expenses:Home"])).cents == 9500
}

test "a payee is found anywhere in an entry's, in any case" {
  text = acme.replace("Acme", "BÄCKEREI Straße*12")
  for (payee, cents) in [("bäck", 10_000), ("I STRASSE*1", 10_000), ("backerei", 0), ("e 12", 0)] {
    expect coverage_in(text, [Exemption { note: "why", payee: Text(payee) }]).cents == cents
  }
}

test "a payee's last space counts, and a vowel sign or an emoji's style isn't an accent" {
  (payee, typed, cents) = each(
    ("Bar Roma", "Bar  ", 10_000),
    ("Barber", "Bar  ", 0),
    ("Barroma", "Bar  Roma", 0),
    ("रामा स्टोर", "राम", 10_000),
    ("Cafe \u{2615}\u{fe0f}", "\u{2615}", 10_000),
  )
  exemption = Exemption { note: "why", payee: Text(typed) }
  expect coverage_in(acme.replace("Acme", payee), [exemption]).cents == cents
}

test "folding at most triples the size of any character" {
  for code in 0..0x30000 {
    text = "{Char.of(u32(code)) else continue}"
    folded = folding.for_exemption(text)
    expect max(folded.size, unicode.nfd(folded).size) <= 3 * text.size
  }
}

test "the longest payee is found, even if folding its case makes it longer" {
  payee = "\u{390}".repeat(500)
  exemptions = [payee, payee + "x"].map(it => Exemption { note: "why", payee: it })
  expect coverage_in(acme.replace("Acme", payee), exemptions).applied == [0]
}

test "an exemption applies only if all of its conditions are met, by the whole entry" {
  all = Exemption {
    note: "why",
    account: "Expenses:Home",
    payee: "acme",
    up_to_cents: 10_000,
    tip_percent: 25,
  }

  expect coverage_in(acme, [all], supported: 8000).cents == 2000
  expect coverage_in(acme, [all], supported: 7999) == Coverage {}
  for other in [
    Exemption { ..all, account: "Expenses:Fees" },
    Exemption { ..all, payee: "cafe" },
    Exemption { ..all, up_to_cents: 9999 },
  ] {
    expect coverage_in(acme, [other], supported: 8000) == Coverage {}
  }
}

// Some of these are declared to be expenses, and some are parents or lookalikes of those.
const names = [
  "Expenses",
  "Expenses:Food",
  "expenses:Home Goods",
  "EXPENSE",
  "Assets",
  "Ausgaben",
  "Ausgaben:Essen",
  "AusgabenKonto",
  "Our House",
  "Our House:Loan",
]

test "any accounts cover just what was written as spent in them" (
  drawn: journal_writer.Drawn,
  seed: u32,
) {
  var rng = random.new(seed)
  text = journal_writer.write([drawn], edit rng)
  entry = journal.read(text).entries.values().first() else return
  chosen = List.filled_by(rng.below(5), _ => names[rng.below(names.size)])
  written = journal_writer.expenses_of(drawn)
  rest = entry.cents - written.sum(it => it.1 else 0)
  covered = written.filter(it => chosen.any(account => "{it.0}:".starts_with("{account}:")))
  found = coverage_in(text, of_accounts(chosen))
  expect found.cents == covered.sum(it => it.1 else rest)
  for at, account in chosen {
    expect found.applied.has(at) == written.any(it => "{it.0}:".starts_with("{account}:"))
  }
}

// ## Text that reads the same

// Each row has the ways to write one letter, and no two rows read alike. Some accents have no
// single character with their letter. The first row is the space.
const alphabet: List<List<Text>> = [
  [" ", "  ", "\t", " \u{a0}"],
  ["e", "E"],
  ["\u{e9}", "e\u{301}", "\u{c9}", "E\u{341}"],
  ["\u{1eb9}", "e\u{323}"],
  ["\u{1eb9}\u{301}", "\u{e9}\u{323}", "E\u{323}\u{301}"],
  ["\u{117}", "e\u{307}"],
  ["i", "I", "\u{131}", "\u{130}", "I\u{307}", "i\u{307}"],
  ["\u{ed}", "I\u{301}", "\u{131}\u{301}", "\u{130}\u{301}"],
  ["\u{1ecb}", "\u{130}\u{323}", "I\u{323}\u{307}"],
  ["l", "L"],
  ["ł", "Ł"],
  ["l\u{303}", "L\u{303}"],
  ["ハ"],
  ["\u{30d0}", "ハ\u{3099}"],
  ["\u{ac00}", "\u{1100}\u{1161}"],
  ["\u{ac01}", "\u{ac00}\u{11a8}", "\u{1100}\u{1161}\u{11a8}"],
  ["ज"],
  ["\u{95b}", "ज\u{93c}"],
  ["ש"],
  ["\u{fb2a}", "ש\u{5c1}"],
]

// Returns rows of `alphabet`, from a few that are next to each other. No space follows a space.
fn random_rows(count: Int, first: Int, edit rng: random.Rng) -> List<u8> {
  var rows = List<u8>()
  while rows.size < count {
    row = u8(if rng.below(5) == 0 { 0 } else { (first + rng.below(3)) % alphabet.size })
    if row != 0 or rows.last() != 0 { rows.push(row) }
  }

  rows
}

fn written(rows: [u8], edit rng: random.Rng) -> Text {
  rows.map(row => alphabet[row][rng.below(alphabet[row].size)]).join("")
}

test "a payee is found just if its letters are there, however either side is written" (seed: u32) {
  var rng = random.new(seed)
  for first in 0..alphabet.size {
    (payee, phrase) =
      (random_rows(6, first, edit rng), random_rows(1 + rng.below(3), first, edit rng))
    typed = exemption.Pattern.of(written(phrase, edit rng)) else continue
    text = acme.replace("Acme", "x{written(payee, edit rng)}x")
    found = coverage_in(text, [Exemption { note: "why", payee: typed }])
    expect (found.cents > 0) == payee.contains(phrase)
  }
}

// These sort differently when their accents are stored apart.
const accented = [
  "Expenses:Café", "Expenses:Café:Thé", "Expenses:Cafe", "Expenses:Cafe:Thé", "Expenses:Caff",
]

fn stored(text: Str, edit rng: random.Rng) -> Text {
  if rng.below(2) == 0 { unicode.nfc(text) } else { unicode.nfd(text) }
}

test "how the accents of accounts and currencies are stored never changes what's covered" (
  seed: u32,
) {
  var rng = random.new(seed)
  var lines: List<Text> = ["2027-01-05 Acme", "  Expenses:Home", "  Assets:Bank  -100 Kč"]
  for at, account in accented { lines.push("  {account}  {2.pow(at)} Kč") }
  chosen = List.filled_by(1 + rng.below(2), _ => accented[rng.below(accented.size)])

  text = lines.map(line => stored(line, edit rng)).join("\n")
  exemptions = chosen.map(it => Exemption { note: "why", account: stored(it, edit rng) })
  expect coverage_in(text, exemptions) == coverage_in(lines.join("\n"), of_accounts(chosen))
}
