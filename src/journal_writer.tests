// Writes drawn entries as a journal, in a layout that's chosen at random. It shares no code with
// the reader, and knows what each entry spent without reading anything.
import random { Rng }

// With so few values, entries are often alike, or differ in just one way.
type Few = Int where 0 <= it <= 2

table Account  | text: Literal         | is_expense: Bool {
  food         | "Expenses:Food"       | true
  home         | "expenses:Home Goods" | true
  other        | "EXPENSE"             | true
  cash         | "Assets:Cash"         | false
  claimed_back | "Income:Expenses"     | false
  owed         | "Expenses Owed:Ann"   | false
  declared     | "Ausgaben"            | true
  under_that   | "Ausgaben:Essen:Brot" | true
  look_alike   | "AusgabenKonto"       | false
  nested       | "Our House:Costs:Gas" | true
  above_that   | "Our House"           | false
  beside_that  | "Our House:Loan"      | false
}

const declared_expenses = ["Ausgaben", "Our House:Costs"]

// What may follow such an account's name in its directive.
const expense_tags = [
  "  ; type: X\n",
  " ;type:x\n",
  "\t; since: 2020, type: EXPENSE , owner: Ann\n",
  "\n  ; type: Expense\n",
  "  ; our spending\n  note Since 2020\n  ; all of it has type:X\n",
]

// Each <CURRENCY|NUMBER> is an amount, which is spelled at random whenever it's written.
table Price      | text: Literal                             | cents: Int {
  small          | "<$|4>"                                   | 400
  large          | "<$|1204.5>"                              | 120_450
  cent           | "<$|0.01>"                                | 1
  coupon         | "<$|-4>"                                  | -400
  refund         | "<$|-2.1>"                                | -210
  foreign        | "<EUR|20> @@ <$|22>"                      | 2200
  foreign_refund | "<EUR|-2> @@ <$|2.2>"                     | -220
  lot            | `<VTI|10> {<$|2>} [2026-01-02] @@ <$|20>` | 2000
  gift_card      | `<"GIFT-CARD"|1> @@ <$|25>`               | 2500
  gift_refund    | `<"CARD 4"|-1> @@ <$|25>`                 | -2500
}

data Item { account: Account, price: Price, notes: Few }

// `payer` pays for the items, or else a card does. `unstated` is the posting that leaves out its
// amount, counting from the payer's.
pub data Drawn {
  day: Few,
  payee: Few,
  notes: Few,
  items: Items,
  payer: Account?,
  unstated: Few?,
  copies: Few,
}

type Items = List<Item> where it.size <= 3

const payees = ["Cafe", "Corner Grocer", "Bäckerei 24"]

// Returns a line for each entry that spent something, in sorted order.
pub fn spending_of(drawn: [Drawn]) -> List<Text> {
  var lines = List<Text>()
  for entry in drawn {
    var cents = entry.items.filter(item => item.account.is_expense).sum(item => item.price.cents)
    if entry.payer?.is_expense == true { cents -= entry.items.sum(item => item.price.cents) }
    if cents <= 0 { continue }
    lines.grow_by(1 + entry.copies, "2027-01-0{5 + entry.day} {payees[entry.payee]} {cents}")
  }

  lines.sorted()
}

// Returns each of the entry's postings to an expense account, and its worth unless that's left out.
pub fn expenses_of(entry: Drawn) -> List<(Text, Int?)> {
  var found = List<(Text, Int?)>()
  if entry.payer is some(payer) and payer.is_expense {
    paid = -entry.items.sum(item => item.price.cents)
    found.push((payer.text, if entry.unstated == 0 { none } else { paid }))
  }

  for at, Item { account, price, .. } in entry.items {
    if not account.is_expense { continue }
    found.push((account.text, if entry.unstated == at + 1 { none } else { price.cents }))
  }

  found
}

// Each call gives the same entries in another order and layout.
pub fn write(drawn: [Drawn], edit rng: Rng) -> Text {
  var blocks = declared_expenses.map(account => "account {account}{pick(expense_tags, edit rng)}")
  for entry in drawn {
    for _ in 0..=entry.copies { blocks.push(entry_text(entry, edit rng)) }
  }

  rng.shuffle(edit blocks)
  var text = pick(["", "\u{feff}"], edit rng)
  for block in blocks {
    for _ in 0..rng.below(3) { text.add(pick(fillers, edit rng)) }
    text.add(block)
  }

  text.add(pick(fillers, edit rng))
  text.trim_suffix(pick(["", "\n"], edit rng)).replace("\n", pick(["\n", "\r\n", " \n"], edit rng))
}

// What may stand between entries. None of it is spending, though some of it looks that way.
const fillers = [
  "\n",
  " \t\n  ; an indented comment\n",
  "; 2027-01-05 Cafe\n;  Expenses:Food  $4\n",
  "# a comment\n* a heading\n% a comment\n| a comment\n",
  "comment\n2027-01-05 Cafe\n  Expenses:Food  $4\n\ninclude 2026.journal\nend comment\n",
  "account Expenses:Food  ; type:X\n  note What we eat\n",
  "account Assets:Cash  ; type: C\naccount Ausgaben:Essen  ; type: A\n",
  "account Our House  ; subtype: X, type: Xmas\n  ; was: type: X\n  note type: X\n",
  "account Our House:Loan\n; type: X\npayee AusgabenKonto  ; type: X\n",
  "comment\naccount Assets  ; type: X\nend comment\n",
  "commodity $\n  format $1,000.00\n",
  "payee Cafe\ntag trip\n",
  "P 2027-01-05 EUR $1.1234\nN $\n",
  "~ monthly\n  Expenses:Rent  $900\n  Assets:Bank\n",
  "= Expenses:Food\n  Expenses:Tax  0.2\n  Assets:Bank  -0.2\n",
]

fn entry_text(entry: Drawn, edit rng: Rng) -> Text {
  mark = pick(["-", "/", "."], edit rng)
  zero = pick(["0", ""], edit rng)
  second_date = pick(["", "=2027-01-09"], edit rng)
  date = "2027{mark}{zero}1{mark}{zero}{5 + entry.day}{second_date}"
  payee = payees[entry.payee]
  description = [payee, "{payee} ; by Ann", "(no. 104) {payee} | weekly shop"][entry.notes]
  var text = spaced("{date} {status(edit rng)}{description}", edit rng) + "\n"
  if entry.notes == 2 { text.add(spaced(" ; paid in person", edit rng) + "\n") }

  paid = -entry.items.sum(item => item.price.cents)
  amount =
    "<$|{if paid < 0 { "-" } else { "" }}{paid.abs() / 100}.{(paid.abs() % 100).zero_pad(2)}>"
  payer = entry.payer?.text else "Liabilities:Card"

  // An expense with no amount and no other posting is a slip, which is refused.
  is_worked_out = entry.unstated == 0 and (entry.payer is none or not entry.items.is_empty())
  var postings: List<Text> = [
    posting_text(payer, if is_worked_out { "" } else { amount }, 0, edit rng),
  ]
  for at, item in entry.items {
    stated = if entry.unstated == at + 1 { "" } else { item.price.text }
    postings.push(posting_text(item.account.text, stated, item.notes, edit rng))
  }

  postings.push(pick(virtual_postings, edit rng))
  rng.shuffle(edit postings)
  text + postings.join("")
}

const virtual_postings = [
  "",
  "  (Expenses:Planned)  $9  ; a budget\n",
  "  [Expenses:Planned]  $9\n  ; a budget\n  [Assets:Envelope]\n",
]

fn posting_text(account: Str, amount: Str, notes: Few, edit rng: Rng) -> Text {
  var text = spaced(" {status(edit rng)}", edit rng) + account
  if not amount.is_empty() {
    balance = pick(["", " = ${rng.below(99)}", "==* $-{rng.below(99)}"], edit rng)
    gap = pick(["  ", "\t", " \t", "      "], edit rng)
    text.add(gap + spaced(with_amounts(amount, edit rng) + balance, edit rng))
  }

  // A posting's notes may begin on its own line or on the next.
  for note in [["; bread"][..0], ["; bread"][..], ["; to share", "; and bread"][..]][notes] {
    gap = if text.has(';') { "\n " } else { pick(["  ", "\n "], edit rng) }
    text.add(spaced(gap + note, edit rng))
  }

  text + "\n"
}

fn with_amounts(template: Str, edit rng: Rng) -> Text {
  (before, marked) = template.cut('<')
  (amount, after) = (marked else return before).cut('>')
  (currency, number) = amount.cut('|')
  before + spelled(currency, number else "", edit rng) + with_amounts(after else "", edit rng)
}

fn spelled(currency: Str, number: Str, edit rng: Rng) -> Text {
  sign = if number.starts_with("-") { "-" } else { "" }
  (whole, fraction) = number.trim_prefix("-").cut('.')
  units = whole.to_int() else panic("that's a number")
  places = (fraction else "").pad_end(2, '0').trim_suffix("0").trim_suffix("0")
  padded = places.pad_end(rng.below(3), '0')
  left_out = if units == 0 and not padded.is_empty() { "" } else { whole }
  digits = pick([whole, "0{whole}", units.with_commas(), left_out], edit rng)
    + if padded.is_empty() { pick(["", "."], edit rng) } else { ".{padded}" }
  gap = pick(["", " "], edit rng)
  pick(
    [
      "{sign}{currency}{gap}{digits}",
      "{currency}{gap}{sign}{digits}",
      "{sign}{digits}{gap}{currency}",
    ],
    edit rng,
  )
}

fn status(edit rng: Rng) -> Text { pick(["", "* ", "! "], edit rng) }

fn spaced(text: Str, edit rng: Rng) -> Text {
  text.replace(" ", pick([" ", "   ", "\t"], edit rng))
}

fn pick(choices: [Str], edit rng: Rng) -> Text { choices[rng.below(choices.size)] }
