import random
import ./journal_writer

fn coverage_in(text: Str, exemptions: [Exemption], supported: Int = 0) -> Coverage {
  policy = Policy(exemptions, () => journal.declarations_in(text))
  policy.coverage_of(journal.read(text).entries.values()[0], supported)
}

fn of_accounts(accounts: [Str]) -> List<Exemption> {
  accounts.map(account => Exemption { note: "why", account: Text(account) })
}

const acme = "2027-01-05 Acme\n  Expenses:Food  $80\n  Expenses:Home:Rent\n  Assets:Bank  $-100\n"

test "an account covers its own spending and its subaccounts', and each posting once" {
  expect coverage_in(acme, of_accounts(["Expenses:Home"])).cents == 2000
  expect coverage_in(acme, of_accounts(["Expenses:Food", "Expenses:Food"])).cents == 8000
  expect coverage_in(acme, of_accounts(["Expenses:Home:Rent", "Expenses"]))
    == Coverage { applied: [0, 1], cents: 10_000 }
  others = [
    "Expenses:Hom", "expenses:home", "Home", "Expenses:", "Expenses:Food:Tea", "Assets:Bank",
  ]
  expect coverage_in(acme, of_accounts(others)) == Coverage {}
}

test "postings whose amounts aren't known are covered together or not at all" {
  text = acme.replace("$80", "70 EUR") + "  Expenses:Fees  $5\n"
  for account in ["Expenses:Food", "Expenses:Home"] {
    expect coverage_in(text, of_accounts([account, "Expenses:Fees"])).cents == 500
  }

  expect coverage_in(text, of_accounts(["Expenses:Food", "Expenses:Home"])).cents == 9500
}

test "a payee is found anywhere in an entry's, in any case" {
  text = acme.replace("Acme", "BÄCKEREI Straße*12")
  for (payee, cents) in [("bäck", 10_000), ("I STRASSE*1", 10_000), ("backerei", 0), ("e 12", 0)] {
    expect coverage_in(text, [Exemption { note: "why", payee: Text(payee) }]).cents == cents
  }
}

test "the longest payee is found, even if folding its case makes it longer" {
  payee = "\u{390}".repeat(500)
  exemptions = [payee, payee + "x"].map(it => Exemption { note: "why", payee: it })
  expect coverage_in(acme.replace("Acme", payee), exemptions).applied == [0]
}

test "an exemption applies only if all of its conditions are met, by the whole entry" {
  all = Exemption {
    note: "why",
    account: "Expenses:Home",
    payee: "acme",
    up_to_cents: 10_000,
    tip_percent: 25,
  }

  expect coverage_in(acme, [all], supported: 8000).cents == 2000
  expect coverage_in(acme, [all], supported: 7999) == Coverage {}
  for other in [
    Exemption { ..all, account: "Expenses:Fees" },
    Exemption { ..all, payee: "cafe" },
    Exemption { ..all, up_to_cents: 9999 },
  ] {
    expect coverage_in(acme, [other], supported: 8000) == Coverage {}
  }
}

// Some of these are declared to be expenses, and some are parents or lookalikes of those.
const names = [
  "Expenses",
  "Expenses:Food",
  "expenses:Home Goods",
  "EXPENSE",
  "Assets",
  "Ausgaben",
  "Ausgaben:Essen",
  "AusgabenKonto",
  "Our House",
  "Our House:Loan",
]

test "any accounts cover just what was written as spent in them" (
  drawn: journal_writer.Drawn,
  seed: u32,
) {
  var rng = random.new(seed)
  text = journal_writer.write([drawn], edit rng)
  entry = journal.read(text).entries.values().first() else return
  chosen = List.filled_by(rng.below(5), _ => names[rng.below(names.size)])
  written = journal_writer.expenses_of(drawn)
  rest = entry.cents - written.sum(it => it.1 else 0)
  covered = written.filter(it => chosen.any(account => "{it.0}:".starts_with("{account}:")))
  found = coverage_in(text, of_accounts(chosen))
  expect found.cents == covered.sum(it => it.1 else rest)
  for at, account in chosen {
    expect found.applied.has(at) == written.any(it => "{it.0}:".starts_with("{account}:"))
  }
}
