import random
import ./journal
import ./journal_writer

fn expenses_in(text: Str) -> List<(Text, Int?)> {
  expenses_of(journal.read(text).entries.values()[0], journal.declarations_in(text))
    .map(it => (it.account, it.cents))
}

test "a saved entry still says what each of its postings spent" (
  drawn: journal_writer.Drawn,
  seed: u32,
) {
  var rng = random.new(seed)
  text = journal_writer.write([drawn], edit rng)
  if journal.read(text).entries.is_empty() { return }
  (found, written) = (expenses_in(text), journal_writer.expenses_of(drawn))
  expect found.size == written.size
  expect written.all(one => found.count(it => it == one) == written.count(it => it == one))
}

test "an amount that wasn't needed counts only if it can be read, in the entry's currency" {
  text = "2027-01-05 Acme\n  Expenses:Food  AMOUNT\n  Expenses:Home\n  Assets:Bank  $-100\n"
  for amount in ["$20", "$20.000", "18 EUR @@ $20"] {
    expect expenses_in(text.replace("AMOUNT", amount))[0].1 == 2000
  }

  for amount in ["20 EUR", "2 KG @ $10", "$20.001", "($10 * 2)", "= $20"] {
    expect expenses_in(text.replace("AMOUNT", amount))[0].1 is none
  }
}
