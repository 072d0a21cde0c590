import json
import server/scenarios
import ./exemption { Exemption }
import ./fixtures { upload_text }
import ./household {
  add_receipt, amounts_at, bookkeeper, column, entry_ids, find_entry_id, link_receipt, new_person,
  post_links, put_ledger, spent, with_server,
}

const house: List<Text> = [
  spent("2027-01-05", "Landlord", 210_000, "Home:Rent"),
  spent("2027-01-05", "Lamps", 3000, "Homeware"),
  "2027-01-05 Acme\n  Expenses:Food  $80.00\n  Expenses:Home\n  Assets:Bank  $-100.00\n",
]

test "an exempt account covers its own postings, once, until the exemption is deleted"
    with scenarios {
  with_server(() => {
    bea = bookkeeper()
    _ = put_ledger(bea, house)
    first = bea.post("/exemptions", `{"note":"house","account":"Expenses:Home"}`).text_at("id")
    expect column(bea, "/reports/unsupported", "payee") == [`"Acme"`, `"Lamps"`]
    expect column(bea, "/reports/unsupported", "unsupported_cents") == ["3000", "8000"]
    expect amounts_at(bea, "/reports/totals") == [0, 0, 212_000, 11_000]

    second =
      bea.post("/exemptions", `{"note":"lease","account":"Expenses:Home:Rent"}`).text_at("id")
    expect amounts_at(bea, "/reports/totals") == [0, 0, 212_000, 11_000]
    expect column(bea, "/reports/excused", "excuses") == [`["house","lease"]`, `["house"]`]
    expect column(bea, "/entries", "exempt_cents") == ["0", "2000", "210000"]

    for id in [first, second] { _ = bea.delete("/exemptions/{id}") }
    expect amounts_at(bea, "/reports/totals") == [0, 0, 0, 223_000]
  })
}

test "exempting a refund's account lowers what another exemption excuses" with scenarios {
  with_server(() => {
    bea = bookkeeper()
    postings = "  Expenses:Food  $10.00\n  Expenses:Home  $20.00\n  Expenses:Coupons  $-3.00\n"
    _ = put_ledger(bea, ["2027-01-05 Shop\n{postings}  Assets:Bank\n"])
    _ = bea.post("/exemptions", `{"note":"food","account":"Expenses:Food"}`)
    expect amounts_at(bea, "/reports/totals") == [0, 0, 1000, 1700]
    _ = bea.post("/exemptions", `{"note":"coupons","account":"Expenses:Coupons"}`)
    expect amounts_at(bea, "/reports/totals") == [0, 0, 700, 2000]
    expect column(bea, "/reports/excused", "excuses") == [`["food","coupons"]`]
  })
}

test "an exemption's payee finds text that reads the same, and is listed as it was typed"
    with scenarios {
  (payee, typed, cents) = each(
    ("Cafe\u{301} Rouge", "Caf\u{e9}", 500),
    ("Caf\u{e9} Rouge", "Cafe\u{301}", 500),
    ("Cafe\u{301} Rouge", "Cafe", 0),
    ("Caf\u{e9} Rouge", "Cafe", 0),
    ("MİGROS", "Migros", 500),
    ("Kırtasiye", "KIRTASİYE", 500),
    ("City  Parking", "City  Parking", 500),
    ("Złota Kaczka", "Zlota", 0),
  )
  with_server(() => {
    bea = bookkeeper()
    _ = put_ledger(bea, [spent("2027-01-05", payee, 500)])
    _ = bea.post("/exemptions", json.object().put("note", "why").put("payee", typed).finish())
    expect amounts_at(bea, "/reports/totals") == [0, 0, cents, 500 - cents]
    expect bea.get("/exemptions").text_at("items.0.payee") == typed
  })
}

test "small fares are exempt as they arrive, and still take receipts" with scenarios {
  with_server(() => {
    bea = bookkeeper()
    _ = bea.post("/exemptions", `{"note":"fares","payee":"mta","up_to_cents":290}`)
    entries: List<Text> = [
      spent("2027-01-05", "MTA*NYCT", 290),
      spent("2027-01-05", "MTA*NYCT", 291),
      spent("2027-01-05", "Cafe", 290),
    ]

    _ = put_ledger(bea, entries)
    fare = find_entry_id(bea, "MTA*NYCT", 290)
    expect column(bea, "/reports/excused", "id") == ["\"{fare}\""]
    _ = put_ledger(bea, entries + [spent("2027-03-01", "MTA*NYCT", 290)])
    expect amounts_at(bea, "/reports/totals?from=2027-03-01") == [0, 0, 290, 0]
    expect amounts_at(bea, "/reports/totals?to=2027-02-28") == [0, 0, 290, 581]
    expect amounts_at(bea, "/reports/totals?from=2027-03-02") == [0, 0, 0, 0]
    expect column(bea, "/reports/excused?to=2027-01-05", "id") == ["\"{fare}\""]

    receipt = add_receipt(bea, "MTA", 290)
    offered = bea.get("/receipts/{receipt}/proposals")
    expect offered.text_at("proposals.0.kind") == "exact"
    expect offered.text_at("proposals.0.links.0.entry_id") == fare
    _ = post_links(bea, receipt, [(fare, 290)])
    expect amounts_at(bea, "/entries/{fare}") == [290, 0, 0, 0]
    expect column(bea, "/reports/excused", "date") == [`"2027-03-01"`]
  })
}

test "a tip is exempt only while it's a small enough share of the receipts" with scenarios {
  with_server(() => {
    bea = bookkeeper()
    _ = bea.post("/exemptions", `{"note":"tips","tip_percent":20}`)
    _ = put_ledger(bea, [spent("2027-01-05", "Luigi", 6000)])
    expect amounts_at(bea, "/reports/totals") == [0, 0, 0, 6000]
    _ = link_receipt(bea, entry_ids(bea)[0], 5000)
    expect amounts_at(bea, "/reports/totals") == [5000, 0, 1000, 0]
    _ = put_ledger(bea, [spent("2027-01-05", "Luigi", 6001)])
    expect amounts_at(bea, "/reports/totals") == [5000, 0, 0, 1001]
  })
}

test "the accountant reads what's excused, and family members don't" with scenarios {
  with_server(() => {
    (ann, al) = (new_person("ann", "family"), new_person("al", "accountant"))
    for path in ["/reports/excused", "/reports/totals"] {
      expect al.get(path).status() == 200 and ann.get(path).status() == 403
      expect al.get("{path}?from=soon").status() == 400
    }
  })
}

// Returns the exempt cents of a ledger, which have to be the same if an older program saved it.
fn exempt_in(text: Str, account: Str) -> Int {
  var state = State {}
  upload_text(edit state, text)
  state.exemptions.put("x", Exemption { note: "why", account: Text(account) })
  var older = copy state
  older.declarations.clear()
  expect exempt_cents(older) == exempt_cents(state)
  exempt_cents(state)
}

fn exempt_cents(state: State) -> Int {
  policy = policy_in(state)
  state.entries.all().to_list().sum(((id, it)) => breakdown_of(state, policy, id, it).exempt_cents)
}

test "exemptions work on a ledger that was saved before there were any" {
  expect exempt_in(house.join("\n"), "Expenses:Home") == 212_000
  declared =
    "2027-01-05 Bank\n  House:Interest  $30\n  House:Loan  $70\n  Expenses:Fees  $5\n  Cash\n"
  expect exempt_in(declared + "account House:Interest  ; type: X\n", "House") == 3000
  expect exempt_in(declared, "House") == 0
}

test "a refund leaves no less than nothing exempt, and no more than was spent" {
  text = "2027-01-05 Shop\n  Expenses:Food  $10\n  Expenses:Coupons  $-3\n  Cash\n"
  expect exempt_in(text, "Expenses:Coupons") == 0 and exempt_in(text, "Expenses:Food") == 700
}
