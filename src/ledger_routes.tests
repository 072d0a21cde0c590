import tasks
import server/scenarios { kill, start }
import ./household {
  add_receipt, bookkeeper, column, entry_ids, new_person, post_links, put_ledger, spent,
  with_server,
}

with scenarios

const cafe = spent("2027-01-06", "Cafe", 400)
const grocer = spent("2027-01-05", "Grocer", 5000)

test "an uploaded ledger replaces the last one, and survives a crash" {
  with_server(() => {
    bea = bookkeeper()
    expect bea.get("/ledger").status() == 404
    expect put_ledger(bea, [cafe, grocer]).int_at("entries") == 2
    entries = bea.get("/entries")
    expect entries.text_at("items.0.payee") == "Grocer" and entries.int_at("items.1.cents") == 400

    expect put_ledger(bea, [cafe]).int_at("version") == 2
    kill()
    start([])
    expect bea.get("/ledger").body == cafe
    expect bea.get("/entries/{entries.text_at("items.0.id")}").status() == 404
    expect bea.get("/entries/{entries.text_at("items.1.id")}").text_at("payee") == "Cafe"
  })
}

test "a ledger that can't be read is refused, and the last one stays" {
  with_server(() => {
    bea = bookkeeper()
    _ = put_ledger(bea, [cafe])
    reply = put_ledger(bea, [grocer, "2027-13-01 Cafe\n"])
    expect reply.status() == 422
    expect reply.text_at("message") == "line 5: write the date as year-month-day"
    expect bea.call_with_bytes("PUT", "/ledger", [0xff]).status() == 422
    expect put_ledger(bea, [cafe.repeat(201)]).status() == 422
    expect bea.get("/ledger").body == cafe
    expect put_ledger(bea, [cafe.repeat(200)]).int_at("entries") == 200
  })
}

const january = "2027-01-05 Shell\n  Expenses:Fuel  $30.00\n  Assets:Bank  $-30.00"
const february = "2027-02-01 Vet\n  Expenses:Pets  $80.00\n  Assets:Bank  $-80.00\n"

test "two files that were joined with no line feed between them are refused" {
  joined = each(
    january + february,
    january.trim_suffix("  $-30.00") + february,
    "{january} = $70.00" + february.replace("2027-02-01", "2027/02/01 *"),
  )
  with_server(() => {
    bea = bookkeeper()
    _ = put_ledger(bea, [cafe])
    reply = put_ledger(bea, [joined])
    expect reply.status() == 422 and reply.text_at("message").starts_with("line 3: ")
    expect bea.get("/ledger").body == cafe

    expect put_ledger(bea, [january, february]).status() == 200
    expect column(bea, "/entries", "payee") == [`"Shell"`, `"Vet"`]
    expect column(bea, "/entries", "cents") == ["3000", "8000"]
  })
}

test "a date in an account or a note isn't taken for a join" {
  text = each(
    january.replace("Fuel", "Trips:2027-02-01 Paris"),
    january.replace("Bank", "Bank:12345-01-02"),
    january + "  ; ref A2027-02-01 paid",
  )
  with_server(() => {
    bea = bookkeeper()
    expect put_ledger(bea, [text]).status() == 200
    expect column(bea, "/entries", "payee") == [`"Shell"`]
    expect column(bea, "/entries", "cents") == ["3000"]
  })
}

test "the accountant only reads the ledger, and family members don't" {
  with_server(() => {
    (ann, al) = (new_person("ann", "family"), new_person("al", "accountant"))
    _ = put_ledger(bookkeeper(), [cafe])
    expect put_ledger(ann, []).status() == 403 and put_ledger(al, []).status() == 403
    id = al.get("/entries").text_at("items.0.id")
    for path in ["/ledger", "/entries", "/entries/{id}"] {
      expect al.get(path).status() == 200 and ann.get(path).status() == 403
    }
  })
}

test "two uploads at once never leave a mixture" {
  with_server(() => {
    bea = bookkeeper()
    texts = [cafe, grocer]
    statuses =
      simulate(only: [], () => tasks.map_index(2, i => put_ledger(bea, [texts[i]]).status()))
    expect statuses.has(200) and statuses.all(status => status == 200 or status == 409)
    entries = bea.get("/entries")
    expect entries.int_at("items.size") == 1
    expect bea.get("/ledger").contains(entries.text_at("items.0.payee"))
  })
}

test "spending in a declared expense account is listed, wherever it's declared" {
  with_server(() => {
    bea = bookkeeper()
    entries = spent("2027-01-05", "Markt", 1200).replace("Expenses:Food", "Ausgaben:Essen")
      + spent("2027-01-05", "Bank", 500).replace("Expenses:Food", "AusgabenKonto")
    expect put_ledger(bea, [entries, "account Ausgaben  ; type: X"]).int_at("entries") == 1
    expect bea.get("/reports/unsupported").int_at("items.0.unsupported_cents") == 1200
    ids = entry_ids(bea)
    receipt = add_receipt(bea, "Markt", 1200)
    linked = post_links(bea, receipt, [(ids[0], 1200)])

    directive = "account Ausgaben\n  ; type: expense\n"
    expect put_ledger(bea, [directive, entries]).status() == 200
    expect entry_ids(bea) == ids and bea.get("/receipts/{receipt}").body == linked.body

    refused = put_ledger(bea, [directive + "  alias essen\n", entries])
    expect refused.status() == 422 and refused.text_at("message").starts_with("line 3:")
  })
}

test "a comma is refused in a currency that's declared with a decimal comma" {
  with_server(() => {
    bea = bookkeeper()
    _ = put_ledger(bea, [cafe])
    coffee = cafe.replace("$4.00", "1,500 TND")
    refused = put_ledger(bea, [coffee, "commodity 1.000,000 TND"])
    expect refused.status() == 422 and refused.text_at("message").starts_with("line 2:")
    expect bea.get("/ledger").body == cafe

    _ = put_ledger(bea, [coffee, "commodity 1,000.00 TND"])
    expect bea.get("/entries").int_at("items.0.cents") == 150_000
    _ = put_ledger(bea, ["commodity 1.000,00 EUR", cafe.replace("$4.00", "20,50 EUR @@ $22.00")])
    expect bea.get("/entries").int_at("items.0.cents") == 2200
  })
}
