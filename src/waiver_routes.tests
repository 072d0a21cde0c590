import tasks
import server/scenarios { TestClient, kill, start }
import ./household {
  add_receipt, amounts_at, bookkeeper, column, entry_ids, find_entry_id, link_receipt, links_body,
  new_person, post_links, post_receipt, put_ledger, spent, waiver_body, with_server,
}

with scenarios

fn garage(cents: Int, day: Int = 5) -> Text { spent("2027-01-0{day}", "Garage", cents) }

// Uploads a ledger with just this entry, and returns its id.
fn upload_one(bea: TestClient, entry: Str) -> Text {
  expect put_ledger(bea, [entry]).status() == 200
  entry_ids(bea)[0]
}

fn waive(bea: TestClient, entry_id: Str, cents: Int, note: Str = "lost") -> Text {
  reply = bea.post("/waivers", waiver_body(entry_id, cents, note))
  expect reply.status() == 201
  reply.text_at("id")
}

// Returns a line such as "lost 2000 lowered" for each waiver, oldest first.
fn listed(client: TestClient, query: Str = "") -> List<Text> {
  list = client.get("/waivers{query}")
  List.filled_by(list.int_at("items.size"), i => {
    status = list.text_at("items.{i}.status")
    why = if status == "waiting" { list.text_at("items.{i}.reason") } else { status }
    "{list.text_at("items.{i}.note")} {list.int_at("items.{i}.cents")} {why}"
  })
}

fn totals(client: TestClient) -> List<Int> { amounts_at(client, "/reports/totals") }

test "a waiver takes what the receipts leave, and gives way to later ones for good" {
  with_server(() => {
    bea = bookkeeper()
    entry_id = upload_one(bea, garage(10_000))
    _ = link_receipt(bea, entry_id, 3000)
    expect bea.post("/waivers", waiver_body(entry_id, 7001)).status() == 409
    _ = waive(bea, entry_id, 7000)
    expect bea.post("/waivers", waiver_body(entry_id, 1)).status() == 409

    second = link_receipt(bea, entry_id, 5000)
    expect listed(bea) == ["lost 2000 confirmed"]
    _ = bea.delete("/receipts/{second}/links/{entry_id}")
    expect listed(bea) == ["lost 2000 confirmed"] and totals(bea) == [3000, 2000, 0, 5000]
    _ = link_receipt(bea, entry_id, 7000)
    expect listed(bea).is_empty() and totals(bea) == [10_000, 0, 0, 0]
  })
}

test "a waiver is replaced with the same checks, or deleted" {
  with_server(() => {
    bea = bookkeeper()
    _ = put_ledger(bea, [garage(100), garage(200, day: 6)])
    ids = entry_ids(bea)
    path = "/waivers/{waive(bea, ids[0], 50)}"
    other = waive(bea, ids[1], 200, "paid in cash")
    for (body, status) in [
      (waiver_body(ids[0], 1, " "), 400),
      (waiver_body(ids[0], 1, "x".repeat(201)), 400),
      (waiver_body(ids[0], 0), 400),
      (waiver_body(ids[0], 101), 409),
      (waiver_body(ids[1], 1), 409),
      (waiver_body("gone", 1), 409),
    ] {
      expect bea.post("/waivers", body).status() == status
        and bea.put(path, body).status() == status
    }

    expect bea.post("/waivers", waiver_body("gone", 1)).text_at("error") == "no_such_entry"
    expect bea.get("/waivers?status=lost").status() == 400
    expect bea.put(path, waiver_body(ids[0], 100, "faded")).status() == 200
    expect listed(bea) == ["faded 100 confirmed", "paid in cash 200 confirmed"]
    expect bea.delete("/waivers/{other}").status() == 204
    expect bea.delete("/waivers/{other}").status() == 404
    expect bea.put("/waivers/{other}", waiver_body(ids[1], 1)).status() == 404
    expect bea.put(path, waiver_body(ids[1], 150)).text_at("entry_id") == ids[1]
    expect column(bea, "/reports/unsupported", "unsupported_cents") == ["100", "50"]
  })
}

test "the accountant only reads waivers, and family members don't" {
  with_server(() => {
    (bea, ann, al) = (bookkeeper(), new_person("ann", "family"), new_person("al", "accountant"))
    entry_id = upload_one(bea, garage(100))
    (path, body) = ("/waivers/{waive(bea, entry_id, 50)}", waiver_body(entry_id, 1))
    for client in [ann, al] {
      expect client.post("/waivers", body).status() == 403
      expect client.put(path, body).status() == 403 and client.delete(path).status() == 403
    }

    expect listed(al) == ["lost 50 confirmed"] and ann.get("/waivers").status() == 403
  })
}

test "a waiver comes before the exemptions, and neither changes a proposal" {
  with_server(() => {
    bea = bookkeeper()
    entry_id = upload_one(bea, garage(10_000))
    _ = post_receipt(bea, "2027-01-05", "Garage", 10_000)
    proposals = bea.get("/proposals").body
    _ = bea.post("/exemptions", `{"note":"car","payee":"garage"}`)
    id = waive(bea, entry_id, 4000)
    expect totals(bea) == [0, 4000, 6000, 0]
    _ = bea.put("/waivers/{id}", waiver_body(entry_id, 10_000))
    expect column(bea, "/reports/excused", "excuses") == [`["lost","car"]`]
    expect totals(bea) == [0, 10_000, 0, 0] and bea.get("/proposals").body == proposals
  })
}

test "two waivers, a link and an upload at once never count a cent twice" {
  with_server(() => {
    bea = bookkeeper()
    entry_id = upload_one(bea, garage(10_000))
    receipt = add_receipt(bea, "Garage", 5000)
    statuses = simulate(only: [], () => tasks.map_index(4, i => match i {
      0 | 1 => bea.post("/waivers", waiver_body(entry_id, 8000)).status()
      2 => post_links(bea, receipt, [(entry_id, 5000)]).status()
      else => put_ledger(bea, [garage(10_000, day: 6)]).status()
    }))

    expect statuses[..2].sorted() == [201, 409] or statuses[..2] == [409, 409]
    expect statuses[2] is 200 | 409 and statuses[3] == 200
    supported = if statuses[2] == 200 { 5000 } else { 0 }
    waived = if statuses.has(201) { min(8000, 10_000 - supported) } else { 0 }
    expect totals(bea) == [supported, waived, 0, 10_000 - supported - waived]
  })
}

// ## Uploads

test "a waiver follows an edit until there's no room for it, and can then be replaced" {
  with_server(() => {
    bea = bookkeeper()
    entry_id = upload_one(bea, garage(10_000))
    _ = link_receipt(bea, entry_id, 8000)
    id = waive(bea, entry_id, 2000)
    expect put_ledger(bea, [garage(11_000)]).int_at("waivers_waiting") == 0
    expect totals(bea) == [8000, 2000, 0, 1000] and listed(bea, "?status=waiting").is_empty()

    lowered = put_ledger(bea, [garage(9000)])
    expect lowered.int_at("waivers_waiting") == 1 and lowered.int_at("receipts_waiting") == 0
    expect listed(bea, "?status=waiting") == ["lost 2000 lowered"]
    expect bea.get("/waivers").int_at("items.0.former_entry.cents") == 11_000
    expect totals(bea) == [8000, 0, 0, 1000]

    _ = bea.put("/waivers/{id}", waiver_body(entry_ids(bea)[0], 1000))
    expect listed(bea) == ["lost 1000 confirmed"] and totals(bea) == [8000, 1000, 0, 0]
  })
}

test "a waiver waits beside a link that waits, and gives way to the decision" {
  with_server(() => {
    bea = bookkeeper()
    old_id = upload_one(bea, garage(10_000))
    receipt = link_receipt(bea, old_id, 8000)
    id = waive(bea, old_id, 2000)
    entry_id = upload_one(bea, garage(7000))
    expect listed(bea) == ["lost 2000 lowered"] and totals(bea) == [0, 0, 0, 7000]

    _ = bea.put("/waivers/{id}", waiver_body(entry_id, 2000))
    _ = bea.post("/receipts/{receipt}/decisions/{old_id}", links_body([(entry_id, 6500)]))
    expect totals(bea) == [6500, 500, 0, 0]
  })
}

test "a waiver for a whole entry is divided in a split, and waits in a tie" {
  parts: List<Text> = [spent("2027-01-05", "Costco", 6000), spent("2027-01-05", "Costco", 3000)]
  rivals: List<Text> = [spent("2027-01-06", "Costco", 9000), spent("2027-01-07", "Costco", 9000)]
  (cents, became, expected, unsupported) = each(
    (9000, parts, "lost 3000 confirmed, lost 6000 confirmed", 0),
    (5000, parts, "lost 5000 split", 9000),
    (9000, rivals, "lost 9000 ambiguous", 18_000),
  )
  with_server(() => {
    bea = bookkeeper()
    id = waive(bea, upload_one(bea, spent("2027-01-05", "Costco", 9000)), cents)
    _ = put_ledger(bea, became)
    expect listed(bea).sorted().join(", ") == expected and totals(bea)[3] == unsupported
    expect bea.delete("/waivers/{id}").status() == 204
  })
}

test "after the wrong file and a restart, the right one restores a link and a waiver" {
  with_server(() => {
    bea = bookkeeper()
    entry_id = upload_one(bea, garage(10_000))
    receipt = link_receipt(bea, entry_id, 8000)
    _ = waive(bea, entry_id, 2000)
    _ = put_ledger(bea, [])
    expect bea.get("/receipts/{receipt}").text_at("links.0.reason") == "missing"
    expect listed(bea) == ["lost 2000 missing"]

    kill()
    start([])
    _ = put_ledger(bea, [garage(10_000).replace("$100.00", "$100")])
    expect listed(bea) == ["lost 2000 confirmed"] and totals(bea) == [8000, 2000, 0, 0]
  })
}

test "a restored link shrinks a waiver that followed an edit there, and the missing one waits on" {
  with_server(() => {
    bea = bookkeeper()
    _ = put_ledger(bea, [garage(10_000), garage(9000)])
    (first, second) = (find_entry_id(bea, "Garage", 10_000), find_entry_id(bea, "Garage", 9000))
    _ = link_receipt(bea, first, 8000)
    _ = waive(bea, first, 2000)
    _ = waive(bea, second, 9000, "cash")
    _ = put_ledger(bea, [garage(9000)])
    _ = put_ledger(bea, [garage(10_000)])
    expect listed(bea) == ["lost 2000 missing", "cash 2000 confirmed"]
    expect totals(bea) == [8000, 2000, 0, 0]
  })
}

test "the oldest missing waiver is restored, once all of its entry's copies are back" {
  with_server(() => {
    bea = bookkeeper()
    fare = garage(100)
    _ = put_ledger(bea, [fare, fare])
    _ = waive(bea, entry_ids(bea)[0], 60, "older")
    _ = put_ledger(bea, [])
    _ = waive(bea, upload_one(bea, fare), 30, "newer")
    expect listed(bea) == ["older 60 missing", "newer 30 confirmed"]
    expect put_ledger(bea, []).int_at("waivers_waiting") == 2
    _ = put_ledger(bea, [fare, fare])
    expect listed(bea) == ["older 60 confirmed", "newer 30 missing"]
  })
}
