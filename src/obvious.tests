import server/scenarios { TestClient, anonymous, kill, start }
import ./household {
  amounts_at, bookkeeper, column, entry_ids, entry_of, new_person, post_links, post_receipt,
  put_ledger, spent, waiver_body, with_server,
}

const day = "2027-01-05"

fn add_receipt(bea: TestClient, merchant: Str, cents: Int, date: Str = day) -> Text {
  post_receipt(bea, date, merchant, cents).text_at("id")
}

// Returns each confirmed link's receipt, entry and cents, and how many receipts were left.
fn confirm_all(bea: TestClient, query: Str = "") -> (List<(Text, Text, Int)>, Int) {
  reply = bea.post("/proposals/confirm{query}", "")
  expect reply.status() == 200
  links = List.filled_by(
    reply.int_at("confirmed.size"),
    i => (
      reply.text_at("confirmed.{i}.receipt_id"),
      reply.text_at("confirmed.{i}.entry_id"),
      reply.int_at("confirmed.{i}.cents"),
    ),
  )
  (links, reply.int_at("left"))
}

// Returns a line such as "confirmed 3000" for each of a receipt's links.
fn links_on(bea: TestClient, receipt_id: Str) -> List<Text> {
  reply = bea.get("/receipts/{receipt_id}")
  List.filled_by(reply.int_at("links.size"), i => {
    "{reply.text_at("links.{i}.status")} {reply.int_at("links.{i}.cents")}"
  })
}

test "a receipt's only exact proposal is confirmed, as an ordinary link" with scenarios {
  with_server(() => {
    bea = bookkeeper()
    others = [spent(day, "CORNER GROCER 12", 4210), spent(day, "Cafe", 4210)]
    _ = put_ledger(bea, [others.join("\n"), spent("2027-01-07", "Shell", 3000)])
    shell = add_receipt(bea, "Shell", 3000)
    grocer = add_receipt(bea, "Corner Grocer", 4210)

    links = [
      (shell, entry_of(bea, "Shell", 3000), 3000),
      (grocer, entry_of(bea, "CORNER GROCER 12", 4210), 4210),
    ]
    expect confirm_all(bea) == (links, 0)
    expect column(bea, "/reports/unsupported", "payee") == [`"Cafe"`]
    expect bea.post("/proposals/confirm", "").body == `{"confirmed":[],"left":0}`

    kill()
    start([])
    _ = put_ledger(bea, [others.join("\n"), spent("2027-01-08", "Shell", 3000)])
    moved = bea.get("/entries/{entry_of(bea, "Shell", 3000)}")
    expect moved.text_at("date") == "2027-01-08" and moved.text_at("receipt_ids.0") == shell
  })
}

test "a receipt with no exact proposal, or with several, is left" with scenarios {
  with_server(() => {
    bea = bookkeeper()
    _ = put_ledger(bea, [
      spent(day, "Cafe", 450),
      spent("2027-01-08", "Cafe", 450),
      spent(day, "Luigi", 6000),
      spent(day, "AMZN", 2500),
      spent(day, "Costco", 7000),
      spent(day, "Costco", 2000),
    ])
    receipts = [("Cafe", 450), ("Luigi", 5000), ("Amazon", 2500), ("Costco", 9000), ("Vet", 12_300)]
    for (merchant, cents) in receipts { _ = add_receipt(bea, merchant, cents) }

    proposed = bea.get("/proposals").body
    expect confirm_all(bea) == ([], 5)
    expect bea.get("/proposals").body == proposed
  })
}

test "a partly assigned receipt gets a link for the rest" with scenarios {
  with_server(() => {
    bea = bookkeeper()
    _ = put_ledger(bea, [spent(day, "Costco", 7000), spent("2027-01-06", "Costco", 2000)])
    (id, ids) = (add_receipt(bea, "Costco", 9000), entry_ids(bea))
    _ = post_links(bea, id, [(ids[0], 7000)])

    expect confirm_all(bea) == ([(id, ids[1], 2000)], 0)
    expect links_on(bea, id) == ["confirmed 7000", "confirmed 2000"]
  })
}

test "the period and the order go by the receipts' dates" with scenarios {
  with_server(() => {
    bea = bookkeeper()
    _ = put_ledger(bea, [spent(day, "Shell", 3000), spent("2027-02-01", "Vet", 8000)])
    ids = entry_ids(bea)
    vet = add_receipt(bea, "Vet", 8000, "2027-01-31")
    shell = add_receipt(bea, "Shell", 3000)

    expect confirm_all(bea, "?from=2027-02-01") == ([], 0)
    expect confirm_all(bea, "?from=2027-01-31&to=2027-01-05") == ([], 0)
    expect confirm_all(bea, "?from=2027-01-31&to=2027-01-31") == ([(vet, ids[1], 8000)], 0)
    expect bea.delete("/receipts/{vet}/links/{ids[1]}").status() == 204
    expect confirm_all(bea) == ([(shell, ids[0], 3000), (vet, ids[1], 8000)], 0)
  })
}

test "a waiver gives way to an obvious match" with scenarios {
  with_server(() => {
    bea = bookkeeper()
    _ = put_ledger(bea, [spent(day, "Garage", 10_000)])
    entry_id = entry_ids(bea)[0]
    expect bea.post("/waivers", waiver_body(entry_id, 10_000)).status() == 201
    id = add_receipt(bea, "Garage", 10_000)

    expect confirm_all(bea) == ([(id, entry_id, 10_000)], 0)
    expect amounts_at(bea, "/entries/{entry_id}") == [10_000, 0, 0, 0]
    expect bea.get("/waivers").int_at("items.size") == 0
  })
}

test "a link that waits isn't decided by an obvious match" with scenarios {
  with_server(() => {
    bea = bookkeeper()
    _ = put_ledger(bea, [spent(day, "Vet", 8000)])
    id = add_receipt(bea, "Vet", 8000)
    _ = post_links(bea, id, [(entry_ids(bea)[0], 8000)])
    _ = put_ledger(bea, [spent("2027-01-20", "Vet", 8000)])
    waiting = bea.get("/receipts/{id}")
    expect waiting.text_at("links.0.reason") == "missing"

    expect confirm_all(bea) == ([], 0)
    expect bea.get("/receipts/{id}").body == waiting.body
  })
}

test "only the bookkeeper confirms obvious matches, and only with good dates" with scenarios {
  with_server(() => {
    bea = bookkeeper()
    _ = put_ledger(bea, [spent(day, "Shell", 3000)])
    id = add_receipt(bea, "Shell", 3000)

    for client in [new_person("al", "accountant"), new_person("ann", "family")] {
      expect client.post("/proposals/confirm", "").status() == 403
    }

    expect anonymous().post("/proposals/confirm", "").status() == 401
    for query in ["from=soon", "to=2027-02-30"] {
      expect bea.post("/proposals/confirm?{query}", "").status() == 400
    }

    expect links_on(bea, id).is_empty()
  })
}

test "two receipts whose only exact proposal is the same entry are both left" with scenarios {
  with_server(() => {
    bea = bookkeeper()
    _ = put_ledger(bea, [spent("2027-01-09", "Cafe", 450), spent("2027-01-10", "Shell", 3000)])
    ids = entry_ids(bea)
    _ = add_receipt(bea, "Cafe", 450)
    later = add_receipt(bea, "Cafe", 450, "2027-01-09")
    shell = add_receipt(bea, "Shell", 3000)

    expect confirm_all(bea) == ([(shell, ids[1], 3000)], 2)
    expect confirm_all(bea, "?from=2027-01-09") == ([(later, ids[0], 450)], 0)
  })
}

test "a link that the call makes doesn't settle another receipt's choice" with scenarios {
  with_server(() => {
    bea = bookkeeper()
    _ = put_ledger(bea, [spent("2027-02-01", "Cafe", 450), spent("2027-02-20", "Cafe", 450)])
    ids = entry_ids(bea)
    (first, second) = (add_receipt(bea, "Cafe", 450), add_receipt(bea, "Cafe", 450, "2027-02-01"))

    expect confirm_all(bea) == ([(first, ids[0], 450)], 1)
    expect confirm_all(bea) == ([(second, ids[1], 450)], 0)
  })
}

test "a receipt with 100 links is left, and doesn't hold up the others" with scenarios {
  count = each(99, 100)
  with_server(() => {
    bea = bookkeeper()
    _ = put_ledger(bea, [
      spent(day, "Shop", 1).repeat(count),
      spent("2027-01-06", "Shop", 50),
      spent("2027-01-07", "Vet", 8000),
    ])
    ids = entry_ids(bea)
    (shop, vet) = (add_receipt(bea, "Shop", count + 50), add_receipt(bea, "Vet", 8000))
    expect post_links(bea, shop, ids[..count].map(id => (id, 1))).status() == 200

    links = [(shop, ids[count], 50), (vet, ids[count + 1], 8000)]
    expect confirm_all(bea) == if count == 99 { (links[..], 0) } else { (links[1..], 1) }
  })
}
