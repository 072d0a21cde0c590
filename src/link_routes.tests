import tasks
import server/scenarios
import ./household {
  add_receipt, bookkeeper, entry_ids, link_receipt, links_body, new_person, post_links, put_ledger,
  spent, with_server,
}

with scenarios

const charges: List<Text> = [spent("2027-01-05", "Shop", 3000), spent("2027-01-07", "Shop", 2500)]

test "a receipt is assigned to several charges, up to its total to the cent" {
  with_server(() => {
    bea = bookkeeper()
    _ = put_ledger(bea, charges)
    ids = entry_ids(bea)
    receipt = add_receipt(bea, "Shop", 5000)

    expect post_links(bea, receipt, [(ids[0], 3000), (ids[1], 2001)]).text_at("error")
      == "over_total"
    expect bea.get("/receipts/{receipt}").int_at("links.size") == 0
    expect post_links(bea, receipt, [(ids[0], 3000), (ids[1], 2000)]).int_at("unassigned_cents")
      == 0

    entry = bea.get("/entries/{ids[1]}")
    expect entry.int_at("unsupported_cents") == 500 and entry.text_at("receipt_ids.0") == receipt

    expect bea.delete("/receipts/{receipt}/links/{ids[0]}").status() == 204
    expect bea.delete("/receipts/{receipt}/links/{ids[0]}").status() == 404
    expect bea.get("/receipts/{receipt}").int_at("unassigned_cents") == 3000
  })
}

test "an entry takes several receipts, up to what it spent" {
  with_server(() => {
    bea = bookkeeper()
    _ = put_ledger(bea, charges)
    id = entry_ids(bea)[0]
    first = add_receipt(bea, "Shop", 2000)
    second = add_receipt(bea, "Shop", 1500)

    expect post_links(bea, first, [(id, 0)]).status() == 400
    expect post_links(bea, first, [("gone", 1)]).text_at("error") == "no_such_entry"
    expect post_links(bea, first, [(id, 1), (id, 1)]).text_at("error") == "already_linked"
    expect post_links(bea, first, [(id, 2000)]).status() == 200
    expect post_links(bea, second, [(id, 1001)]).text_at("error") == "over_entry"
    expect post_links(bea, second, [(id, 1000)]).status() == 200
  })
}

test "a linked receipt can't be deleted or lowered, and only the bookkeeper corrects it" {
  with_server(() => {
    (bea, ann, al) = (bookkeeper(), new_person("ann", "family"), new_person("al", "accountant"))
    _ = put_ledger(bea, charges)
    id = entry_ids(bea)[0]
    receipt = add_receipt(ann, "Shop", 5000)
    for client in [ann, al] {
      expect post_links(client, receipt, [(id, 3000)]).status() == 403
    }

    _ = post_links(bea, receipt, [(id, 3000)])

    path = "/receipts/{receipt}"
    details = `{"date":"2027-01-05","merchant":"Shop","total_cents":3000}`
    expect ann.put(path, details).status() == 403 and ann.delete(path).status() == 403
    expect bea.put(path, details.replace("3000", "2999")).text_at("error") == "over_total"
    expect bea.put(path, details).status() == 200
    expect bea.delete(path).text_at("error") == "has_links"
    expect al.get(path).contains(id) and not ann.get(path).contains(id)
  })
}

test "two confirmations at once can't overdraw a receipt" {
  with_server(() => {
    bea = bookkeeper()
    _ = put_ledger(bea, charges)
    ids = entry_ids(bea)
    receipt = add_receipt(bea, "Shop", 3000)
    statuses = simulate(only: [], () => {
      tasks.map_index(2, i => post_links(bea, receipt, [(ids[i], 2000)]).status())
    })

    expect statuses.sorted() == [200, 409]
    expect bea.get("/receipts/{receipt}").int_at("unassigned_cents") == 1000
  })
}

test "a link whose entry is gone waits with its cents, until the bookkeeper decides" {
  with_server(() => {
    bea = bookkeeper()
    _ = put_ledger(bea, charges)
    ids = entry_ids(bea)
    receipt = add_receipt(bea, "Shop", 3000)
    linked = post_links(bea, receipt, [(ids[0], 3000)])
    (path, decision) = ("/receipts/{receipt}", "/receipts/{receipt}/decisions/{ids[0]}")
    expect bea.post(decision, links_body([])).status() == 404

    _ = put_ledger(bea, charges.reversed())
    expect bea.get(path).body == linked.body

    _ = put_ledger(bea, [charges[1]])
    waiting = bea.get(path)
    expect waiting.text_at("links.0.status") == "waiting"
    expect waiting.text_at("links.0.reason") == "missing"
    expect waiting.text_at("links.0.former_entry.date") == "2027-01-05"
    expect post_links(bea, receipt, [(ids[1], 1)]).text_at("error") == "over_total"
    expect bea.delete(path).status() == 409 and bea.get("{path}/file").status() == 200

    expect bea.post(decision, links_body([(ids[1], 2501)])).text_at("error") == "over_entry"
    expect bea.get(path).body == waiting.body
    decided = bea.post(decision, links_body([(ids[1], 2500)]))
    expect decided.int_at("links.size") == 1 and decided.text_at("links.0.status") == "confirmed"
    expect decided.int_at("unassigned_cents") == 500
  })
}

test "a confirmation during an upload is refused, or is brought up to date by it" {
  with_server(() => {
    bea = bookkeeper()
    _ = put_ledger(bea, charges)
    id = entry_ids(bea)[0]
    receipt = add_receipt(bea, "Shop", 3000)
    replies = simulate(only: [], () => tasks.map_index(2, i => {
      if i == 0 { put_ledger(bea, []) } else { post_links(bea, receipt, [(id, 3000)]) }
    }))

    expect replies[0].status() == 200
    now = bea.get("/receipts/{receipt}")
    if replies[1].status() == 200 {
      expect now.text_at("links.0.status") == "waiting"
    } else {
      expect replies[1].text_at("error") == "no_such_entry" and now.int_at("links.size") == 0
    }
  })
}

test "a link follows its entry through edits, until the entry spends less than the link" {
  with_server(() => {
    bea = bookkeeper()
    _ = put_ledger(bea, [spent("2027-01-05", "Diner", 3000)])
    receipt = link_receipt(bea, entry_ids(bea)[0], 3000, "Diner")

    _ = put_ledger(bea, [spent("2027-01-07", "The Diner", 3000, "Meals")])
    _ = put_ledger(bea, [spent("2027-01-07", "The Diner", 3600, "Meals")])
    entry = bea.get("/entries")
    expect entry.text_at("items.0.receipt_ids.0") == receipt
    expect entry.int_at("items.0.unsupported_cents") == 600

    _ = put_ledger(bea, [spent("2027-01-07", "The Diner", 2999, "Meals")])
    expect bea.get("/receipts/{receipt}").text_at("links.0.reason") == "lowered"
  })
}

test "with two equally good successors a link waits, even after one of them is deleted" {
  with_server(() => {
    bea = bookkeeper()
    _ = put_ledger(bea, [spent("2027-01-05", "Diner", 3000)])
    receipt = link_receipt(bea, entry_ids(bea)[0], 3000, "Diner")

    rivals = [spent("2027-01-04", "Diner", 3000), spent("2027-01-06", "Diner", 3000)]
    for count in [2, 1] {
      _ = put_ledger(bea, rivals[..count])
      expect bea.get("/receipts/{receipt}").text_at("links.0.reason") == "ambiguous"
      expect bea.get("/receipts/{receipt}/file").body == "a photo from Diner"
    }
  })
}

test "when an entry is refiled as money owed, its link doesn't go to the next day's purchase" {
  with_server(() => {
    bea = bookkeeper()
    lunch = spent("2027-01-05", "Diner", 3000)
    _ = put_ledger(bea, [lunch])
    receipt = link_receipt(bea, entry_ids(bea)[0], 3000, "Diner")

    owed = lunch.replace("Expenses:Food", "Assets:Owed By Work")
    _ = put_ledger(bea, [owed, spent("2027-01-06", "Diner", 3000)])
    expect bea.get("/receipts/{receipt}").text_at("links.0.status") == "waiting"
  })
}

test "a link follows a respelled payee, but doesn't go to one that only looks like it" {
  (payee, cents, replacement, follows) = each(
    ("M&M", 300, spent("2027-01-05", "H&M", 13_000), false),
    ("Check 101", 30_000, spent("2027-01-05", "Check 102", 90_000), false),
    ("Check 101", 30_000, spent("2027-01-05", "Check 102", 30_000), true),
    ("CORNER GROCER 12", 500, spent("2027-01-06", "Corner Grocer", 500), true),
    ("SHELL 5744", 500, spent("2027-01-06", "Shell 5744 pump 2", 500), true),
  )
  with_server(() => {
    bea = bookkeeper()
    _ = put_ledger(bea, [spent("2027-01-05", payee, cents)])
    receipt = link_receipt(bea, entry_ids(bea)[0], cents, payee)

    _ = put_ledger(bea, [replacement])
    now = bea.get("/receipts/{receipt}")
    expect now.int_at("links.0.cents") == cents
    expect now.text_at("links.0.status") == if follows { "confirmed" } else { "waiting" }
    if not follows { expect now.text_at("links.0.reason") == "missing" }
  })
}

test "a proposal still overlooks a name's numbers and repeated words" {
  (merchant, payee) = each(("Store 12", "Store 34"), ("M&M", "H&M"))
  with_server(() => {
    bea = bookkeeper()
    _ = put_ledger(bea, [spent("2027-01-05", payee, 500)])
    receipt = add_receipt(bea, merchant, 500)
    expect bea.get("/receipts/{receipt}/proposals").text_at("proposals.0.kind") == "exact"
  })
}

fn fares_and_rent(fare: Str, rent: Str, paid: Str) -> List<Text> {
  metro = "2027-01-05 Metro\n  Expenses:Food  {fare}\n  Assets:Bank\n"
  landlord = "2027-01-05 Landlord\n  Expenses:Food  {rent}\n  Assets:Bank  {paid}\n"
  [metro, metro, landlord, landlord]
}

test "respelling amounts changes no id and no link, even of entries that are alike" {
  with_server(() => {
    bea = bookkeeper()
    _ = put_ledger(bea, fares_and_rent("$4", "$1204.5", "-$1204.5"))
    ids = entry_ids(bea)
    for i, id in ids {
      cents = bea.get("/entries/{id}").int_at("cents")
      receipt = link_receipt(bea, id, cents, "Receipt {i}")
    }

    linked = bea.get("/receipts").body
    respelled = fares_and_rent("$ 4.00", "1,204.50 $", "$-1,204.50")
    expect put_ledger(bea, respelled).int_at("receipts_waiting") == 0
    expect entry_ids(bea) == ids and bea.get("/receipts").body == linked
  })
}

test "a link for a whole entry is divided when that's split, and one for part of it waits" {
  with_server(() => {
    bea = bookkeeper()
    _ = put_ledger(bea, [spent("2027-01-05", "Shop", 5500)])
    receipt = add_receipt(bea, "Shop", 5500)
    cents = each(5500, 5499)
    _ = post_links(bea, receipt, [(entry_ids(bea)[0], cents)])

    _ = put_ledger(bea, charges)
    now = bea.get("/receipts/{receipt}")
    if cents == 5500 {
      expect [now.text_at("links.0.entry_id"), now.text_at("links.1.entry_id")] == entry_ids(bea)
      expect now.int_at("links.0.cents") == 3000 and now.int_at("links.1.cents") == 2500
    } else {
      expect now.text_at("links.0.reason") == "split" and now.int_at("links.0.cents") == 5499
    }
  })
}

test "when two of a receipt's charges are merged, the link that waits can join the other" {
  with_server(() => {
    bea = bookkeeper()
    _ = put_ledger(bea, charges)
    ids = entry_ids(bea)
    receipt = add_receipt(bea, "Shop", 5500)
    _ = post_links(bea, receipt, [(ids[0], 3000), (ids[1], 2500)])

    _ = put_ledger(bea, [spent("2027-01-05", "Shop", 5500)])
    merged = entry_ids(bea)[0]
    offered = bea.get("/reports/decisions")
    decided = bea.post("/receipts/{receipt}/decisions/{ids[1]}", links_body([(merged, 2500)]))
    expect decided.status() == 200
    expect decided.int_at("links.size") == 1 and decided.int_at("links.0.cents") == 5500
    expect offered.text_at("items.0.decisions.0.proposals.0.links.0.entry_id") == merged
  })
}

test "after the wrong file is uploaded, the right one restores the links" {
  with_server(() => {
    bea = bookkeeper()
    _ = put_ledger(bea, charges)
    ids = entry_ids(bea)
    receipt = add_receipt(bea, "Shop", 5500)
    linked = post_links(bea, receipt, [(ids[0], 3000), (ids[1], 2500)])

    expect put_ledger(bea, [spent("2019-06-01", "Garage", 900)]).int_at("receipts_waiting") == 1
    expect not bea.get("/receipts/{receipt}").contains("confirmed")
    expect put_ledger(bea, charges).int_at("receipts_waiting") == 0
    expect bea.get("/receipts/{receipt}").body == linked.body
  })
}

test "a link isn't restored to an entry that's taken, or that may be the wrong copy" {
  with_server(() => {
    bea = bookkeeper()
    (first, second) = (spent("2027-01-05", "Shop", 3000), spent("2027-01-06", "Shop", 3000))
    cafe = spent("2027-02-01", "Cafe", 400)
    _ = put_ledger(bea, [first, second, cafe, cafe])
    ids = entry_ids(bea)
    receipts = List.filled_by(3, i => add_receipt(bea, "Shop {i}", 3000))
    for i, cents in [3000, 3000, 400] { _ = post_links(bea, receipts[i], [(ids[i], cents)]) }

    _ = put_ledger(bea, [second])
    _ = put_ledger(bea, [first, cafe])
    statuses = receipts.map(id => bea.get("/receipts/{id}").text_at("links.0.status"))
    expect statuses == ["waiting", "confirmed", "waiting"]
  })
}

test "a receipt takes 100 links" {
  with_server(() => {
    bea = bookkeeper()
    _ = put_ledger(bea, [spent("2027-01-05", "Shop", 1).repeat(101)])
    links = entry_ids(bea).map(id => (id, 1))
    receipt = add_receipt(bea, "Shop", 101)
    expect post_links(bea, receipt, links[..100]).status() == 200
    expect post_links(bea, receipt, links[100..]).text_at("error") == "too_many_links"
  })
}

test "a split may take a receipt past 100 links, and it then takes no more" {
  with_server(() => {
    bea = bookkeeper()
    (shops, garage) =
      (spent("2027-01-05", "Shop", 1).repeat(99), spent("2027-06-01", "Garage", 500))
    _ = put_ledger(bea, [shops, spent("2027-03-01", "Vet", 8000), garage])
    ids = entry_ids(bea)
    receipt = add_receipt(bea, "Shop", 9000)
    _ = post_links(bea, receipt, ids[..99].map(id => (id, 1)) + [(ids[99], 8000)])

    parts = spent("2027-03-01", "Vet", 5000) + spent("2027-03-02", "Vet", 3000)
    expect put_ledger(bea, [shops, parts, garage]).int_at("receipts_waiting") == 0
    expect bea.get("/receipts/{receipt}").int_at("links.size") == 101
    refused = post_links(bea, receipt, [(ids[100], 500)])
    expect refused.status() == 409 and refused.text_at("error") == "too_many_links"
  })
}

test "one decision replaces both of a receipt's links that wait for one entry" {
  with_server(() => {
    bea = bookkeeper()
    vet = spent("2027-01-05", "Vet", 8000)
    _ = put_ledger(bea, [vet])
    id = entry_ids(bea)[0]
    receipt = add_receipt(bea, "Vet", 8000)
    _ = post_links(bea, receipt, [(id, 3000)])
    _ = put_ledger(bea, [spent("2027-01-04", "Vet", 8000), spent("2027-01-06", "Vet", 8000)])
    _ = put_ledger(bea, [vet])
    _ = post_links(bea, receipt, [(id, 2000)])
    _ = put_ledger(bea, [])

    now = bea.get("/receipts/{receipt}")
    expect now.int_at("links.size") == 2
    for at, (cents, reason) in [(3000, "ambiguous"), (2000, "missing")] {
      expect now.text_at("links.{at}.entry_id") == id
      expect now.int_at("links.{at}.cents") == cents and now.text_at("links.{at}.reason") == reason
    }

    decided = bea.post("/receipts/{receipt}/decisions/{id}", links_body([]))
    expect decided.int_at("links.size") == 0 and decided.int_at("unassigned_cents") == 8000
  })
}
