import server/scenarios
import ./household {
  add_receipt, bookkeeper, entry_ids, link_receipt, new_person, post_links, put_ledger, spent,
  with_server,
}

with scenarios

const entries: List<Text> = [
  spent("2026-12-31", "Cafe", 400),
  spent("2027-01-05", "AMAZON MKTP", 3000),
  spent("2027-02-04", "Amazon.com", 2500),
]

test "a proposal can be confirmed as it is, and its charges aren't proposed again" {
  with_server(() => {
    (bea, ann) = (bookkeeper(), new_person("ann", "family"))
    _ = put_ledger(bea, entries)
    id = add_receipt(ann, "Amazon", 5500)
    other = add_receipt(ann, "Amazon", 3000, "2027-01-06")
    for path in ["/proposals", "/receipts/{id}/proposals"] { expect ann.get(path).status() == 403 }

    all = bea.get("/proposals")
    expect all.text_at("items.0.proposals.0.kind") == "several_charges"
    expect all.text_at("items.1.proposals.0.kind") == "exact"
    body = "\{\"links\":{all.json_at("items.0.proposals.0.links")}}"
    expect bea.post("/receipts/{id}/links", body).int_at("unassigned_cents") == 0

    expect bea.get("/proposals").int_at("items.size") == 1
    expect bea.get("/receipts/{id}/proposals").int_at("proposals.size") == 0
    expect bea.get("/receipts/{other}/proposals").int_at("proposals.size") == 0
  })
}

test "several charges are looked for only among the merchant's 16 nearest" {
  nearer = each(14, 15)
  with_server(() => {
    bea = bookkeeper()
    _ = put_ledger(bea, [
      spent("2027-01-05", "Shop", 1).repeat(nearer),
      spent("2027-01-15", "Shop", 3000),
      spent("2027-01-16", "Shop", 2000),
    ])
    id = add_receipt(bea, "Shop", 5000)
    found = bea.get("/receipts/{id}/proposals")
    if nearer == 14 {
      expect found.text_at("proposals.0.kind") == "several_charges"
    } else {
      expect found.status() == 200 and not found.contains("several_charges")
    }
  })
}

test "receipts at the ends of the calendar are matched too" {
  with_server(() => {
    bea = bookkeeper()
    dates = ["0000-01-01", "9999-12-31"]
    _ = put_ledger(bea, dates.map(date => spent(date, "Cafe", 400)))
    for date in dates {
      found = bea.get("/receipts/{add_receipt(bea, "Cafe", 400, date)}/proposals")
      expect found.int_at("proposals.size") == 1
        and found.text_at("proposals.0.charges.0.date") == date
    }
  })
}

test "spending is unsupported, and a receipt unused, until its last cent is assigned" {
  with_server(() => {
    (bea, al) = (bookkeeper(), new_person("al", "accountant"))
    _ = put_ledger(bea, entries)
    ids = entry_ids(bea)
    cafe = add_receipt(bea, "Cafe", 400, "2026-12-31")
    amazon = add_receipt(bea, "Amazon", 3000)
    expect al.get("/reports/unused").int_at("items.size") == 2
    expect al.get("/reports/unsupported").int_at("items.size") == 3
    expect al.get("/reports/unsupported?from=2027-01-05&to=2027-02-04").int_at("items.size") == 2
    expect al.get("/reports/unsupported?from=2027-01-06&to=2027-02-03").int_at("items.size") == 0

    _ = post_links(bea, cafe, [(ids[0], 400)])
    _ = post_links(bea, amazon, [(ids[1], 2999)])
    unused = al.get("/reports/unused")
    expect unused.int_at("items.size") == 1 and unused.int_at("items.0.unassigned_cents") == 1
    first = al.get("/reports/unsupported?limit=1")
    expect first.text_at("items.0.id") == ids[1] and first.int_at("items.0.unsupported_cents") == 1
    rest = al.get("/reports/unsupported?cursor={first.text_at("next")}")
    expect rest.int_at("items.size") == 1 and rest.text_at("items.0.id") == ids[2]
  })
}

test "a link that waits is listed with its possible successors, until it's decided" {
  with_server(() => {
    (bea, al) = (bookkeeper(), new_person("al", "accountant"))
    _ = put_ledger(bea, [spent("2027-01-05", "Cafe", 400)])
    old_id = entry_ids(bea)[0]
    id = link_receipt(bea, old_id, 400, "Cafe")
    expect al.get("/reports/decisions").int_at("items.size") == 0

    _ = put_ledger(bea, [spent("2027-01-04", "Cafe", 400), spent("2027-01-06", "Cafe", 400)])
    listed = al.get("/reports/decisions")
    expect listed.text_at("items.0.decisions.0.link.entry_id") == old_id
    offered =
      List.filled_by(2, i => listed.text_at("items.0.decisions.0.proposals.{i}.links.0.entry_id"))
    expect offered == entry_ids(al)
    expect al.get("/reports/unsupported").int_at("items.size") == 2
    expect al.get("/reports/unused").int_at("items.size") == 0

    body = "\{\"links\":{listed.json_at("items.0.decisions.0.proposals.1.links")}}"
    expect al.post("/receipts/{id}/decisions/{old_id}", body).status() == 403
    expect bea.post("/receipts/{id}/decisions/{old_id}", body).status() == 200
    expect al.get("/reports/decisions").int_at("items.size") == 0
    expect al.get("/entries/{offered[1]}").text_at("receipt_ids.0") == id
  })
}
