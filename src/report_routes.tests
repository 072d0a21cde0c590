import server/scenarios
import ./household { bookkeeper, new_person, post_receipt, put_ledger, spent, with_server }

with scenarios

const entries: List<Text> = [
  spent("2026-12-31", "Cafe", 400),
  spent("2027-01-05", "AMAZON MKTP", 3000),
  spent("2027-02-04", "Amazon.com", 2500),
]

test "a proposal can be confirmed as it is, and its charges aren't proposed again" {
  with_server(() => {
    (bea, ann) = (bookkeeper(), new_person("ann", "family"))
    _ = put_ledger(bea, entries)
    id = post_receipt(ann, "2027-01-05", "Amazon", 5500).text_at("id")
    other = post_receipt(ann, "2027-01-06", "Amazon", 3000).text_at("id")
    for path in ["/proposals", "/receipts/{id}/proposals"] { expect ann.get(path).status() == 403 }

    all = bea.get("/proposals")
    expect all.text_at("items.0.proposals.0.kind") == "several_charges"
    expect all.text_at("items.1.proposals.0.kind") == "exact"
    body = "\{\"links\":{all.json_at("items.0.proposals.0.links")}}"
    expect bea.post("/receipts/{id}/links", body).int_at("unassigned_cents") == 0

    expect bea.get("/proposals").int_at("items.size") == 1
    expect bea.get("/receipts/{id}/proposals").int_at("proposals.size") == 0
    expect bea.get("/receipts/{other}/proposals").int_at("proposals.size") == 0
  })
}

test "receipts at the ends of the calendar are matched too" {
  with_server(() => {
    bea = bookkeeper()
    dates = ["0000-01-01", "9999-12-31"]
    _ = put_ledger(bea, dates.map(date => spent(date, "Cafe", 400)))
    for date in dates {
      found = bea.get("/receipts/{post_receipt(bea, date, "Cafe", 400).text_at("id")}/proposals")
      expect found.int_at("proposals.size") == 1
        and found.text_at("proposals.0.charges.0.date") == date
    }
  })
}
