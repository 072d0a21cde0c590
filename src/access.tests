// Each test plays a scene in two worlds that differ in something that Bo, a family member, may not
// see. He then tries every route, and has to be sent the same bytes in both.
import server/scenarios { TestClient, anonymous }
import server/two_worlds
import ./household {
  add_receipt, bookkeeper, entry_ids, links_body, new_person, post_links, post_receipt, put_ledger,
  spent, waiver_body, with_server,
}

with scenarios

const shop = spent("2027-01-05", "Shop", 5000)

// Bo's receipts come before and after any that's dated the 5th, and fill more than one page.
fn add_own_receipts(bo: TestClient, edit worlds: two_worlds.Worlds) {
  for date in ["2027-01-04", "2027-01-06"] { _ = post_receipt(bo, date, "Cafe", 400) }
  next = bo.get("/receipts?limit=1").text_at("next")
  worlds.also_get(["/receipts?limit=1", "/receipts?limit=2", "/receipts?limit=1&cursor={next}"])
}

// two_worlds can't always make up these requests by itself.
fn try_other_writes(bo: TestClient, receipt_id: Str, entry_id: Str) {
  _ = bo.post("/receipts/{receipt_id}/decisions/{entry_id}", links_body([]))
  _ = bo.delete("/receipts/{receipt_id}")
  _ = bo.post("/waivers", waiver_body(entry_id, 1))
  _ = bo.delete("/waivers/{receipt_id}")
  _ = bo.post("/password", `{"password":"a wrong guess","new_password":"a new password"}`)
}

// Bo's uploads of his own files are compared. One of Ann's very file is the last test's subject.
test "a family member can't tell that another has a receipt" {
  set_time_limit(3m)
  date = each("2027-01-05", "2027-01-07")
  two_worlds.run(
    with_server,
    worlds => {
      (ann, bo) = (new_person("ann", "family"), new_person("bo", "family"))

      // A server's first file takes longer to save, which would shift the second world's clock.
      _ = post_receipt(ann, "2027-01-05", "Bakery", 300)
      _ = worlds.secretly(ann, [bo, anonymous()], () => post_receipt(ann, date, "Gift shop", 400))
      add_own_receipts(bo, edit worlds)
    },
    except: ["POST /receipts"],
  )
}

test "a family member can't tell whether another's receipt is linked" {
  set_time_limit(3m)
  two_worlds.run(with_server, worlds => {
    (bea, ann, bo) = (bookkeeper(), new_person("ann", "family"), new_person("bo", "family"))
    _ = put_ledger(bea, [shop])
    (id, entry_id) = (add_receipt(ann, "Shop", 5000), entry_ids(bea)[0])
    _ = worlds.secretly(bea, [bo, anonymous()], () => post_links(bea, id, [(entry_id, 5000)]))
    try_other_writes(bo, id, entry_id)
    add_own_receipts(bo, edit worlds)
  })
}

test "a family member can't tell whether there's a ledger" {
  set_time_limit(3m)
  two_worlds.run(with_server, worlds => {
    (bea, bo) = (bookkeeper(), new_person("bo", "family"))
    _ = worlds.secretly(bea, [bo, anonymous()], () => put_ledger(bea, [
      spent("2027-01-04", "Cafe", 400),
    ]))
    add_own_receipts(bo, edit worlds)
  })
}

test "a family member can't tell which entries their own receipt is linked to" {
  set_time_limit(3m)
  two_worlds.run(with_server, worlds => {
    (bea, bo) = (bookkeeper(), new_person("bo", "family"))
    _ = put_ledger(bea, [shop, spent("2027-01-06", "Garage", 9000)])
    (id, ids) = (add_receipt(bo, "Shop", 5000), entry_ids(bea))
    _ = worlds.secretly_either(
      bea,
      [bo],
      () => post_links(bea, id, [(ids[0], 4000)]),
      () => post_links(bea, id, [(ids[0], 1000), (ids[1], 3000)]),
    )
  })
}

test "a family member can't tell what became of the entry that their receipt is linked to" {
  set_time_limit(3m)
  became = each(
    spent("2027-01-06", "Shop", 5000),
    spent("2027-01-05", "Shop", 3000) + spent("2027-01-06", "Shop", 2000),
    spent("2027-01-04", "Shop", 5000) + spent("2027-01-06", "Shop", 5000),
    "",
  )
  two_worlds.run(with_server, worlds => {
    (bea, bo) = (bookkeeper(), new_person("bo", "family"))
    _ = put_ledger(bea, [shop])
    id = add_receipt(bo, "Shop", 5000)
    entry_id = entry_ids(bea)[0]
    _ = post_links(bea, id, [(entry_id, 5000)])
    _ = worlds.secretly(bea, [bo], () => put_ledger(bea, [became]))
    try_other_writes(bo, id, entry_id)
  })
}

test "a family member can't tell whether the entry that their receipt is linked to is excused" {
  set_time_limit(3m)
  is_waived = each(true, false)
  two_worlds.run(with_server, worlds => {
    (bea, bo) = (bookkeeper(), new_person("bo", "family"))
    _ = put_ledger(bea, [shop])
    (id, entry_id) = (add_receipt(bo, "Shop", 4000), entry_ids(bea)[0])
    _ = post_links(bea, id, [(entry_id, 4000)])
    _ = worlds.secretly(bea, [bo], () => if is_waived {
      bea.post("/waivers", waiver_body(entry_id, 1000))
    } else {
      bea.post("/exemptions", `{"note":"tips","tip_percent":25}`)
    })

    try_other_writes(bo, id, entry_id)
  })
}

// This is the one thing that's told, so that a receipt can't be assigned twice.
test "someone who has the very same file learns only that it's stored" {
  with_server(() => {
    (ann, bo) = (new_person("ann", "family"), new_person("bo", "family"))
    _ = post_receipt(ann, "2027-01-05", "Gift shop", 400)
    expect post_receipt(bo, "2027-01-05", "Gift shop", 400).body
      == `{"error":"duplicate","message":"that file is already stored with that date and total"}`
    expect post_receipt(bo, "2027-01-05", "Gift shop", 401).status() == 201
  })
}
