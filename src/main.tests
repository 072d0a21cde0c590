// These tests cover the whole server. The last two find each route by themselves, including any
// that's added later.
import json
import tasks
import server/access_test { Customer }
import server/request_search
import server/scenarios { as_user }
import ./household {
  add_receipt, bookkeeper, entry_ids, link_receipt, links_body, new_person, post_links,
  post_receipt, put_ledger, spent, waiver_body, with_server,
}

with scenarios

// This runs many times, with a crash, a power loss or a disk fault at each write in turn.
test "whatever fails, a new ledger and the links that follow it are saved together" {
  with_server(() => {
    bea = bookkeeper()
    _ = put_ledger(bea, [spent("2027-01-05", "Shop", 5000)])
    id = link_receipt(bea, entry_ids(bea)[0], 5000)

    parts = [spent("2027-01-05", "Shop", 3000), spent("2027-01-06", "Shop", 2000)]
    reply = simulate(() => put_ledger(bea, parts))
    count = if bea.get("/ledger").contains("2027-01-06") { 2 } else { 1 }
    expect count == 2 or reply.end is not :status(200)
    expect entry_ids(bea).size == count and bea.get("/receipts/{id}").int_at("links.size") == count
    expect bea.get("/reports/unsupported").int_at("items.size") == 0
  })
}

test "whatever fails, an acknowledged receipt has its file, and a retry doesn't store it twice" {
  with_server(() => {
    bea = bookkeeper()
    reply = simulate(() => post_receipt(bea, "2027-01-05", "Shop", 5000))
    retry = post_receipt(bea, "2027-01-05", "Shop", 5000)
    expect retry.status() == 409 or (retry.status() == 201 and reply.end is not :status(201))
    receipts = bea.get("/receipts")
    expect receipts.int_at("items.size") == 1
    expect bea.get("/receipts/{receipts.text_at("items.0.id")}/file").body == "a photo from Shop"
  })
}

// Adds a person in each role, and passes through every state that a link can have.
fn set_up_household(name: Str) -> Customer {
  bea = bookkeeper()
  (family, accountant) = (new_person(name, "family"), new_person("{name}-al", "accountant"))
  new_password =
    json.object().put("password", "{name}-leaver password").put("new_password", "a better one")
  changed = new_person("{name}-leaver", "accountant").post("/password", new_password.finish())
  leaver = as_user("{name}-leaver").with_login(changed)
  people = bea.get("/people")
  leaver_id = people.text_at("items.{people.int_at("items.size") - 1}.id")

  // This is called twice on one server. In the same year, the second ledger would be a renaming of
  // the first, and would take over its links.
  year = if name == access_test.names[0] { 2026 } else { 2027 }
  entries = List.filled_by(5, i => spent("{year}-0{i + 1}-05", "{name} shop", 2))
  _ = put_ledger(bea, entries)
  ids = entry_ids(bea)
  id = add_receipt(family, "{name} shop", 7, "{year}-01-05")
  _ = post_receipt(family, "{year}-04-05", "{name} shop", 2)
  _ = post_links(bea, id, [(ids[0], 2), (ids[1], 2), (ids[2], 2)])
  _ = put_ledger(bea, entries[2..])
  _ = bea.post("/receipts/{id}/decisions/{ids[0]}", links_body([(ids[3], 1)]))
  _ = bea.delete("/receipts/{id}/links/{ids[2]}")
  _ = post_links(bea, id, [(ids[2], 1)])
  _ = bea.get("/entries/{ids[3]}")
  _ = post_receipt(family, "{year}-05-05", "{name} shop", 2)
  _ = bea.post("/proposals/confirm?from={year}-05-05", "")
  _ = bea.post(
    "/exemptions",
    json.object().put("note", "{name} tips").put("tip_percent", 100).finish(),
  )

  Customer {
    people: [bea, family, accountant],
    refused: [
      (accountant, "POST PUT DELETE /* except /login /logout /password"),
      (
        family,
        "/* except /login /logout /password /healthz /receipts /receipts/:id /receipts/:id/file",
      ),
    ],
    leavers: [(leaver, bea.new_request("DELETE", "/people/{leaver_id}", ""))],
  }
}

// There's one household, so nothing is kept apart but the roles.
test "each route refuses strangers, and the roles that may not use it" {
  set_time_limit(5m)
  access_test.run(with_server, set_up_household, [:shared("/*")])
}

// The search seldom replaces or deletes a waiver by itself. These steps are for it alone, since
// after them the test above finds no entry to try its routes on.
fn set_up_with_waiver(name: Str) -> Customer {
  customer = set_up_household(name)
  bea = customer.people[0]
  ids = entry_ids(bea)
  path = "/waivers/{bea.post("/waivers", waiver_body(ids[0], 1)).text_at("id")}"
  _ = bea.put(path, waiver_body(ids[1], 1))
  _ = bea.delete(path)
  customer
}

// This fails if a generated request breaks a rule in state.stet, causes a panic or gets a 500.
test "no sequence of requests breaks a rule" (seed: request_search.Seed) {
  set_time_limit(3m)
  request_search.run(with_server, seed, set_up_with_waiver)
}
