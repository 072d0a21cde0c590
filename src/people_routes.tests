import server/scenarios { TestClient, anonymous, checkpoint, start }
import ./household {
  add_receipt, bookkeeper, entry_ids, logged_in, new_person, post_links, post_receipt, put_ledger,
  spent, with_server,
}

with scenarios

test "only the bookkeeper adds people, and the accountant can't upload" {
  with_server(() => {
    (bea, ann, al) = (bookkeeper(), new_person("ann", "family"), new_person("al", "accountant"))
    expect post_receipt(ann, "2027-01-05", "Grocer", 5000).status() == 201
    expect post_receipt(al, "2027-01-05", "Cafe", 400).status() == 403

    body = `{"name":"eve","password":"eve password","role":"family"}`
    expect ann.post("/people", body).status() == 403 and al.post("/people", body).status() == 403
    expect bea.post("/people", body.replace("family", "bookkeeper")).status() == 400
    expect ann.get("/people").status() == 403
    expect al.get("/people").text_at("items.1.role") == "family"
  })
}

test "someone who is removed loses access, and the bookkeeper can't be removed" {
  with_server(() => {
    (bea, ann) = (bookkeeper(), new_person("ann", "family"))
    people = bea.get("/people")
    expect bea.delete("/people/{people.text_at("items.0.id")}").status() == 403
    expect bea.delete("/people/{people.text_at("items.1.id")}").status() == 204
    expect post_receipt(ann, "2027-01-05", "Grocer", 5000).status() == 401
  })
}

// The access test can't try this, since everything in a household is shared.
test "someone who is removed can't use even what they stored or were reading" {
  with_server(() => {
    (bea, ann, al) = (bookkeeper(), new_person("ann", "family"), new_person("al", "accountant"))
    path = "/receipts/{add_receipt(ann, "Grocer", 5000)}"
    urls = ["/receipts", path, "{path}/file"]
    for client in [ann, al] {
      for url in urls { expect client.get(url).status() == 200 }
      id = bea.get("/people").text_at("items.1.id")
      expect bea.delete("/people/{id}").status() == 204
      for url in urls { expect client.get(url).status() == 401 }
      expect client.delete(path).status() == 401
    }

    // Whoever takes the name is someone else.
    expect new_person("ann", "family").get(path).status() == 404
  })
}

test "a new password replaces the one that the bookkeeper chose" {
  with_server(() => {
    ann = new_person("ann", "family")
    body = `{"password":"ann password","new_password":"only ann knows"}`
    expect ann.post("/password", body).status() == 200
    expect anonymous().post("/login", "name=ann&password=ann+password", :form).status() == 401
    expect anonymous().post("/login", "name=ann&password=only+ann+knows", :form).status() == 200
  })
}

// ## Removing a bookkeeper

fn adding(name: Str) -> List<Text> {
  ["BOOKKEEPER_NAME={name}", "BOOKKEEPER_PASSWORD={name} password"]
}

fn names_seen_by(client: TestClient) -> List<Text> {
  people = client.get("/people")
  List.filled_by(people.int_at("items.size"), i => people.text_at("items.{i}.name")).sorted()
}

test "whoever starts the server can replace the bookkeeper, and the books stay" {
  with_server(() => {
    bea = bookkeeper()
    _ = put_ledger(bea, [spent("2027-01-05", "Shop", 5000)])
    id = add_receipt(bea, "Shop", 5000)
    linked = post_links(bea, id, [(entry_ids(bea)[0], 5000)])
    start(["REMOVE_BOOKKEEPER=bea"])
    expect names_seen_by(bea) == ["bea"]

    for _ in 0..2 {
      start(adding("cleo") + ["REMOVE_BOOKKEEPER=bea"])
      expect bea.get("/people").status() == 401
      expect anonymous().post("/login", "name=bea&password=bea+password", :form).status() == 401
      cleo = logged_in("cleo")
      expect cleo.get("/receipts/{id}").body == linked.body
      expect cleo.get("/receipts/{id}/file").body == "a photo from Shop"
      expect names_seen_by(cleo) == ["cleo"]
    }

    // Her old settings don't bring her back.
    start(adding("bea") + ["REMOVE_BOOKKEEPER="])
    expect names_seen_by(logged_in("cleo")) == ["cleo"]
  })
}

test "that setting removes no family member, and no request removes a bookkeeper" {
  with_server(() => {
    _ = new_person("ann", "family")
    start(adding("cleo") + ["REMOVE_BOOKKEEPER=ann"])
    cleo = logged_in("cleo")
    expect cleo.delete("/people/{cleo.get("/people").text_at("items.0.id")}").status() == 403
    expect names_seen_by(cleo) == ["ann", "bea", "cleo"]
  })
}

// The last two are never bookkeepers.
const names = ["bea", "cleo", "dee@example.com", "ann", "nobody"]

type Addable = Int where 0 <= it <= 2
type Named = Int where 0 <= it <= 4
data Restart { add: Addable, remove: Named, in_capitals: Bool }
type Restarts = List<Restart> where it.size <= 4

test "after any restarts there's a bookkeeper, and just those who were removed are shut out" (
  restarts: Restarts,
) {
  set_time_limit(5m)
  with_server(() => {
    var clients: List<(Text, TestClient)> = [("ann", new_person("ann", "family"))]
    var bookkeepers: List<Text> = ["bea"], ever_added = Set.of(bookkeepers)
    for Restart { add, remove, in_capitals } in restarts {
      for name in bookkeepers { clients.push((name, logged_in(name))) }
      (added, removed) = (names[add], names[remove])
      since = checkpoint()
      setting = if in_capitals { removed.upper_ascii() } else { removed }
      start(adding(added) + ["REMOVE_BOOKKEEPER={setting}"])
      if not ever_added.has(added) { bookkeepers.push(added) }
      ever_added.add(added)
      is_removed = bookkeepers.has(removed) and bookkeepers.size > 1
      if is_removed { bookkeepers.retain(name => name != removed) }

      expect since.was_logged("removed nobody") == not is_removed
      expect names_seen_by(logged_in(bookkeepers[0])) == (bookkeepers + ["ann"]).sorted()
      for (name, client) in clients {
        is_member = name == "ann" or bookkeepers.has(name)
        expect client.get("/receipts").status() == if is_member { 200 } else { 401 }
      }
    }
  })
}

test "whatever fails as a bookkeeper is replaced, the next start finishes it" {
  with_server(() => {
    bea = bookkeeper()
    simulate(() => start(adding("cleo") + ["REMOVE_BOOKKEEPER=bea"]))
    start([])
    expect names_seen_by(logged_in("cleo")) == ["cleo"] and bea.get("/people").status() == 401
  })
}
