// Helpers for the tests that run the real server on a simulated network, disk and clock.
import json
import server/scenarios { Reply, TestClient, anonymous, as_user }
import ./main

pub fn with_server(scene: fn()) {
  settings = ["BOOKKEEPER_NAME=bea", "BOOKKEEPER_PASSWORD=bea password"]
  scenarios.run(main.main, settings: settings, scene)
}

pub fn logged_in(name: Str) -> TestClient {
  as_user(name)
    .with_login(anonymous().post("/login", "name={name}&password={name}+password", :form))
}

pub fn bookkeeper() -> TestClient { logged_in("bea") }

pub fn new_person(name: Str, role: Str) -> TestClient {
  body = json.object().put("name", name).put("password", "{name} password").put("role", role)
  expect bookkeeper().post("/people", body.finish()).status() == 201
  logged_in(name)
}

pub fn post_receipt(client: TestClient, date: Str, merchant: Str, cents: Int) -> Reply {
  query = "date={date}&merchant={merchant.percent_encode()}&total_cents={cents}"
  client.post("/receipts?{query}", "a photo from {merchant}", :text)
}

// Returns the new receipt's id.
pub fn add_receipt(
  client: TestClient,
  merchant: Str,
  cents: Int,
  date: Str = "2027-01-05",
) -> Text {
  post_receipt(client, date, merchant, cents).text_at("id")
}

// Returns the text of a ledger's entry.
pub fn spent(date: Str, payee: Str, cents: Int, account: Str = "Food") -> Text {
  "{date} {payee}\n  Expenses:{account}  ${cents / 100}.{(cents % 100).zero_pad(2)}\n  Assets:Bank\n"
}

pub fn put_ledger(client: TestClient, entries: [Text]) -> Reply {
  client.put("/ledger", entries.join("\n"), :text)
}

// Returns the ids of the ledger's entries, by date.
pub fn entry_ids(client: TestClient) -> List<Text> {
  entries = client.get("/entries?limit=200")
  List.filled_by(entries.int_at("items.size"), i => entries.text_at("items.{i}.id"))
}

pub fn links_body(links: [(Text, Int)]) -> Text {
  items = links.map(((id, cents)) => json.object().put("entry_id", id).put("cents", cents).finish())
  "\{\"links\":[{items.join(",")}]}"
}

pub fn post_links(client: TestClient, receipt_id: Str, links: [(Text, Int)]) -> Reply {
  client.post("/receipts/{receipt_id}/links", links_body(links))
}

// Links all of a new receipt to the entry, and returns the receipt's id.
pub fn link_receipt(client: TestClient, entry_id: Str, cents: Int, merchant: Str = "Shop") -> Text {
  id = add_receipt(client, merchant, cents)
  expect post_links(client, id, [(entry_id, cents)]).status() == 200
  id
}

// Returns the supported, waived, exempt and unsupported cents of an entry, or of the totals.
pub fn amounts_at(client: TestClient, path: Str) -> List<Int> {
  reply = client.get(path)
  amounts = ["supported", "waived", "exempt", "unsupported"].map(it => reply.int_at("{it}_cents"))
  expect amounts.sum() == reply.int_at("cents")
  amounts
}

pub fn find_entry_id(client: TestClient, payee: Str, cents: Int) -> Text {
  entry_ids(client).first_where(id => {
    entry = client.get("/entries/{id}")
    entry.text_at("payee") == payee and entry.int_at("cents") == cents
  }) else panic("there's no such entry")
}

// Returns the JSON of one field of each item in a list, in sorted order.
pub fn column(client: TestClient, path: Str, field: Str) -> List<Text> {
  list = client.get(path)
  List.filled_by(list.int_at("items.size"), i => list.json_at("items.{i}.{field}")).sorted()
}

pub fn waiver_body(entry_id: Str, cents: Int, note: Str = "lost") -> Text {
  json.object().put("entry_id", entry_id).put("cents", cents).put("note", note).finish()
}
