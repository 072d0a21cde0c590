// Times confirming 1,000 receipts on the largest ledger. Every entry has the receipts' amount, and
// its payee shares 60 words with their merchants, so only its last word rules it out. Links
// wait for 50,000 entries that were just as alike, and the call has to rule those out too.
import json { Json }
import web
import ./support/bodies { Listed, NewLinks, Page, Share, Uploaded }
import ./support/built { date_of, entry_count, log_in, start, stop, upload_ledger }

const receipt_count = 1000

data Match is Json { receipt_id: Text, entry_id: Text, cents: Int }
data Outcome is Json { confirmed: List<Match>, left: Int }
data Entry is Json { payee: Text, receipt_ids: List<Text> }

fn word(number: Int, size: Size) -> Text {
  List.filled_by(size, at => 'a' + u8(number / 26.pow(at) % 26)).utf8_lossy()
}

fn merchant_of(entry: Int) -> Text {
  "{List.filled_by(60, i => word(i, 2)).join(" ")} zz{word(entry, 4)}"
}

fn payee_of(entry: Int) -> Text {
  "{merchant_of(entry)} {List.filled_by(32, i => word(60 + i, 2)).join(" ")}"
}

fn upload_payees(api: web.Client, first: Int) {
  var next = first
  upload_ledger(api, () => payee_of(replace(edit next, next + 1)), dollars: 4)
}

// Links every entry of another ledger, 100 to a receipt, and then removes them all.
fn make_links_wait(api: web.Client) {
  upload_payees(api, first: entry_count)
  var cursor = ""
  for i in 0..entry_count / 100 {
    page = api.get_json<Page>("/entries?limit=100&cursor={cursor}")
    cursor = page.next else ""
    id = api.post(
      "/receipts?date=2027-01-01&merchant=Shop&total_cents=40000",
      :bytes("text/plain", "statement {i}"),
    ).parse_json<Listed>().id
    links = NewLinks { links: page.items.map(entry => Share { entry_id: entry.id, cents: 400 }) }
    _ = api.post_json<Listed>("/receipts/{id}/links", json.encode(links))
  }

  emptied = api.request("/ledger", web.Request { method: "PUT", body: :bytes("text/plain", "\n") })
  if emptied.parse_json<Uploaded>().receipts_waiting != entry_count / 100 {
    panic("some links don't wait")
  }
}

fn main() {
  server = start()
  api = log_in()
  make_links_wait(api)
  upload_payees(api, first: 0)

  entries = List.filled_by(receipt_count, i => i * entry_count / receipt_count)
  ids = entries.map(
    entry => api.post(
      "/receipts?date={date_of(entry)}&merchant={merchant_of(entry)}&total_cents=400",
      :bytes("text/plain", "receipt {entry}"),
    ).parse_json<Listed>().id
  )

  began = Clock.monotonic()
  outcome = api.request("/proposals/confirm", web.Request { method: "POST" }).parse_json<Outcome>()
  if Clock.monotonic() - began > 10s { panic("confirming took more than 10 seconds") }
  if outcome.left != 0 or outcome.confirmed.map(it => it.receipt_id) != ids {
    panic("some receipts were left, or are out of order")
  }

  for i, link in outcome.confirmed {
    expected = Entry { payee: payee_of(entries[i]), receipt_ids: [ids[i]] }
    if api.get_json<Entry>("/entries/{link.entry_id}") != expected { panic("a link is wrong") }
  }

  stop(server)
}
