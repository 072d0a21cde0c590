// Runs the built server with the largest ledger and the largest file that it takes, edits every
// entry, and kills it to see that everything is really on the disk. It also times the reports with
// the most exemptions.
import exec
import json { Json }
import random
import web
import ./support/bodies { Listed, NewLinks, Page }
import ./support/built {
  entry_count, log_in, long_payee, payee_of_digits, start, stop, upload_ledger,
}

const file_bytes = 25 << 20

data Proposed is Json { proposals: List<NewLinks> }
data Link is Json { entry_id: Text, status: Text }
data Receipt is Json { id: Text, links: List<Link> }
data Entry is Json { payee: Text }
data Exemption is Json { note: Text, account: Text, payee: Text }
data Waiver is Json { entry_id: Text, cents: Int, note: Text }
data Totals is Json { waived_cents: Int, exempt_cents: Int }

fn with_note(payee: Str) -> Text { "{payee}\n  ; {"x".repeat(265)}" }

// Each payee nearly occurs all along an entry's, which is the worst case for a plain search. Only
// the last exemption applies, so the unsupported report has to try every entry.
fn time_reports(api: web.Client) {
  upload_ledger(api, () => "0".repeat(275), days_later: 500)
  entry_id = api.get_json<Page>("/entries").items[0].id
  _ = api.post_json<Listed>("/waivers", json.encode(Waiver { entry_id, cents: 1, note: "lost" }))
  for i in 1..=200 {
    payee = if i == 200 { "0" } else { "{"0".repeat(i / 4 + 1)}1{"0".repeat(i % 4 + 1)}" }
    exemption = Exemption { note: "why", account: "Expenses:Food", payee }
    _ = api.post_json<Listed>("/exemptions", json.encode(exemption))
  }

  totals = timed<Totals>(api, "/reports/totals")
  spent = 100 * entry_count * (entry_count + 1) / 2
  if totals != (Totals { waived_cents: 1, exempt_cents: spent - 1 })
      or timed<Page>(api, "/reports/unsupported").items.size != 0
      or timed<Page>(api, "/reports/excused?limit=200").items.size != 200 {
    panic("a report is wrong")
  }
}

fn timed<T: Json + Owned>(api: web.Client, path: Url) -> T {
  began = Clock.monotonic()
  reply = api.get_json<T>(path)
  if Clock.monotonic() - began > 5s { panic("a report took more than 5 seconds") }
  reply
}

fn main() {
  var server = start()
  api = log_in()
  upload_ledger(api, () => with_note("Shop"))

  file = List.filled_by(file_bytes, i => u8(i % 251))
  id = api.post(
    "/receipts?date=2027-01-01&merchant=Shop&total_cents=7700",
    :bytes("image/png", file),
  ).parse_json<Receipt>().id
  best = api.get_json<Proposed>("/receipts/{id}/proposals").proposals[0]
  _ = api.post_json<Receipt>("/receipts/{id}/links", json.encode(best))
  upload_ledger(api, () => with_note("The Shop"))

  _ = exec.stop(server, :kill, 0s)
  server = start()
  [link] = api.get_json<Receipt>("/receipts/{id}").links else panic("the link is lost")
  if link.status != "confirmed"
      or api.get_json<Entry>("/entries/{link.entry_id}").payee != "The Shop" {
    panic("the link didn't follow its entry")
  }

  download = api.request("/receipts/{id}/file", web.Request { max_body: file_bytes })
  if download.full_body() != file { panic("the file is damaged") }

  // Moving every entry has each one's payee compared with those of 11 days.
  for days_later in [0, 1] {
    var rng = random.new(1)
    upload_ledger(api, () => long_payee(edit rng), days_later)
  }

  // The first of these overlaps a tenth of the last ledger. slow/replace_ledger.stet overlaps it
  // all.
  for days_later in [225, 226] {
    var rng = random.new(1)
    upload_ledger(api, () => payee_of_digits(edit rng), days_later)
  }

  time_reports(api)
  stop(server)
}
