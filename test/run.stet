// Runs the built server with the largest ledger and the largest file that it takes, edits every
// entry, and kills it to see that everything is really on the disk. It also times the reports with
// the most exemptions.
import exec
import json { Json }
import random
import settings
import time
import unix
import web

const entry_count = 50_000
const file_bytes = 25 << 20

data Login is Json { name: Text, password: Text }
data Session is Json { token: Text }
data Uploaded is Json { entries: Int }
data Share is Json { entry_id: Text, cents: Int }
data Proposal is Json { links: List<Share> }
data Proposed is Json { proposals: List<Proposal> }
data Link is Json { entry_id: Text, status: Text }
data Receipt is Json { id: Text, links: List<Link> }
data Entry is Json { payee: Text }
data Exemption is Json { note: Text, account: Text, payee: Text }
data Waiver is Json { entry_id: Text, cents: Int, note: Text }
data Totals is Json { waived_cents: Int, exempt_cents: Int }
data Listed is Json { id: Text }
data Page is Json { items: List<Listed> }

const login = Login { name: "bea", password: "a long password" }

// Starts the server, and waits until it says that it's ready.
fn start() -> exec.Child {
  program = settings.program("PROGRAM") else panic("PROGRAM isn't set")
  options = exec.Start {
    output: :pipe,
    error: :inherit,
    overrides: exec.any_environment(),
    settings: [
      exec.EnvVar { name: "BOOKKEEPER_NAME", value: "bea" },
      exec.EnvVar { name: "BOOKKEEPER_PASSWORD", value: "a long password" },
    ],
  }

  :started(server) = exec.start(program, options) else panic("the server didn't start")
  if Exec.stream(server, :output)?.next() is none { panic("the server didn't start") }
  server
}

// Uploads just under 16 MiB, with 200 entries a day.
fn upload_ledger(api: web.Client, description: fn() -> Text, days_later: Int = 0) {
  var text = ""
  for i in 0..entry_count {
    date = time.Date { year: 2027, month: 1, day: 1 }.plus_days(i / 200 + days_later)
      else panic("that's a date")
    text.add("{date} {description()}\n  Expenses:Food  ${i + 1}\n  Assets:Bank\n")
  }

  request = web.Request { method: "PUT", body: :bytes("text/plain", text), timeout: 60s }
  if api.request("/ledger", request).parse_json<Uploaded>().entries != entry_count {
    panic("some entries are missing")
  }
}

fn with_note(payee: Str) -> Text { "{payee}\n  ; {"x".repeat(265)}" }

// A bank's long description of a payment, which shares its first words with the rest.
fn long_payee(edit rng: random.Rng) -> Text {
  words = List.filled_by(42, _ => List.filled_by(5, _ => 'a' + u8(rng.below(26))).utf8_lossy())
  "SEPA DIRECT DEBIT {words.join(" ")}"
}

// Every one of a name's words and numbers is kept for comparing, however short.
fn payee_of_digits(edit rng: random.Rng) -> Text {
  word = List.filled_by(5, _ => 'a' + u8(rng.below(26))).utf8_lossy()
  "{word} {List.filled_by(132, _ => "{rng.below(10)}").join(" ")}"
}

// Each payee nearly occurs all along an entry's, which is the worst case for a plain search. Only
// the last exemption applies, so the unsupported report has to try every entry.
fn time_reports(api: web.Client) {
  upload_ledger(api, () => "0".repeat(275), days_later: 500)
  entry_id = api.get_json<Page>("/entries").items[0].id
  _ = api.post_json<Listed>("/waivers", json.encode(Waiver { entry_id, cents: 1, note: "lost" }))
  for i in 1..=200 {
    payee = if i == 200 { "0" } else { "{"0".repeat(i / 4 + 1)}1{"0".repeat(i % 4 + 1)}" }
    exemption = Exemption { note: "why", account: "Expenses:Food", payee }
    _ = api.post_json<Listed>("/exemptions", json.encode(exemption))
  }

  totals = timed<Totals>(api, "/reports/totals")
  spent = 100 * entry_count * (entry_count + 1) / 2
  if totals != (Totals { waived_cents: 1, exempt_cents: spent - 1 })
      or timed<Page>(api, "/reports/unsupported").items.size != 0
      or timed<Page>(api, "/reports/excused?limit=200").items.size != 200 {
    panic("a report is wrong")
  }
}

fn timed<T: Json + Owned>(api: web.Client, path: Url) -> T {
  began = Clock.monotonic()
  reply = api.get_json<T>(path)
  if Clock.monotonic() - began > 5s { panic("a report took more than 5 seconds") }
  reply
}

fn main() {
  url = settings.url("URL") else panic("URL isn't set")
  var api = web.Client { site: web.site(url) }, server = start()
  api.auth = web.bearer_from_secret(api.post_json<Session>("/login", json.encode(login)).token, url)
  upload_ledger(api, () => with_note("Shop"))

  file = List.filled_by(file_bytes, i => u8(i % 251))
  id = api.post(
    "/receipts?date=2027-01-01&merchant=Shop&total_cents=7700",
    :bytes("image/png", file),
  ).parse_json<Receipt>().id
  best = api.get_json<Proposed>("/receipts/{id}/proposals").proposals[0]
  _ = api.post_json<Receipt>("/receipts/{id}/links", json.encode(best))
  upload_ledger(api, () => with_note("The Shop"))

  _ = exec.stop(server, :kill, 0s)
  server = start()
  [link] = api.get_json<Receipt>("/receipts/{id}").links else panic("the link is lost")
  if link.status != "confirmed"
      or api.get_json<Entry>("/entries/{link.entry_id}").payee != "The Shop" {
    panic("the link didn't follow its entry")
  }

  download = api.request("/receipts/{id}/file", web.Request { max_body: file_bytes })
  if download.full_body() != file { panic("the file is damaged") }

  // Moving every entry has each one's payee compared with those of 11 days.
  for days_later in [0, 1] {
    var rng = random.new(1)
    upload_ledger(api, () => long_payee(edit rng), days_later)
  }

  // The first of these overlaps a tenth of the last ledger. Comparing it with all of that takes
  // nearly the 30 seconds that an upload may have.
  for days_later in [225, 226] {
    var rng = random.new(1)
    upload_ledger(api, () => payee_of_digits(edit rng), days_later)
  }

  time_reports(api)

  // On Windows, :term is a kill.
  stopped = exec.stop(server, :term, 10s)
  if stopped is not :exited(0) and Process.system() is not :windows {
    panic("the server didn't stop cleanly")
  }
}
