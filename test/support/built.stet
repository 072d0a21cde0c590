// Helpers for the scripts that run the built server.
import exec
import json { Json }
import random
import settings
import time
import unix
import web
import ./bodies { Uploaded }

pub const entry_count = 50_000

data Login is Json { name: Text, password: Text }
data Session is Json { token: Text }

const login = Login { name: "bea", password: "a long password" }

// Starts the server, and waits until it says that it's ready.
pub fn start() -> exec.Child {
  program = settings.program("PROGRAM") else panic("PROGRAM isn't set")
  options = exec.Start {
    output: :pipe,
    error: :inherit,
    overrides: exec.any_environment(),
    settings: [
      exec.EnvVar { name: "BOOKKEEPER_NAME", value: "bea" },
      exec.EnvVar { name: "BOOKKEEPER_PASSWORD", value: "a long password" },
    ],
  }

  :started(server) = exec.start(program, options) else panic("the server didn't start")
  if Exec.stream(server, :output)?.next() is none { panic("the server didn't start") }
  server
}

pub fn log_in() -> web.Client {
  url = settings.url("URL") else panic("URL isn't set")
  var api = web.Client { site: web.site(url) }
  api.auth = web.bearer_from_secret(api.post_json<Session>("/login", json.encode(login)).token, url)
  api
}

pub fn stop(take server: exec.Child) {
  // On Windows, :term is a kill.
  stopped = exec.stop(server, :term, 10s)
  if stopped is not :exited(0) and Process.system() is not :windows {
    panic("the server didn't stop cleanly")
  }
}

// Uploads just under 16 MiB, with 200 entries a day. Their amounts differ, unless `dollars` is
// given.
pub fn upload_ledger(
  api: web.Client,
  description: fn() -> Text,
  days_later: Int = 0,
  dollars: Int? = none,
) {
  var text = ""
  for i in 0..entry_count {
    date = date_of(i, days_later)
    text.add("{date} {description()}\n  Expenses:Food  ${dollars else (i + 1)}\n  Assets:Bank\n")
  }

  request = web.Request { method: "PUT", body: :bytes("text/plain", text), timeout: 60s }
  if api.request("/ledger", request).parse_json<Uploaded>().entries != entry_count {
    panic("some entries are missing")
  }
}

pub fn date_of(entry: Int, days_later: Int = 0) -> time.Date {
  time.Date { year: 2027, month: 1, day: 1 }.plus_days(entry / 200 + days_later)
    else panic("that's a date")
}

// A bank's long description of a payment, which shares its first words with the rest.
pub fn long_payee(edit rng: random.Rng) -> Text {
  words = List.filled_by(42, _ => List.filled_by(5, _ => 'a' + u8(rng.below(26))).utf8_lossy())
  "SEPA DIRECT DEBIT {words.join(" ")}"
}

// Every one of a name's words and numbers is kept for comparing, however short.
pub fn payee_of_digits(edit rng: random.Rng) -> Text {
  word = List.filled_by(5, _ => 'a' + u8(rng.below(26))).utf8_lossy()
  "{word} {List.filled_by(132, _ => "{rng.below(10)}").join(" ")}"
}
