// Replaces the largest ledger with one of wholly different long payees on the same days, and then
// moves every entry. Each payee is compared with those of 11 days, and none matches. On a busy
// machine that can take the 30 seconds that an upload may have, so slow/run.sh runs it by itself.
import random
import ../test/support/built { log_in, long_payee, payee_of_digits, start, stop, upload_ledger }

fn main() {
  server = start()
  api = log_in()
  var rng = random.new(1)
  upload_ledger(api, () => long_payee(edit rng), days_later: 1)

  for days_later in [0, 1] {
    rng = random.new(1)
    upload_ledger(api, () => payee_of_digits(edit rng), days_later)
  }

  stop(server)
}
