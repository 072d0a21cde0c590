// The routes for the ledger and its entries.
import error
import json { Json }
import time
import server/http { Request, Response, SignedIn, Staff }
import server/verbs { Verbs }
import ./access
import ./excuses
import ./journal
import ./ledger { Ledger }
import ./paging { Page, Wanted }
import ./state { database }
import ./upload
import ./views { EntryView }

// Each edited entry is compared with those of 11 days, so a crowded day costs the square of its
// size. At these sizes, editing every entry takes 2 to 4 s and up to 450 MB if the payees differ
// and entries have two postings. Payees that are alike can run it out of time, and dozens of
// postings in each entry out of memory. README.md has the figures for those.
const max_ledger_bytes = 16 << 20
const max_entries = 50_000
const max_entries_a_day = 200

pub fn add_routes(edit router: http.Router<Text>) {
  router.read("GET /ledger", download)

  // On data that an older program saved, these may have to read the ledger's declarations.
  router.with(http.Options { slow: :finish }, group => {
    group.read("GET /entries", list_entries)
    group.read("GET /entries/:id", show_entry)
  })

  router.with(http.Options { max_body: max_ledger_bytes, memory: 1 << 30, cpu: 10s }, group => {
    group.write("PUT /ledger", replace_ledger)
  })
}

// A jump in `receipts_waiting` tells the bookkeeper at once that this was the wrong file.
data Uploaded is Json { version: Int, entries: Int, receipts_waiting: Int, waivers_waiting: Int }

fn replace_ledger(caller: Staff<Text>, request: Request, body: http.Body) -> Response {
  text = body.bytes.utf8() else fail invalid_ledger("the ledger isn't UTF-8 text")
  latest = request.compute(() => Frozen.of(read_ledger(text)))
  (version, plan) = database.read(request, state => {
    (state.ledger_version, Frozen.of(upload.plan_for(state, text, latest)))
  })

  database.write(request, caller, (state, tx) => {
    access.permit(tx.role, :keep_books)
    if state.ledger_version != version {
      fail error.conflict("another ledger was uploaded meanwhile", code: "ledger_changed")
    }

    upload.carry_out(edit state, text, plan, edit tx)
    receipts_waiting = state.receipts.all_by(it => it.undecided).count()
    http.json_of(200, Uploaded {
      version: state.ledger_version,
      entries: latest.entries.size,
      receipts_waiting,
      waivers_waiting: state.waivers.all_by(it => it.awaited).count(),
    })
  })
}

fn read_ledger(text: Str) -> Ledger {
  latest = journal.read(text) catch e { fail invalid_ledger("line {e.line}: {e.problem.message}") }

  if latest.entries.size > max_entries {
    fail invalid_ledger("a ledger may have {max_entries} spending entries")
  }

  var counts = Map<time.Date, Int>()
  for _, entry in latest.entries { counts.increment(entry.date) }
  if counts.any((_, count) => count > max_entries_a_day) {
    fail invalid_ledger("a day may have {max_entries_a_day} spending entries")
  }

  latest
}

fn invalid_ledger(take reason: error.Sentence) -> error.Error {
  error.new(422, reason, code: "invalid_ledger")
}

fn download(caller: SignedIn<Text>, request: Request) -> Response {
  access.permit(caller.role, :read_books)
  text = database.read(request, state => error.found(state.ledger_text.get(state.ledger_version)))
  http.text(200, text)
}

fn list_entries(caller: SignedIn<Text>, request: Request, wanted: Wanted) -> Page<EntryView> {
  access.permit(caller.role, :read_books)
  database.read(request, state => {
    policy = excuses.policy_in(state)
    paging.reply(state.entries.all().page(wanted.cursor, wanted.limit, (id, entry) => {
      views.of_entry(state, id, entry, excuses.breakdown_of(state, policy, id, entry))
    }))
  })
}

fn show_entry(caller: SignedIn<Text>, request: Request, id: Str) -> EntryView {
  access.permit(caller.role, :read_books)
  database.read(request, state => {
    entry = error.found(state.entries.get(id))
    views.of_entry(
      state,
      id,
      entry,
      excuses.breakdown_of(state, excuses.policy_in(state), id, entry),
    )
  })
}
