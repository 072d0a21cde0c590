// The routes that say what's left to do.
import error
import json { Json }
import server/http { Request, SignedIn }
import server/verbs { Verbs }
import ./access
import ./breakdown { Breakdown }
import ./excuses
import ./link { Link }
import ./matching { Proposal }
import ./paging { Page, Wanted }
import ./period { Period }
import ./proposals
import ./receipt { Receipt }
import ./state { database, State }
import ./views { EntryView, LinkView, ReceiptView }

pub fn add_routes(edit router: http.Router<Text>) {
  // These may try every exemption on every entry, and have to finish on a busy server too.
  router.with(http.Options { slow: :finish }, group => {
    group.read("GET /reports/unsupported", list_unsupported)
    group.read("GET /reports/excused", list_excused)
    group.read("GET /reports/totals", show_totals)
  })

  router.read("GET /reports/unused", list_unused)
  router.read("GET /reports/decisions", list_decisions)
  router.read("GET /proposals", list_proposals)
  router.read("GET /receipts/:id/proposals", show_proposals)
}

fn list_unsupported(
  caller: SignedIn<Text>,
  request: Request,
  period: Period,
  wanted: Wanted,
) -> Page<EntryView> {
  access.permit(caller.role, :read_books)
  database.read(request, state => {
    (policy, rows) = (excuses.policy_in(state), state.entries_between(period.from, period.to))
    paging.reply(rows.page(wanted.cursor, wanted.limit, (id, entry) => {
      breakdown = excuses.breakdown_of(state, policy, id, entry)
      if breakdown.unsupported_cents == 0 { return none }
      some(views.of_entry(state, id, entry, breakdown))
    }))
  })
}

fn list_excused(
  caller: SignedIn<Text>,
  request: Request,
  period: Period,
  wanted: Wanted,
) -> Page<EntryView> {
  access.permit(caller.role, :read_books)
  database.read(request, state => {
    (policy, rows) = (excuses.policy_in(state), state.entries_between(period.from, period.to))
    paging.reply(rows.page(wanted.cursor, wanted.limit, (id, entry) => {
      breakdown = excuses.breakdown_of(state, policy, id, entry)
      if breakdown.waived_cents == 0 and breakdown.exempt_cents == 0 { return none }
      notes = excuses.notes_on(state, policy, id, entry)
      some(EntryView { ..views.of_entry(state, id, entry, breakdown), excuses: notes })
    }))
  })
}

fn show_totals(caller: SignedIn<Text>, request: Request, period: Period) -> Breakdown {
  access.permit(caller.role, :read_books)
  database.read(request, state => {
    policy = excuses.policy_in(state)
    var totals = Breakdown.zero()
    for row in state.entries_between(period.from, period.to) {
      totals = totals.plus(excuses.breakdown_of(state, policy, row.key(), row.value()))
    }

    totals
  })
}

fn list_unused(caller: SignedIn<Text>, request: Request, wanted: Wanted) -> Page<ReceiptView> {
  access.permit(caller.role, :read_books)
  database.read(request, state => {
    rows = state.receipts.all_by(it => it.unused)
    paging.reply(
      rows.page(
        wanted.cursor,
        wanted.limit,
        (id, receipt) => views.of_receipt(caller.role, id, receipt),
      )
    )
  })
}

data Decision is Json { link: LinkView, proposals: List<Proposal> }
data Undecided is Json { receipt: ReceiptView, decisions: List<Decision> }

fn list_decisions(caller: SignedIn<Text>, request: Request, wanted: Wanted) -> Page<Undecided> {
  access.permit(caller.role, :read_books)
  database.read(request, state => {
    rows = state.receipts.all_by(it => it.undecided)
    paging.reply(rows.page(wanted.cursor, wanted.limit, (id, receipt) => {
      decisions = receipt.links.filter_map(link => decision(state, link))
      Undecided { receipt: views.of_receipt(caller.role, id, receipt), decisions }
    }))
  })
}

// The proposals come from the latest ledger, which may have changed again since the link began to
// wait. Returns none for a confirmed link.
fn decision(state: State, link: Link) -> Decision? {
  purchase = try proposals.awaited_by(link)
  Decision { link: views.of_link(link), proposals: proposals.for_purchase(state, purchase) }
}

data Proposed is Json { receipt: ReceiptView, proposals: List<Proposal> }

// Each receipt is matched by itself, so two may be offered the same entry.
fn list_proposals(caller: SignedIn<Text>, request: Request, wanted: Wanted) -> Page<Proposed> {
  access.permit(caller.role, :read_books)
  database.read(request, state => {
    rows = state.receipts.all_by(it => it.unused)
    paging.reply(
      rows.page(
        wanted.cursor,
        wanted.limit,
        (id, receipt) => proposed(state, caller.role, id, receipt),
      )
    )
  })
}

fn show_proposals(caller: SignedIn<Text>, request: Request, id: Str) -> Proposed {
  access.permit(caller.role, :read_books)
  database.read(
    request,
    state => proposed(state, caller.role, id, error.found(state.receipts.get(id))),
  )
}

fn proposed(state: State, level: Int, id: Str, receipt: Receipt) -> Proposed {
  Proposed {
    receipt: views.of_receipt(level, id, receipt),
    proposals: proposals.for_receipt(state, receipt),
  }
}
