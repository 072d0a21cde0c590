// The routes that say what's left to do.
import error
import json { Json }
import server/http { Request, SignedIn }
import server/verbs { Verbs }
import ./access
import ./matching { Charge, Proposal, Purchase }
import ./money { Cents }
import ./paging { Page, Wanted }
import ./receipt { Receipt }
import ./state { database, State }
import ./views { ReceiptView }

pub fn add_routes(edit router: http.Router<Text>) {
  router.read("GET /proposals", list_proposals)
  router.read("GET /receipts/:id/proposals", show_proposals)
}

data Proposed is Json { receipt: ReceiptView, proposals: List<Proposal> }

// Each receipt is matched by itself, so two may be offered the same entry.
fn list_proposals(caller: SignedIn<Text>, request: Request, wanted: Wanted) -> Page<Proposed> {
  access.permit(caller.role, :read_books)
  database.read(request, state => {
    rows = state.receipts.all_by(it => it.unused)
    paging.reply(
      rows.page(
        wanted.cursor,
        wanted.limit,
        (id, receipt) => proposed(state, caller.role, id, receipt),
      )
    )
  })
}

fn show_proposals(caller: SignedIn<Text>, request: Request, id: Str) -> Proposed {
  access.permit(caller.role, :read_books)
  database.read(
    request,
    state => proposed(state, caller.role, id, error.found(state.receipts.get(id))),
  )
}

fn proposed(state: State, level: Int, id: Str, receipt: Receipt) -> Proposed {
  view = views.of_receipt(level, id, receipt)
  cents = Cents.of(receipt.unassigned_cents()) else return Proposed { receipt: view, proposals: [] }
  purchase = Purchase { date: receipt.details.date, merchant: receipt.details.merchant, cents }
  Proposed { receipt: view, proposals: proposals_for(state, receipt, purchase) }
}

fn proposals_for(state: State, receipt: Receipt, purchase: Purchase) -> List<Proposal> {
  // Past either end of the calendar, the range is open.
  first = purchase.date.plus_days(-matching.days_before)
  last = purchase.date.plus_days(matching.days_after)
  var charges = List<Charge>()
  for row in state.entries_between(first, last) {
    (entry_id, entry) = (row.key(), row.value())
    unsupported_cents = Cents.of(entry.cents - state.supported_cents(entry_id)) else continue
    if receipt.is_confirmed_for(entry_id) { continue }
    charges.push(Charge { entry_id, date: entry.date, payee: entry.payee, unsupported_cents })
  }

  matching.propose(purchase, charges)
}
