// The routes by which the bookkeeper links receipts to entries.
import json { Json }
import server/http { Request, Response, Staff }
import server/verbs { Verbs }
import ./access
import ./books
import ./link { Share }
import ./obvious
import ./period { Period }
import ./state { database }
import ./views

pub fn add_routes(edit router: http.Router<Text>) {
  router.write("POST /receipts/:id/links", confirm)
  router.write("DELETE /receipts/:id/links/:entry_id", unlink)
  router.write("POST /receipts/:id/decisions/:entry_id", decide)
  router.with(http.Options { memory: 1 << 30, cpu: 10s }, group => {
    group.write("POST /proposals/confirm", confirm_obvious)
  })
}

data NewLinks is Json { links: List<Share> }

fn confirm(caller: Staff<Text>, request: Request, id: Str, new: NewLinks) -> Response {
  database.write(request, caller, (state, tx) => {
    access.permit(tx.role, :keep_books)
    receipt = books.confirm(edit state, id, new.links)
    http.json_of(200, views.of_receipt(tx.role, id, receipt))
  })
}

// The matches are found in the change that saves them, so nothing can come between.
fn confirm_obvious(caller: Staff<Text>, request: Request, period: Period) -> Response {
  database.write(request, caller, (state, tx) => {
    access.permit(tx.role, :keep_books)
    http.json_of(200, obvious.confirm(edit state, period.from, period.to))
  })
}

fn unlink(caller: Staff<Text>, request: Request, id: Str, entry_id: Str) -> Response {
  database.write(request, caller, (state, tx) => {
    access.permit(tx.role, :keep_books)
    books.unlink(edit state, id, entry_id)
    http.empty(204)
  })
}

fn decide(
  caller: Staff<Text>,
  request: Request,
  id: Str,
  entry_id: Str,
  new: NewLinks,
) -> Response {
  database.write(request, caller, (state, tx) => {
    access.permit(tx.role, :keep_books)
    receipt = books.decide(edit state, id, entry_id, new.links)
    http.json_of(200, views.of_receipt(tx.role, id, receipt))
  })
}
