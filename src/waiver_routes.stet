// The routes for waivers.
import error
import json { Json }
import server/http { Created, Reply, Request, Response, SignedIn, Staff }
import server/verbs { Verbs }
import ./access
import ./link { Share }
import ./money { Cents }
import ./note { Note }
import ./paging { Page, Wanted }
import ./state { database }
import ./views { Status, WaiverView }
import ./waivers

pub fn add_routes(edit router: http.Router<Text>) {
  router.read("GET /waivers", list)
  router.write("POST /waivers", add)
  router.write("PUT /waivers/:id", replace_waiver)
  router.write("DELETE /waivers/:id", delete)
}

data Filter is http.Query { status: Status? }

fn list(
  caller: SignedIn<Text>,
  request: Request,
  filter: Filter,
  wanted: Wanted,
) -> Page<WaiverView> {
  access.permit(caller.role, :read_books)
  database.read(request, state => {
    paging.reply(state.waivers.all().page(wanted.cursor, wanted.limit, (id, waiver) => {
      view = views.of_waiver(id, waiver)
      if filter.status is none or filter.status == view.status { some(view) } else { none }
    }))
  })
}

data NewWaiver is Json { entry_id: Text, cents: Cents, note: Note }

fn NewWaiver.share(self) -> Share { Share { entry_id: @entry_id, cents: @cents } }

fn add(caller: Staff<Text>, request: Request, new: NewWaiver) -> Response {
  database.write(request, caller, (state, tx) => {
    access.permit(tx.role, :keep_books)
    id = tx.new_id()
    Created(views.of_waiver(id, waivers.put(edit state, id, new.share(), new.note))).respond()
  })
}

fn replace_waiver(caller: Staff<Text>, request: Request, id: Str, new: NewWaiver) -> Response {
  database.write(request, caller, (state, tx) => {
    access.permit(tx.role, :keep_books)
    if not state.waivers.has(id) { fail error.not_found() }
    http.json_of(200, views.of_waiver(id, waivers.put(edit state, id, new.share(), new.note)))
  })
}

fn delete(caller: Staff<Text>, request: Request, id: Str) -> Response {
  database.write(request, caller, (state, tx) => {
    access.permit(tx.role, :keep_books)
    if not state.waivers.has(id) { fail error.not_found() }
    state.waivers.remove(id)
    http.empty(204)
  })
}
