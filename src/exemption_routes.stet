// The routes for standing exemptions.
import error
import server/http { Created, Reply, Request, Response, SignedIn, Staff }
import server/verbs { Verbs }
import ./access
import ./exemption { Exemption }
import ./paging { Page, Wanted }
import ./state { database }
import ./views { ExemptionView }

const max_exemptions = 200

pub fn add_routes(edit router: http.Router<Text>) {
  router.read("GET /exemptions", list)

  // allow(mass-assignment): every field of an exemption is the bookkeeper's to set
  router.write("POST /exemptions", add)
  router.write("DELETE /exemptions/:id", delete)
}

fn list(caller: SignedIn<Text>, request: Request, wanted: Wanted) -> Page<ExemptionView> {
  access.permit(caller.role, :read_books)
  database.read(request, state => {
    rows = state.exemptions.all()
    paging.reply(rows.page(wanted.cursor, wanted.limit, (id, it) => views.of_exemption(id, it)))
  })
}

fn add(caller: Staff<Text>, request: Request, new: Exemption) -> Response {
  error.check(new.has_condition(), "give an account, a payee, up_to_cents or a tip_percent")
  database.write(request, caller, (state, tx) => {
    access.permit(tx.role, :keep_books)
    if state.exemptions.size() >= max_exemptions {
      fail error.conflict("there may be {max_exemptions} exemptions", code: "too_many_exemptions")
    }

    id = tx.new_id()
    state.exemptions.insert(id, new)
    Created(views.of_exemption(id, new)).respond()
  })
}

fn delete(caller: Staff<Text>, request: Request, id: Str) -> Response {
  database.write(request, caller, (state, tx) => {
    access.permit(tx.role, :keep_books)
    if not state.exemptions.has(id) { fail error.not_found() }
    state.exemptions.remove(id)
    http.empty(204)
  })
}
