// The routes for receipts and their files.
import error
import time
import server/attachments
import server/http { Created, Reply, Request, Response, SignedIn }
import server/rules
import server/verbs { Verbs }
import ./access { Role }
import ./money { Cents }
import ./paging { Page, Wanted }
import ./receipt { Details, Merchant, Receipt, Upload }
import ./state { database, State }
import ./views { ReceiptView }

const max_file_bytes = 25 << 20

pub fn add_routes(edit router: http.Router<Text>) {
  router.read("GET /receipts", list)
  router.read("GET /receipts/:id", show)
  router.stream("GET /receipts/:id/file", download)
  router.write("PUT /receipts/:id", correct)
  router.write("DELETE /receipts/:id", delete)
  router.with(http.Options { max_body: max_file_bytes, stream_body: true }, group => {
    group.write_stream("POST /receipts", upload)
  })
}

fn list(caller: SignedIn<Text>, request: Request, wanted: Wanted) -> Page<ReceiptView> {
  database.read(request, state => listed(state, caller.role, caller.id, wanted))
}

fn listed(state: State, level: Int, member_id: Str, wanted: Wanted) -> Page<ReceiptView> {
  // A family member's list has only their own receipts, and nothing from the ledger.
  claim if level == Role.family.level {
    every item in result.items { item.uploaded_by == member_id and item.links is none }
  }

  rows = state.receipts.all_by(it => it.date)
  paging.reply(
    rows.page(
      wanted.cursor,
      wanted.limit,
      (id, receipt) => view_if_allowed(level, member_id, id, receipt),
    )
  )
}

fn view_if_allowed(level: Int, member_id: Str, id: Str, receipt: Receipt) -> ReceiptView? {
  if access.may_see(level, member_id, receipt) {
    views.of_receipt(level, id, receipt)
  } else {
    none
  }
}

fn show(caller: SignedIn<Text>, request: Request, id: Str) -> ReceiptView {
  database.read(request, state => shown(state, caller.role, caller.id, id))
}

// privacy.stet proves what this can't tell a family member, so keep the handler's logic in here.
pub fn shown(state: State, level: Int, member_id: Str, id: Str) -> ReceiptView {
  views.of_receipt(level, id, access.receipt_to_read(state, level, member_id, id))
}

fn download(caller: SignedIn<Text>, edit out: http.Stream, id: Str, request: Request) {
  receipt =
    database.read(request, state => access.receipt_to_read(state, caller.role, caller.id, id))
  Upload { file, media_type, .. } = receipt.upload
  name = "receipt-{id}{extension(media_type)}"
  attachments.send(request, database.upload_folder(), file, media_type, name, edit out)
}

// So that a saved download opens in the right program.
fn extension(media_type: Str) -> Text {
  match media_type.cut(';').0.trim().lower_ascii() {
    "application/pdf" => ".pdf"
    "image/heic" => ".heic"
    "image/jpeg" => ".jpg"
    "image/png" => ".png"
    "image/webp" => ".webp"
    "text/plain" => ".txt"
    else => ""
  }
}

data NewDetails is http.Query { date: time.Date, merchant: Merchant, total_cents: Cents }

fn NewDetails.details(self) -> Details {
  Details { date: @date, merchant: @merchant, total_cents: @total_cents }
}

// The body is the file, so the details come in the query string.
fn upload(caller: SignedIn<Text>, edit out: http.Stream, request: Request, new: NewDetails) {
  media_type = request.header("content-type") else "application/octet-stream"
  error.check(media_type.size <= 255, "the content type is too long")

  // A form's wrapping would be stored as part of the file, which nobody could then open.
  if media_type.lower_ascii().starts_with("multipart/") {
    fail error.new(415, "send the file itself as the body, and not a form", code: "bad_type")
  }

  attachments.receive(
    request,
    rules.caller(caller),
    database.upload_folder(),
    max_file_bytes,
    edit out,
    database,
    (_, tx) => {
      access.permit(tx.role, :add_receipt)
      tx.user_id
    },
    (state, tx, file) => {
      access.permit(tx.role, :add_receipt)  // again, since the rules' proof sees only this function
      error.check(file.blob.size > 0, "send the receipt's file as the body", code: "empty_file")
      id = tx.new_id()
      receipt = Receipt(Upload { member_id: tx.user_id, file, media_type }, new.details())

      if state.receipts.has_conflict(id, receipt) { fail duplicate() }
      state.receipts.insert(id, receipt)
      Created(views.of_receipt(tx.role, id, receipt)).respond()
    },
  )
}

fn correct(caller: SignedIn<Text>, request: Request, id: Str, details: Details) -> Response {
  database.write(request, caller, (state, tx) => {
    var receipt = access.receipt_to_change(state, tx.role, tx.user_id, id)
    if not receipt.correct(details) {
      fail error.conflict("more than that is already assigned", code: "over_total")
    }

    if state.receipts.has_conflict(id, receipt) { fail duplicate() }
    state.receipts.put(id, receipt)
    http.json_of(200, views.of_receipt(tx.role, id, receipt))
  })
}

fn delete(caller: SignedIn<Text>, request: Request, id: Str) -> Response {
  database.write(request, caller, (state, tx) => {
    receipt = access.receipt_to_change(state, tx.role, tx.user_id, id)
    if not receipt.links.is_empty() {
      fail error.conflict("remove its links first", code: "has_links")
    }

    state.receipts.remove(id)
    http.empty(204)
  })
}

fn duplicate() -> error.Error {
  error.conflict("that file is already stored with that date and total", code: "duplicate")
}
