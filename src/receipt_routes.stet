// The routes for receipts and their files.
import error
import json { Json }
import time
import server/attachments
import server/http { Created, Reply, Request, SignedIn }
import server/rules
import server/verbs { Verbs }
import ./access
import ./money { Cents }
import ./receipt { Details, Merchant, Receipt, Upload }
import ./state { database }

const max_file_bytes = 25 << 20

pub fn add_routes(edit router: http.Router<Text>) {
  router.with(http.Options { max_body: max_file_bytes, stream_body: true }, group => {
    group.write_stream("POST /receipts", upload)
  })
}

data ReceiptView is Json {
  id: Text,
  date: time.Date,
  merchant: Text,
  total_cents: Int,
  uploaded_by: Text,
}

fn view(id: Str, receipt: Receipt) -> ReceiptView {
  Details { date, merchant, total_cents } = receipt.details
  ReceiptView { id, date, merchant, total_cents, uploaded_by: receipt.upload.member_id }
}

data NewDetails is http.Query { date: time.Date, merchant: Merchant, total_cents: Cents }

fn NewDetails.details(self) -> Details {
  Details { date: @date, merchant: @merchant, total_cents: @total_cents }
}

// The body is the file, so the details come in the query string.
fn upload(caller: SignedIn<Text>, edit out: http.Stream, request: Request, new: NewDetails) {
  media_type = request.header("content-type") else "application/octet-stream"
  error.check(media_type.size <= 255, "the content type is too long")
  attachments.receive(
    request,
    rules.caller(caller),
    database.upload_folder(),
    max_file_bytes,
    edit out,
    database,
    (_, tx) => {
      access.permit(tx.role, :add_receipt)
      tx.user_id
    },
    (state, tx, file) => {
      error.check(file.blob.size > 0, "send the receipt's file as the body", code: "empty_file")
      id = tx.new_id()
      receipt = Receipt {
        upload: Upload { member_id: tx.user_id, file, media_type },
        details: new.details(),
      }

      if state.receipts.has_conflict(id, receipt) { fail duplicate() }
      state.receipts.insert(id, receipt)
      Created(view(id, receipt)).respond()
    },
  )
}

fn duplicate() -> error.Error {
  error.conflict("that file is already stored with that date and total", code: "duplicate")
}
