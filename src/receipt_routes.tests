import server/scenarios { anonymous, kill, start }
import ./household { add_receipt, bookkeeper, new_person, post_receipt, with_server }

with scenarios

test "a receipt is stored once, and survives a crash" {
  with_server(() => {
    bea = bookkeeper()
    reply = post_receipt(bea, "2027-01-05", "Grocer", 5000)
    expect reply.status() == 201 and reply.text_at("date") == "2027-01-05"
    expect reply.text_at("merchant") == "Grocer" and reply.int_at("total_cents") == 5000

    kill()
    start([])
    expect post_receipt(bea, "2027-01-05", "Grocer", 5000).text_at("error") == "duplicate"
    expect post_receipt(bea, "2027-01-05", "Grocer", 700).status() == 201
  })
}

test "a receipt needs a member, a file, a real date, a merchant and whole cents" {
  with_server(() => {
    bea = bookkeeper()
    expect post_receipt(anonymous(), "2027-01-05", "Grocer", 5000).status() == 401
    expect bea.post("/receipts?date=2027-01-05&merchant=A&total_cents=1", "", :text).status() == 400
    for query in [
      "date=2027-02-30&merchant=A&total_cents=1",
      "date=2027-01-05&merchant=+&total_cents=1",
      "date=2027-01-05&merchant=A&total_cents=0",
      "date=2027-01-05&merchant=A&total_cents=1.5",
      "date=2027-01-05&merchant=A&total_cents=100000000001",
    ] {
      expect bea.post("/receipts?{query}", "photo", :text).status() == 400
    }
  })
}

test "a family member sees only their own receipts, and the accountant sees them all" {
  with_server(() => {
    (ann, bo) = (new_person("ann", "family"), new_person("bo", "family"))
    al = new_person("al", "accountant")
    id = add_receipt(ann, "Gift shop", 5000)
    _ = post_receipt(bo, "2027-01-02", "Cafe", 400)

    expect bo.get("/receipts").int_at("items.size") == 1
    expect not bo.get("/receipts").contains("Gift shop")
    for path in ["/receipts/{id}", "/receipts/{id}/file"] {
      expect bo.get(path).status() == 404
      expect ann.get(path).status() == 200 and al.get(path).status() == 200
    }

    expect al.get("/receipts/{id}/file").body == "a photo from Gift shop"

    first = al.get("/receipts?limit=1")
    expect first.text_at("items.0.merchant") == "Cafe"
    second = al.get("/receipts?limit=1&cursor={first.text_at("next")}")
    expect second.text_at("items.0.id") == id and second.json_at("next") == "null"
  })
}

test "its uploader can correct or delete a receipt" {
  with_server(() => {
    (ann, bo) = (new_person("ann", "family"), new_person("bo", "family"))
    al = new_person("al", "accountant")
    path = "/receipts/{add_receipt(ann, "Grocer", 5000)}"
    _ = post_receipt(ann, "2027-01-05", "Grocer", 700)

    details = `{"date":"2027-01-05","merchant":"Grocer","total_cents":5100}`
    expect bo.put(path, details).status() == 404 and al.put(path, details).status() == 403
    expect ann.put(path, details.replace("5100", "700")).text_at("error") == "duplicate"
    expect ann.put(path, details).status() == 200
    expect ann.get(path).int_at("total_cents") == 5100

    expect bo.delete(path).status() == 404 and al.delete(path).status() == 403
    expect ann.delete(path).status() == 204 and ann.get(path).status() == 404
  })
}

test "a removed member's receipts are kept" {
  with_server(() => {
    reply = post_receipt(new_person("ann", "family"), "2027-01-05", "Grocer", 5000)
    bea = bookkeeper()
    expect bea.delete("/people/{reply.text_at("uploaded_by")}").status() == 204
    expect bea.get("/receipts/{reply.text_at("id")}/file").body == "a photo from Grocer"
  })
}

test "a file is downloaded with its type and a name to match, and a form is refused" {
  with_server(() => {
    (bea, path) = (bookkeeper(), "/receipts?date=2027-01-05&merchant=A&total_cents=1")
    form = bea.with_header("content-type", "multipart/form-data; boundary=x")
    expect form.call_with_bytes("POST", path, "--x--").status() == 415

    pdf = bea.with_header("content-type", "application/pdf")
    id = pdf.call_with_bytes("POST", path, "%PDF-1.4").text_at("id")
    file = bea.get("/receipts/{id}/file")
    expect file.header("content-type") == "application/pdf" and file.contains("receipt-{id}.pdf")
  })
}

test "a download keeps its type as it was written, and has an extension only for a known one" {
  (media_type, extension) = each(("IMAGE/JPEG; q=1", ".jpg"), ("application/zip", ""))
  with_server(() => {
    (bea, path) = (bookkeeper(), "/receipts?date=2027-01-05&merchant=A&total_cents=1")
    client = bea.with_header("content-type", media_type)
    id = client.call_with_bytes("POST", path, "a file").text_at("id")
    file = bea.get("/receipts/{id}/file")
    expect file.header("content-type") == media_type
    expect file.header("content-disposition").contains("\"receipt-{id}{extension}\"")
  })
}
