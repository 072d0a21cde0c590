import server/scenarios { anonymous, kill, start }
import ./household { bookkeeper, post_receipt, with_server }

with scenarios

test "a receipt is stored once, and survives a crash" {
  with_server(() => {
    bea = bookkeeper()
    reply = post_receipt(bea, "2027-01-05", "Grocer", 5000)
    expect reply.status() == 201 and reply.text_at("date") == "2027-01-05"
    expect reply.text_at("merchant") == "Grocer" and reply.int_at("total_cents") == 5000

    kill()
    start([])
    expect post_receipt(bea, "2027-01-05", "Grocer", 5000).text_at("error") == "duplicate"
    expect post_receipt(bea, "2027-01-05", "Grocer", 700).status() == 201
  })
}

test "a receipt needs a member, a file, a real date, a merchant and whole cents" {
  with_server(() => {
    bea = bookkeeper()
    expect post_receipt(anonymous(), "2027-01-05", "Grocer", 5000).status() == 401
    expect bea.post("/receipts?date=2027-01-05&merchant=A&total_cents=1", "", :text).status() == 400
    for query in [
      "date=2027-02-30&merchant=A&total_cents=1",
      "date=2027-01-05&merchant=+&total_cents=1",
      "date=2027-01-05&merchant=A&total_cents=0",
      "date=2027-01-05&merchant=A&total_cents=1.5",
      "date=2027-01-05&merchant=A&total_cents=100000000001",
    ] {
      expect bea.post("/receipts?{query}", "photo", :text).status() == 400
    }
  })
}
