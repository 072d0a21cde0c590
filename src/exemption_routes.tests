import tasks
import server/scenarios { kill, start }
import ./household { bookkeeper, new_person, with_server }

with scenarios

const fares = `{"note":"fares","payee":"mta","up_to_cents":290}`

test "exemptions are listed oldest first until they're deleted, and survive a crash" {
  with_server(() => {
    bea = bookkeeper()
    added = bea.post("/exemptions", fares)
    expect added.status() == 201
    _ = bea.post("/exemptions", `{"note":"tips","account":"Expenses:Food","tip_percent":100}`)
    kill()
    start([])

    (id, listed) = (added.text_at("id"), bea.get("/exemptions"))
    expect listed.json_at("items.0") == fares.replace("\{", "\{\"id\":\"{id}\",")
    expect listed.text_at("items.1.account") == "Expenses:Food"
    expect listed.int_at("items.1.tip_percent") == 100
    expect bea.delete("/exemptions/{id}").status() == 204
    expect bea.delete("/exemptions/{id}").status() == 404
    expect bea.get("/exemptions").int_at("items.size") == 1
  })
}

test "an exemption needs a note and a condition that makes sense" {
  with_server(() => {
    bea = bookkeeper()
    longest = fares.replace("fares", "é".repeat(200))
    for body in [
      `{"note":"all"}`,
      `{"note":"all","payee":null}`,
      `{"payee":"mta"}`,
      `{"note":"all","payee":" "}`,
      `{"note":"all","payee":"","up_to_cents":1}`,
      `{"note":"all","account":""}`,
      `{"note":"all","up_to_cents":0}`,
      `{"note":"tips","tip_percent":0}`,
      `{"note":"tips","tip_percent":101}`,
      `{"note":"fares","payee":"mta","up_to":290}`,
      `{"note":" ","payee":"mta"}`,
    ] {
      expect bea.post("/exemptions", body).status() == 400
    }

    expect bea.post("/exemptions", longest.replace("\"é", "\"éé")).status() == 400
    expect bea.post("/exemptions", longest).status() == 201
  })
}

test "the accountant only reads exemptions, and family members don't" {
  with_server(() => {
    (ann, al) = (new_person("ann", "family"), new_person("al", "accountant"))
    id = bookkeeper().post("/exemptions", fares).text_at("id")
    for client in [ann, al] {
      expect client.post("/exemptions", fares).status() == 403
      expect client.delete("/exemptions/{id}").status() == 403
    }

    expect al.get("/exemptions").int_at("items.size") == 1
    expect ann.get("/exemptions").status() == 403
  })
}

test "a 201st exemption is refused, even if it comes with the 200th" {
  with_server(() => {
    bea = bookkeeper()
    for _ in 0..199 { expect bea.post("/exemptions", fares).status() == 201 }
    statuses = tasks.map_index(2, _ => bea.post("/exemptions", fares).status())
    expect statuses.sorted() == [201, 409]
  })
}
