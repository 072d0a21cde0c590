import random
import tasks
import server/scenarios { TestClient, anonymous, kill, start }
import ./fixtures { new_receipt, upload_entries }
import ./household {
  add_receipt, amounts_at, bookkeeper, column, entry_ids, find_entry_id, link_receipt, new_person,
  post_links, put_ledger, spent, waiver_body, with_server,
}
import ./ledger { Entry }
import ./revision
import ./waivers

const day = "2027-01-05"

// Returns each confirmed link's receipt, entry and cents, and how many receipts were left.
fn confirm_all(bea: TestClient, query: Str = "") -> (List<(Text, Text, Int)>, Int) {
  reply = bea.post("/proposals/confirm{query}", "")
  expect reply.status() == 200
  links = List.filled_by(
    reply.int_at("confirmed.size"),
    i => (
      reply.text_at("confirmed.{i}.receipt_id"),
      reply.text_at("confirmed.{i}.entry_id"),
      reply.int_at("confirmed.{i}.cents"),
    ),
  )
  (links, reply.int_at("left"))
}

// Returns a line such as "confirmed 3000" for each of a receipt's links.
fn links_on(bea: TestClient, receipt_id: Str) -> List<Text> {
  reply = bea.get("/receipts/{receipt_id}")
  List.filled_by(reply.int_at("links.size"), i => {
    "{reply.text_at("links.{i}.status")} {reply.int_at("links.{i}.cents")}"
  })
}

test "a receipt's only exact proposal is confirmed, as an ordinary link" with scenarios {
  with_server(() => {
    bea = bookkeeper()
    others = [spent(day, "CORNER GROCER 12", 4210), spent(day, "Cafe", 4210)]
    _ = put_ledger(bea, [others.join("\n"), spent("2027-01-07", "Shell", 3000)])
    shell = add_receipt(bea, "Shell", 3000)
    grocer = add_receipt(bea, "Corner Grocer", 4210)

    links = [
      (shell, find_entry_id(bea, "Shell", 3000), 3000),
      (grocer, find_entry_id(bea, "CORNER GROCER 12", 4210), 4210),
    ]
    expect confirm_all(bea) == (links, 0)
    expect column(bea, "/reports/unsupported", "payee") == [`"Cafe"`]
    expect bea.post("/proposals/confirm", "").body == `{"confirmed":[],"left":0}`

    kill()
    start([])
    _ = put_ledger(bea, [others.join("\n"), spent("2027-01-08", "Shell", 3000)])
    moved = bea.get("/entries/{find_entry_id(bea, "Shell", 3000)}")
    expect moved.text_at("date") == "2027-01-08" and moved.text_at("receipt_ids.0") == shell
  })
}

test "a receipt with no exact proposal, or with several, is left" with scenarios {
  with_server(() => {
    bea = bookkeeper()
    _ = put_ledger(bea, [
      spent(day, "Cafe", 450),
      spent("2027-01-08", "Cafe", 450),
      spent(day, "Luigi", 6000),
      spent(day, "AMZN", 2500),
      spent(day, "Costco", 7000),
      spent(day, "Costco", 2000),
    ])
    receipts = [("Cafe", 450), ("Luigi", 5000), ("Amazon", 2500), ("Costco", 9000), ("Vet", 12_300)]
    for (merchant, cents) in receipts { _ = add_receipt(bea, merchant, cents) }

    proposed = bea.get("/proposals").body
    expect confirm_all(bea) == ([], 5)
    expect bea.get("/proposals").body == proposed
  })
}

test "a match with another merchant's name is proposed, but left" with scenarios {
  with_server(() => {
    bea = bookkeeper()
    sales = [
      ("Check 101", "Check 102", 10_000),
      ("H&M", "M&M", 1000),
      ("Corner Grocer", "CORNER GROCER 12", 4210),
      ("Uber", "Uber Eats", 1800),
    ]
    _ = put_ledger(bea, sales.map(((_, payee, cents)) => spent(day, payee, cents)))
    links = sales.map(((merchant, payee, cents)) => {
      (add_receipt(bea, merchant, cents), find_entry_id(bea, payee, cents), cents)
    })

    expect confirm_all(bea) == (links[2..], 2)
    for (receipt_id, entry_id, cents) in links[..2] {
      proposed = bea.get("/receipts/{receipt_id}/proposals")
      expect proposed.text_at("proposals.0.kind") == "exact"
      expect proposed.text_at("proposals.0.links.0.entry_id") == entry_id
      expect post_links(bea, receipt_id, [(entry_id, cents)]).status() == 200
    }
  })
}

test "an exact proposal under another name still counts as a choice, and as a claim"
    with scenarios {
  (payees, merchants) = each(
    (["Check 101", "Check 102"][..], ["Check 101"][..]),
    (["Check 101"][..], ["Check 101", "Check 102"][..]),
  )
  with_server(() => {
    bea = bookkeeper()
    _ = put_ledger(bea, payees.map(payee => spent(day, payee, 10_000)))
    for merchant in merchants { _ = add_receipt(bea, merchant, 10_000) }

    expect confirm_all(bea) == ([], merchants.size)
  })
}

test "a bank's plain spelling of a name is matched, followed and tied as that name" with scenarios {
  (printed, corrected) = each(
    ("ZABKA", "Żabka"),
    ("ZLOTA KACZKA", "Złota Kaczka"),
    ("FOTEX", "Føtex"),
    ("DIEN MAY", "Điện Máy"),
    ("KIRTASİYE", "Kırtasiye"),
    ("SUBWAY", "Subway™"),
  )
  has_rival = each(true, false)
  with_server(() => {
    bea = bookkeeper()
    _ = put_ledger(bea, [spent(day, printed, 5000)])
    id = add_receipt(bea, corrected, 5000)
    expect confirm_all(bea) == ([(id, entry_ids(bea)[0], 5000)], 0)

    rival = if has_rival { spent(day, "Shell", 5000) } else { "" }
    _ = put_ledger(bea, [spent("2027-01-06", corrected, 5000), rival])
    receipt = bea.get("/receipts/{id}")
    if has_rival {
      expect receipt.text_at("links.0.reason") == "ambiguous"
    } else {
      expect links_on(bea, id) == ["confirmed 5000"]
      expect receipt.text_at("links.0.entry_id") == find_entry_id(bea, corrected, 5000)
    }
  })
}

test "a name with no words is matched only by the very same text" with scenarios {
  (payee, kind, left) = each(("76", "exact", 0), ("#76", "same_amount", 1))
  with_server(() => {
    bea = bookkeeper()
    _ = put_ledger(bea, [spent(day, payee, 3000)])
    id = add_receipt(bea, "76", 3000)

    expect bea.get("/receipts/{id}/proposals").text_at("proposals.0.kind") == kind
    expect confirm_all(bea).1 == left
  })
}

test "a partly assigned receipt gets a link for the rest" with scenarios {
  with_server(() => {
    bea = bookkeeper()
    _ = put_ledger(bea, [spent(day, "Costco", 7000), spent("2027-01-06", "Costco", 2000)])
    (id, ids) = (add_receipt(bea, "Costco", 9000), entry_ids(bea))
    _ = post_links(bea, id, [(ids[0], 7000)])

    expect confirm_all(bea) == ([(id, ids[1], 2000)], 0)
    expect links_on(bea, id) == ["confirmed 7000", "confirmed 2000"]
  })
}

test "the period and the order go by the receipts' dates" with scenarios {
  with_server(() => {
    bea = bookkeeper()
    _ = put_ledger(bea, [spent(day, "Shell", 3000), spent("2027-02-01", "Vet", 8000)])
    ids = entry_ids(bea)
    vet = add_receipt(bea, "Vet", 8000, "2027-01-31")
    shell = add_receipt(bea, "Shell", 3000)

    expect confirm_all(bea, "?from=2027-02-01") == ([], 0)
    expect confirm_all(bea, "?from=2027-01-31&to=2027-01-05") == ([], 0)
    expect confirm_all(bea, "?from=2027-01-31&to=2027-01-31") == ([(vet, ids[1], 8000)], 0)
    expect bea.delete("/receipts/{vet}/links/{ids[1]}").status() == 204
    expect confirm_all(bea) == ([(shell, ids[0], 3000), (vet, ids[1], 8000)], 0)
  })
}

test "a waiver gives way to an obvious match" with scenarios {
  with_server(() => {
    bea = bookkeeper()
    _ = put_ledger(bea, [spent(day, "Garage", 10_000)])
    entry_id = entry_ids(bea)[0]
    expect bea.post("/waivers", waiver_body(entry_id, 10_000)).status() == 201
    id = add_receipt(bea, "Garage", 10_000)

    expect confirm_all(bea) == ([(id, entry_id, 10_000)], 0)
    expect amounts_at(bea, "/entries/{entry_id}") == [10_000, 0, 0, 0]
    expect bea.get("/waivers").int_at("items.size") == 0
  })
}

test "a link that waits isn't decided by an obvious match" with scenarios {
  with_server(() => {
    bea = bookkeeper()
    _ = put_ledger(bea, [spent(day, "Vet", 8000)])
    id = link_receipt(bea, entry_ids(bea)[0], 8000, "Vet")
    _ = put_ledger(bea, [spent("2027-01-20", "Vet", 8000)])
    waiting = bea.get("/receipts/{id}")
    expect waiting.text_at("links.0.reason") == "missing"

    expect confirm_all(bea) == ([], 0)
    expect bea.get("/receipts/{id}").body == waiting.body
  })
}

test "only the bookkeeper confirms obvious matches, and only with good dates" with scenarios {
  with_server(() => {
    bea = bookkeeper()
    _ = put_ledger(bea, [spent(day, "Shell", 3000)])
    id = add_receipt(bea, "Shell", 3000)

    for client in [new_person("al", "accountant"), new_person("ann", "family")] {
      expect client.post("/proposals/confirm", "").status() == 403
    }

    expect anonymous().post("/proposals/confirm", "").status() == 401
    for query in ["from=soon", "to=2027-02-30"] {
      expect bea.post("/proposals/confirm?{query}", "").status() == 400
    }

    expect links_on(bea, id).is_empty()
  })
}

test "two receipts whose only exact proposal is the same entry are both left" with scenarios {
  with_server(() => {
    bea = bookkeeper()
    _ = put_ledger(bea, [spent("2027-01-09", "Cafe", 450), spent("2027-01-10", "Shell", 3000)])
    ids = entry_ids(bea)
    _ = add_receipt(bea, "Cafe", 450)
    _ = add_receipt(bea, "Cafe", 450, "2027-01-09")
    shell = add_receipt(bea, "Shell", 3000)

    expect confirm_all(bea) == ([(shell, ids[1], 3000)], 2)
    expect confirm_all(bea, "?from=2027-01-09") == ([], 1)
  })
}

test "a receipt doesn't get an entry that's one of another receipt's exact matches" with scenarios {
  with_server(() => {
    bea = bookkeeper()
    _ = put_ledger(bea, [
      spent(day, "Shell", 3000),
      spent("2027-01-09", "Cafe", 450),
      spent("2027-02-07", "Cafe", 450),
    ])
    ids = entry_ids(bea)
    _ = add_receipt(bea, "Cafe", 450)
    later = add_receipt(bea, "Cafe", 450, "2027-01-09")
    shell = add_receipt(bea, "Shell", 3000)

    expect confirm_all(bea) == ([(shell, ids[0], 3000)], 2)
    expect confirm_all(bea) == ([], 2)
    expect post_links(bea, later, [(ids[1], 450)]).status() == 200
    expect confirm_all(bea) == ([], 1)
  })
}

test "a receipt outside the period keeps its claim to an entry" with scenarios {
  with_server(() => {
    bea = bookkeeper()
    _ = put_ledger(bea, [spent("2027-01-09", "Cafe", 450)])
    (cash, later) = (add_receipt(bea, "Cafe", 450), add_receipt(bea, "Cafe", 450, "2027-01-09"))

    expect confirm_all(bea, "?to=2027-01-05") == ([], 1)
    expect confirm_all(bea, "?from=2027-01-09") == ([], 1)
    expect bea.delete("/receipts/{cash}").status() == 204
    expect confirm_all(bea, "?from=2027-01-09") == ([(later, entry_ids(bea)[0], 450)], 0)
  })
}

test "a link that waits keeps its claim to an entry, until it's decided" with scenarios {
  with_server(() => {
    bea = bookkeeper()
    _ = put_ledger(bea, [spent(day, "Vet", 8000)])
    (first, old_entry) = (add_receipt(bea, "Vet", 8000), entry_ids(bea)[0])
    _ = post_links(bea, first, [(old_entry, 8000)])
    _ = put_ledger(bea, [spent("2027-01-20", "Vet", 8000)])
    second = add_receipt(bea, "Vet", 8000, "2027-01-18")

    expect confirm_all(bea) == ([], 1)
    expect bea.get("/receipts/{first}").text_at("links.0.reason") == "missing"
    expect bea.post("/receipts/{first}/decisions/{old_entry}", `{"links":[]}`).status() == 200
    expect bea.delete("/receipts/{first}").status() == 204
    expect confirm_all(bea) == ([(second, entry_ids(bea)[0], 8000)], 0)
  })
}

test "a link that waits is matched by its former entry, and not by its receipt" with scenarios {
  with_server(() => {
    bea = bookkeeper()
    _ = put_ledger(bea, [spent(day, "Vet", 8000)])
    clinic = add_receipt(bea, "Animal Clinic", 8000, "2026-11-01")
    _ = post_links(bea, clinic, [(entry_ids(bea)[0], 8000)])
    _ = put_ledger(bea, [spent("2027-01-20", "Vet", 8000)])

    (report, decision) = (bea.get("/reports/decisions"), "items.0.decisions.0")
    expect report.text_at("{decision}.link.reason") == "missing"
    expect report.text_at("{decision}.proposals.0.kind") == "exact"
    expect report.text_at("{decision}.proposals.0.links.0.entry_id") == entry_ids(bea)[0]
    _ = add_receipt(bea, "Vet", 8000, "2027-01-18")
    expect confirm_all(bea) == ([], 1)
  })
}

test "a waiver that waits has no claim to an entry" with scenarios {
  with_server(() => {
    bea = bookkeeper()
    _ = put_ledger(bea, [spent(day, "Vet", 8000)])
    _ = bea.post("/waivers", waiver_body(entry_ids(bea)[0], 8000))
    _ = put_ledger(bea, [spent("2027-01-20", "Vet", 8000)])
    waiting = bea.get("/waivers")
    expect waiting.text_at("items.0.reason") == "missing"
    expect waiting.int_at("items.0.cents") == 8000

    id = add_receipt(bea, "Vet", 8000, "2027-01-18")
    expect confirm_all(bea) == ([(id, entry_ids(bea)[0], 8000)], 0)
    expect bea.get("/waivers").body == waiting.body
  })
}

test "a receipt's own waiting link doesn't keep it from an entry" with scenarios {
  with_server(() => {
    bea = bookkeeper()
    _ = put_ledger(bea, [spent(day, "Vet", 8000)])
    id = add_receipt(bea, "Vet", 16_000)
    _ = post_links(bea, id, [(entry_ids(bea)[0], 8000)])
    _ = put_ledger(bea, [spent("2027-01-20", "Vet", 8000)])

    expect confirm_all(bea) == ([(id, entry_ids(bea)[0], 8000)], 0)
    expect links_on(bea, id) == ["waiting 8000", "confirmed 8000"]
  })
}

test "a receipt keeps its claim to an entry that's past its fifth proposal" with scenarios {
  with_server(() => {
    bea = bookkeeper()
    _ = put_ledger(bea, [spent(day, "Cafe", 450).repeat(5), spent("2027-02-01", "Cafe", 450)])
    _ = (add_receipt(bea, "Cafe", 450), add_receipt(bea, "Cafe", 450, "2027-02-01"))

    expect confirm_all(bea) == ([], 2)
  })
}

test "the call doesn't choose for a receipt by taking one of its two matches" with scenarios {
  with_server(() => {
    bea = bookkeeper()
    _ = put_ledger(bea, [spent("2027-02-01", "Cafe", 450), spent("2027-02-20", "Cafe", 450)])
    _ = (add_receipt(bea, "Cafe", 450), add_receipt(bea, "Cafe", 450, "2027-02-01"))

    expect confirm_all(bea) == ([], 2)
    expect confirm_all(bea) == ([], 2)
  })
}

test "a receipt with 100 links is left, and doesn't hold up the others" with scenarios {
  count = each(99, 100)
  with_server(() => {
    bea = bookkeeper()
    _ = put_ledger(bea, [
      spent(day, "Shop", 1).repeat(count),
      spent("2027-01-06", "Shop", 50),
      spent("2027-01-07", "Vet", 8000),
    ])
    ids = entry_ids(bea)
    (shop, vet) = (add_receipt(bea, "Shop", count + 50), add_receipt(bea, "Vet", 8000))
    expect post_links(bea, shop, ids[..count].map(id => (id, 1))).status() == 200

    links = [(shop, ids[count], 50), (vet, ids[count + 1], 8000)]
    expect confirm_all(bea) == if count == 99 { (links[..], 0) } else { (links[1..], 1) }
  })
}

test "two calls, a link and an upload at once end as they would one by one" with scenarios {
  with_server(() => {
    bea = bookkeeper()
    entries = [spent(day, "Shell", 3000), spent("2027-01-06", "Vet", 8000)]
    _ = put_ledger(bea, entries)
    ids = entry_ids(bea)
    (shell, vet) = (add_receipt(bea, "Shell", 3000), add_receipt(bea, "Vet", 8000))
    replies = simulate(only: [], () => tasks.map_index(4, i => match i {
      0 | 1 => bea.post("/proposals/confirm", "")
      2 => post_links(bea, shell, [(ids[0], 3000)])
      else => put_ledger(bea, [entries[0], spent("2027-01-07", "Vet", 8000)])
    }))

    expect [0, 1, 3].all(i => replies[i].status() == 200) and replies[2].status() is 200 | 409
    expect replies[..2].all(reply => reply.int_at("left") == 0)
    expect replies[..2].map(reply => reply.int_at("confirmed.size")).sorted()
      == [0, if replies[2].status() == 200 { 1 } else { 2 }]
    expect links_on(bea, shell) == ["confirmed 3000"] and links_on(bea, vet) == ["confirmed 8000"]
  })
}

test "whatever fails, the obvious matches are saved together" with scenarios {
  with_server(() => {
    bea = bookkeeper()
    _ = put_ledger(bea, [spent(day, "Shell", 3000), spent(day, "Vet", 8000)])
    _ = (add_receipt(bea, "Shell", 3000), add_receipt(bea, "Vet", 8000))

    reply = simulate(() => bea.post("/proposals/confirm", ""))
    unused = bea.get("/reports/unused").int_at("items.size")
    expect unused is 0 | 2
    if reply.end is :status(200) { expect unused == 0 and reply.int_at("confirmed.size") == 2 }
  })
}

// ## Against the proposals

// Some resemble others, of which not all are respellings, and the last two have no words.
const names = [
  "Shop", "The Shop 1", "Shop 2", "Shop Shop", "The Cafe", "Thecafe", "Cafe", "12", "#12",
]

// These are 5, 6, 30 and 31 days apart, which is on either side of each limit.
fn random_date(edit rng: random.Rng) -> time.Date {
  time.Date { year: 2027, month: 1, day: 1 }.plus_days([0, 5, 6, 30, 36][rng.below(5)])
    else panic("that's a date")
}

fn random_bound(edit rng: random.Rng) -> time.Date? {
  if rng.below(3) == 0 { random_date(edit rng) } else { none }
}

fn random_entry(edit rng: random.Rng) -> Entry {
  Entry {
    date: random_date(edit rng),
    payee: names[rng.below(names.size)],
    cents: 1 + rng.below(3),
  }
}

// It has links that are confirmed, links that wait, and waivers.
fn random_state(edit rng: random.Rng) -> State {
  var state = State {}
  for i in 0..8 {
    Entry { date, payee, cents, .. } = random_entry(edit rng)
    state.receipts.put("{i}", new_receipt("{i}", cents, payee, date))
  }

  entries = List.filled_by(2 + rng.below(12), _ => random_entry(edit rng))
  upload_entries(edit state, entries)
  for entry_id in state.entries.all().keys() {
    _ = books.confirm(edit state, "{rng.below(24)}", [Share { entry_id, cents: 1 }]) catch _ {}
  }

  upload_entries(edit state, entries[2..])
  for entry_id in state.entries.all().keys() {
    _ = waivers.put(edit state, "{rng.below(4)}", Share { entry_id, cents: 1 }, "lost") catch _ {}
  }

  state
}

// The receipts that are offered this entry as `exact`, for their unassigned cents or for a link
// that waits. The entry is put in a ledger by itself, so that no better proposal can crowd it out.
fn offered(state: State, entry_id: Str) -> List<Text> {
  var alone = copy state
  alone.entries.clear()
  alone.entries.put(entry_id, state.entry_to_assign(entry_id))
  state.receipts.all().to_list().filter_map(((receipt_id, receipt)) => {
    var found = proposals.for_receipt(alone, receipt)
    for link in receipt.links {
      former = link.wait?.entry else continue
      purchase = Purchase { date: former.date, merchant: former.payee, cents: link.cents }
      found += proposals.for_purchase(alone, purchase)
    }

    if found.any(it => it.kind == :exact) { some(receipt_id) } else { none }
  })
}

// Whether an upload would take the receipt's merchant for the entry's payee. It follows an entry to
// another amount only if the payee is kept.
fn is_same_payee(state: State, link: Match) -> Bool {
  now = state.entry_to_assign(link.entry_id)
  receipt = state.receipts.get(link.receipt_id) else panic("there's such a receipt")
  was = Entry { ..now, payee: receipt.details.merchant, cents: now.cents + 1 }
  changes = revision.compare(ledger.identify([was]), ledger.identify([now]), Set())
  changes.departures.values()[0].fate is :edited(_)
}

// What the bookkeeper would confirm, after reading every receipt's proposals.
fn by_hand(state: State, first: time.Date?, last: time.Date?) -> Outcome {
  receipts = state.receipts.all().to_list().filter(((_, receipt)) => {
    date = receipt.details.date
    receipt.unassigned_cents() > 0 and (first else date) <= date <= (last else date)
  })

  var wanted = List<Match>()
  for (receipt_id, receipt) in receipts.sorted_by(((_, receipt)) => receipt.details.date) {
    [only] = proposals.for_receipt(state, receipt).filter(it => it.kind == :exact) else continue
    for Share { entry_id, cents } in only.links {
      wanted.push(Match { receipt_id, entry_id, cents })
    }
  }

  confirmed = wanted.filter(
    one => is_same_payee(state, one) and offered(state, one.entry_id) == [one.receipt_id]
  )
  Outcome { confirmed, left: receipts.size - confirmed.size }
}

test "the call does just what confirming each only exact proposal by hand would" (seed: u32) {
  var rng = random.new(seed)
  for _ in 0..10 {
    var state = random_state(edit rng), other = copy state
    (first, last) = (random_bound(edit rng), random_bound(edit rng))
    expected = by_hand(state, first, last)
    for Match { receipt_id, entry_id, cents } in expected.confirmed {
      _ = books.confirm(edit other, receipt_id, [Share { entry_id, cents }])
    }

    expect confirm(edit state, first, last) == expected
    expect state.receipts.all().to_list() == other.receipts.all().to_list()
    expect state.waivers.all().to_list() == other.waivers.all().to_list()
  }
}

// ## What must never happen

fn confirmed_in(state: State, first: time.Date?, last: time.Date?) -> List<Match> {
  var trial = copy state
  confirm(edit trial, first, last).confirmed
}

test "the call never takes an entry that another receipt is offered as exact" (seed: u32) {
  var rng = random.new(seed)
  for _ in 0..10 {
    state = random_state(edit rng)
    for link in confirmed_in(state, random_bound(edit rng), random_bound(edit rng)) {
      expect offered(state, link.entry_id) == [link.receipt_id]
    }
  }
}

test "the call never links names that an upload takes for different payees" (seed: u32) {
  var rng = random.new(seed)
  for _ in 0..10 {
    state = random_state(edit rng)
    expect confirmed_in(state, none, none).all(link => is_same_payee(state, link))
  }
}

test "a period only picks among the links that the call makes without one" (seed: u32) {
  var rng = random.new(seed)
  for _ in 0..10 {
    state = random_state(edit rng)
    (first, last) = (random_bound(edit rng), random_bound(edit rng))
    in_period = Set.of(state.unused_between(first, last).map(((id, _)) => id))
    expect confirmed_in(state, first, last)
      == confirmed_in(state, none, none).filter(link => in_period.has(link.receipt_id))
  }
}

test "a second call finds nothing more to confirm" (seed: u32) {
  var rng = random.new(seed)
  for _ in 0..10 {
    var state = random_state(edit rng)
    _ = confirm(edit state, none, none)
    expect confirm(edit state, none, none).confirmed.is_empty()
  }
}
