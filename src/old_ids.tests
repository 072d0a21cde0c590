// These start from data as it was saved before amounts had a standard spelling.
import error
import random
import ./books
import ./excuses
import ./exemption { Exemption }
import ./fixtures { bookkeepers_tx, day, put_linked_receipt, upload_text }
import ./journal
import ./ledger { Ledger, Posting }
import ./link { Link, Share }
import ./upload
import ./waivers

// `amount` is as it's written. `declared` is a second amount, in an account that may be declared.
data Purchase { payee: Text, amount: Text, cents: Int = 400, declared: Text? = none }

fn Purchase.text(self) -> Text {
  second = @declared.map(amount => "  Ausgaben  {amount}\n") else ""
  "2027-01-05 {@payee}\n  Expenses:Food  {@amount}\n{second}  Assets:Bank\n"
}

fn text_of(purchases: [Purchase]) -> Text { purchases.map(it => it.text()).join("") }

const directive = "account Ausgaben  ; type: X\n"

// Saves a ledger as the old program did, without reading its text. It can't use `upload_text`,
// which would give the entries today's ids. That program had no waivers, and saved no declarations.
fn upload_as_before(edit state: State, purchases: [Purchase], more: Str = "") {
  var entries = Entries()
  for _, alike in purchases.group_by(it => it.text()) {
    Purchase { payee, amount, cents, declared } = alike[0]
    var postings: List<Posting> = [Posting { account: "Assets:Bank", amount: "" }]
    if declared is some(second) {
      postings.push(Posting { account: "Ausgaben", amount: second })
    }

    postings.push(Posting { account: "Expenses:Food", amount })
    entry = Entry { date: day, payee, cents, postings, copies: alike.size }
    for number in 1..=alike.size { entries["{old_fingerprint_of(entry)}-{number}"] = entry }
  }

  changes = books.revision_to(state, Ledger { entries, non_spending: Set() })
  books.replace_ledger(edit state, text_of(purchases) + more, changes)
}

// Gives each entry a receipt of its own, for all but `short` of its cents.
fn saved_before(purchases: [Purchase], more: Str = "", short: Int = 0) -> State {
  var state = State {}
  upload_as_before(edit state, purchases, more)
  for (entry_id, entry) in state.entries.all().to_list() {
    share = Share { entry_id, cents: entry.cents - short }
    put_linked_receipt(edit state, entry_id, share, unassigned: short)
  }

  state
}

fn links_in(state: State) -> List<Link> { state.receipts.all().values().flat_map(it => it.links) }

// Each receipt is confirmed for its cents, on an entry of its merchant that it has to itself.
fn has_every_link(state: State, short: Int = 0) -> Bool {
  Set.of(links_in(state).map(link => link.entry_id)).size == state.receipts.size()
    and state.receipts.all().values().all(receipt => {
      receipt.links is [link]
        and not link.is_waiting()
        and link.cents == receipt.details.total_cents - short
        and state.entries.get(link.entry_id)?.payee == receipt.details.merchant
    })
}

fn statuses(state: State) -> List<Text> {
  links_in(state).map(link => Text(link.wait?.reason.name else "confirmed"))
}

const fare = Purchase { payee: "Metro", amount: "$4" }
const fares: List<Purchase> = [fare, fare, Purchase { ..fare, amount: "$4.00" }]
const cafe = Purchase { payee: "Cafe", amount: "$3", cents: 300 }

test "the old ids are the ones that the old program gave" {
  expect saved_before(fares + [cafe]).entries.all().keys() == [
    "2027-01-05-446682e2d1adf6e27fcb-1", "2027-01-05-6c189ef3eab894ecca6e-1",
    "2027-01-05-6c189ef3eab894ecca6e-2", "2027-01-05-8dfc5a9b50deeb85a25a-1",
  ]
}

// With so few values, entries are often alike, or alike but for their spelling.
type Few = Int where 0 <= it <= 2
data Drawn { is_cafe: Bool, spelling: Few, declared: Few }

fn Drawn.purchase(self) -> Purchase {
  Purchase {
    payee: if @is_cafe { "Cafe" } else { "Metro" },
    amount: ["$4", "$4.00", "4 $"][@spelling],
    declared: if @declared == 0 { none } else { Text(["$2", "$-1"][@declared - 1]) },
  }
}

test "saved links that fit stay confirmed, however the ledger is respelled and reordered" (
  drawn: List<Drawn>,
  seed: u32,
) {
  var purchases = drawn.first_items(8).map(it => it.purchase()), rng = random.new(seed)
  more = each("", directive)
  var state = saved_before(purchases, more, short: 100), respelled = copy state
  upload_text(edit state, text_of(purchases) + more)
  expect has_every_link(state, short: 100)

  rng.shuffle(edit purchases)
  upload_text(edit respelled, more + text_of(purchases).replace("$4\n", "$ 4.0\n"))
  expect links_in(respelled) == links_in(state)
}

test "the first upload still follows an edit, and still asks which of alike entries went" {
  var state = saved_before(fares + [cafe])
  upload_text(edit state, text_of(fares[..2] + [Purchase { ..cafe, payee: "The Cafe" }]))
  expect statuses(state) == ["confirmed", "ambiguous", "ambiguous", "ambiguous"]
}

test "a link that waited stays as it was, and can be decided" {
  var state = saved_before(fares[..2])
  upload_as_before(edit state, [fare])
  waiting = links_in(state)
  upload_text(edit state, fare.text())
  expect links_in(state) == waiting
  (id, entry_id) = (waiting[0].entry_id, state.entries.all().keys()[0])
  _ = books.decide(edit state, id, id, [Share { entry_id, cents: 400 }])
  expect statuses(state) == ["confirmed", "ambiguous"]
}

test "a link waits if a declared account shows that its entry spent less" {
  couponed = Purchase { ..fare, declared: "$-1" }
  var state = saved_before([couponed], directive)
  upload_text(edit state, couponed.text() + directive)
  expect statuses(state) == ["lowered"]
}

test "spending that was there all along isn't taken for a deleted entry's successor" {
  unlisted = directive + fare.text().replace("Expenses:Food", "Ausgaben")
  var state = saved_before([fare], unlisted)
  upload_text(edit state, unlisted)
  expect statuses(state) == ["missing"]
}

test "links survive the mending of a saved ledger that's now refused" {
  dinars = Purchase { payee: "Souk", amount: "1,500 TND", cents: 150_000 }
  (purchase, slip) = each(
    (dinars, "commodity 1.000,000 TND\n"),
    (fare, directive + "  alias essen\n"),
    (fare, directive + "2027-01-05 Markt\n  Ausgaben  4,50 EUR\n  Cash\n"),
  )
  var state = saved_before([purchase, purchase], slip)
  upload_text(edit state, text_of([purchase, purchase]))
  expect has_every_link(state)
}

test "a joined ledger that was saved still gives its entries" {
  text = "account Aus  ; type: X\n2027-01-05 A\n Aus  $1\n Cash  $-12027-02-01 B\n Aus  $2\n"
  expect read_both_ways(text).map(it => it.now?.cents) == [300]
}

test "a link that's added during the first upload gets it refused, if it no longer fits" {
  couponed = Purchase { ..fare, declared: "$-1" }
  text = couponed.text() + directive
  var state = saved_before([couponed], directive, short: 100)
  plan = upload.plan_for(state, text, journal.read(text))
  id = links_in(state)[0].entry_id
  books.unlink(edit state, id, id)
  _ = books.confirm(edit state, id, [Share { entry_id: id, cents: 400 }])
  var tx = bookkeepers_tx()
  expect upload.carry_out(edit state, text, plan, edit tx) fails error.Error { status: 409, .. }
}

test "a declared account isn't exempt until an upload counts it as spending" {
  purchase = Purchase { ..fare, declared: "$2" }
  var state = saved_before([purchase], directive, short: 300)
  state.exemptions.put("x", Exemption { note: "why", account: "Ausgaben" })
  expect amounts_in(state) == [(100, 0, 0, 300)]
  upload_text(edit state, purchase.text() + directive)
  expect amounts_in(state) == [(100, 0, 200, 300)]
}

// Returns each entry's supported, waived, exempt and unsupported cents.
fn amounts_in(state: State) -> List<(Int, Int, Int, Int)> {
  state.entries.all().to_list().map(((id, entry)) => {
    it = excuses.breakdown_of(state, excuses.policy_in(state), id, entry)
    (it.supported_cents, it.waived_cents, it.exempt_cents, it.unsupported_cents)
  })
}

// ## Links that were missing their entries

test "fares that were spelled two ways keep their links, as a deleted entry comes back" {
  var state = saved_before(fares + [cafe])
  upload_as_before(edit state, fares)
  expect statuses(state) == ["missing", "confirmed", "confirmed", "confirmed"]
  upload_text(edit state, text_of(fares + [cafe]))
  expect has_every_link(state)
  expect state.entries.all().to_map().all((id, entry) => state.supported_cents(id) == entry.cents)
}

test "every missing link is restored to a copy of its own, in that upload or a later one" (
  drawn: List<Drawn>,
  seed: u32,
) {
  var purchases = drawn.first_items(8).map(it => it.purchase()), rng = random.new(seed)
  more = each("", directive)
  var state = saved_before(purchases, more, short: 300)
  groups = purchases.group_by(it => it.text()).values()
  kept = groups.filter(_ => rng.below(2) == 0).flat_map(alike => alike)
  upload_as_before(edit state, kept, more)
  if each(false, true) { upload_text(edit state, text_of(kept) + more) }

  var shuffled = copy state
  upload_text(edit state, text_of(purchases) + more)
  expect has_every_link(state, short: 300)
  rng.shuffle(edit purchases)
  upload_text(edit shuffled, more + text_of(purchases))
  expect links_in(shuffled) == links_in(state)
}

test "a missing link isn't restored by a respelling, or before all of its copies are back" {
  var state = saved_before(fares)
  upload_as_before(edit state, fares[2..])
  upload_text(edit state, text_of(fares[2..]))
  links = links_in(state)
  for purchases in [fares[..1], fares[1..]] {
    upload_text(edit state, text_of(purchases))
    expect links_in(state) == links and statuses(state) == ["missing", "missing", "confirmed"]
  }

  upload_text(edit state, text_of(fares))
  expect has_every_link(state)
}

test "a respelling doesn't give a missing link the fare that stayed" {
  var state = saved_before(fares[1..], short: 300)
  upload_as_before(edit state, fares[2..])
  upload_text(edit state, fare.text())
  expect statuses(state) == ["missing", "confirmed"]
}

// ## Waivers that were added before the first upload

// Waives all that each entry's receipts leave.
fn waive_the_rest(edit state: State) {
  for (entry_id, entry) in state.entries.all().to_list() {
    cents = entry.cents - state.supported_cents(entry_id)
    _ = waivers.put(edit state, entry_id, Share { entry_id, cents }, "lost")
  }
}

fn waiver_statuses(state: State) -> List<Text> {
  state.waivers.all().values().map(it => Text(it.link.wait?.reason.name else "confirmed"))
}

test "waivers go with their entries' links, at once or when those entries come back" (
  drawn: List<Drawn>,
) {
  (purchases, more) = (drawn.first_items(8).map(it => it.purchase()), each("", directive))
  var state = saved_before(purchases, more, short: 300), plain = copy state
  waive_the_rest(edit state)
  kept = each(purchases, [])
  for text in [text_of(kept) + more, text_of(purchases) + more] {
    upload_text(edit state, text)
    upload_text(edit plain, text)
    expect links_in(state) == links_in(plain)
  }

  // A waiver has no room if a declared refund lowered its entry.
  with_room = purchases.count(it => more.is_empty() or it.declared != "$-1")
  expect amounts_in(state).count(it => it.0 == 100 and it.1 == 300) == with_room
  reason = if kept.is_empty() { "missing" } else { "lowered" }
  expect waiver_statuses(state).count(it => it == reason) == purchases.size - with_room
}

test "a waiver follows an edit in the first upload" {
  var state = saved_before([cafe], short: 100)
  waive_the_rest(edit state)
  upload_text(edit state, Purchase { ..cafe, payee: "The Cafe" }.text())
  expect amounts_in(state) == [(200, 100, 0, 0)]
}

test "a waiver that went missing under an old id is restored, with or without a link" {
  refunded = Purchase { ..fare, declared: "$-4" }
  var state = saved_before([refunded, refunded], directive, short: 100)
  id = links_in(state)[each(0, 1)].entry_id
  books.unlink(edit state, id, id)
  waive_the_rest(edit state)
  upload_text(edit state, text_of([refunded, refunded]) + directive)
  expect waiver_statuses(state) == ["missing", "missing"]
  upload_text(edit state, text_of([refunded, refunded]))
  expect amounts_in(state).sorted() == [(0, 400, 0, 0), (300, 100, 0, 0)]
}

test "a waiver waits if its entry is lowered and split at once, and the link fills the parts" {
  var state = saved_before([Purchase { ..fare, declared: "$-2" }], directive, short: 200)
  waive_the_rest(edit state)
  part = Purchase { ..fare, amount: "$1" }
  upload_text(edit state, text_of([part, part]) + directive)
  expect statuses(state) == ["confirmed", "confirmed"] and waiver_statuses(state) == ["lowered"]
}
