// These make random edits to a small ledger, with random links, and look for harm.
import random
import time
import ./fixtures { new_receipt, put_linked_receipt, upload_entries, upload_text }
import ./ledger { Entry, Posting }
import ./link { Link, Reason }
import ./upload_model

// With so few values, entries are often alike, tie, or add up to each other.
type Few = Int where 0 <= it <= 2
data Drawn { day: Few, payee: Few, cents: Few }

fn Drawn.entry(self) -> Entry {
  date = january(1 + 4 * @day)
  Entry { date, payee: ["Shop", "The Shop", "Cafe"][@payee], cents: 1 + @cents }
}

// The entries to take out, by position, and those to add.
data Edit { remove: List<u8>, add: List<Drawn> }

fn state_with_receipts() -> State {
  var state = State {}
  for i in 0..4 {
    state.receipts.put("{i}", new_receipt("{i}", total_cents: 6))
  }

  state
}

// Tries a link to each entry. Those that don't fit are refused.
fn link_at_random(edit state: State, edit rng: random.Rng) {
  for entry_id in state.entries.all().keys() {
    share = Share { entry_id, cents: 1 + rng.below(3) }
    _ = confirm(edit state, "{rng.below(4)}", [share]) catch _ { continue }
  }
}

test "whatever the edits, every cent stays assigned, and order never matters" (
  edits: List<Edit>,
  seed: u32,
) {
  var state = state_with_receipts(), entries = List<Entry>(), rng = random.new(seed)
  for change in edits.first_items(6) {
    for at in change.remove.first_items(3) {
      if not entries.is_empty() { _ = entries.remove(at % entries.size) }
    }

    entries += change.add.first_items(4).map(drawn => drawn.entry())
    before = state.receipts.all().values()
    var shuffled = copy entries, other = copy state
    rng.shuffle(edit shuffled)
    upload_entries(edit state, entries)
    upload_entries(edit other, shuffled)

    // An edit ends the same way whatever order it comes in, and a reordering alone changes nothing.
    after = state.receipts.all().values()
    expect other.receipts.all().values() == after
    upload_entries(edit state, shuffled)
    expect state.receipts.all().values() == after

    for i, receipt in after {
      expect receipt.links.sum(link => link.cents) == before[i].links.sum(link => link.cents)
      expect before[i].links.all(link => link.wait?.reason != :ambiguous or receipt.links.has(link))
    }

    confirmed = after.flat_map(receipt => receipt.links).filter(link => link.wait is none)
    for link in confirmed {
      supported = confirmed.filter(it => it.entry_id == link.entry_id).sum(it => it.cents)
      expect state.entries.get(link.entry_id) is some(entry) and supported <= entry.cents
    }

    link_at_random(edit state, edit rng)
  }
}

test "a link never goes to one of two successors that are exactly alike" (was: Drawn, now: Drawn) {
  if was == now { return }
  var state = state_with_receipts()
  upload_entries(edit state, [was.entry()])
  entry_id = state.entries.all().keys()[0]
  _ = confirm(edit state, "0", [Share { entry_id, cents: was.entry().cents }])
  upload_entries(edit state, [now.entry(), now.entry()])

  // It waits, unless the two are its halves, and each has a link.
  links = state.receipts.all().values()[0].links
  expect links.all(link => link.is_waiting())
    or (links.size == 2 and was.cents == 1 and now.cents == 0)
}

fn all_links(state: State) -> List<List<Link>> { state.receipts.all().values().map(it => it.links) }

// ## Against a model

// The days are 1, 5 and 6 apart, which is on either side of the limit.
fn random_entry(edit rng: random.Rng) -> Entry {
  Entry {
    date: january([1, 6, 7][rng.below(3)]),
    payee: ["Shop", "The Shop 1", "Shop 2", "Shop Shop", "Cafe"][rng.below(5)],
    cents: 1 + rng.below(4),
    postings: [Posting { account: ["Food", "Home"][rng.below(2)], amount: "" }],
    notes: [["", "a note"][rng.below(2)]],
  }
}

fn january(day: Int) -> time.Date { time.Date.of(2027, 1, day) else panic("that's a date") }

// Returns the entry with one of its fields drawn again.
fn nudged(entry: Entry, edit rng: random.Rng) -> Entry {
  other = random_entry(edit rng)
  match rng.below(5) {
    0 => Entry { ..entry, date: other.date }
    1 => Entry { ..entry, payee: other.payee }
    2 => Entry { ..entry, cents: other.cents }
    3 => Entry { ..entry, postings: other.postings }
    else => Entry { ..entry, notes: other.notes }
  }
}

type Step = add | duplicate | delete | change | fork | divide | go_back

fn take_step(step: Step, edit entries: List<Entry>, past: [List<Entry>], edit rng: random.Rng) {
  if step == :add or entries.is_empty() { return entries.push(random_entry(edit rng)) }
  was = entries.remove(rng.below(entries.size))
  match step {
    :add | :delete => {}
    :duplicate => entries += [was, was]
    :change => entries.push(nudged(was, edit rng))
    :fork => entries += [nudged(was, edit rng), nudged(was, edit rng)]
    :divide => for cents in [1, max(was.cents - 1, 1)] {
      entries.push(Entry { ..nudged(was, edit rng), cents })
    }
    :go_back => entries = rng.choice(past) else []
  }
}

test "in a crowded ledger, every link goes just where NOTES.md says" (
  uploads: List<List<Step>>,
  seed: u32,
) {
  var state = state_with_receipts(), rng = random.new(seed), past = List<List<Entry>>()
  var entries = List.filled_by(rng.below(5), _ => random_entry(edit rng))
  upload_entries(edit state, entries)
  for steps in uploads.first_items(5) {
    link_at_random(edit state, edit rng)
    before = ledger.identify(entries)
    past.push(entries)
    for step in steps.first_items(4) { take_step(step, edit entries, past, edit rng) }
    after = ledger.identify(entries)
    expected = upload_model.carried(all_links(state), before, after)
    upload_entries(edit state, entries)
    expect all_links(state) == expected
    expect state.entries.all().to_map() == after
    expect after.all((id, _) => state.count_support(id) == state.supported_cents(id))
  }
}

// Tries a waiver on each entry. Those that don't fit are refused.
fn waive_at_random(edit state: State, edit rng: random.Rng, round: Int) {
  for at, entry_id in state.entries.all().keys() {
    share = Share { entry_id, cents: 1 + rng.below(4) }
    _ = waivers.put(edit state, "{round}-{at}", share, "note {round}-{at}") catch _ { continue }
  }
}

test "in a crowded ledger, every waiver goes just where NOTES.md says, and moves no link" (
  seed: u32,
) {
  var state = state_with_receipts(), rng = random.new(seed), past = List<List<Entry>>()
  var entries = List.filled_by(1 + rng.below(3), _ => random_entry(edit rng))
  upload_entries(edit state, entries)
  for round in 0..12 {
    if rng.below(2) == 0 { waive_at_random(edit state, edit rng, round) }
    if rng.below(2) == 0 { link_at_random(edit state, edit rng) }
    before = ledger.identify(entries)
    past.push(entries)
    for _ in 0..=rng.below(2) {
      step = if entries.size > 5 { Step.go_back } else { Step.all[rng.below(Step.all.size)] }
      take_step(step, edit entries, past, edit rng)
    }

    (was, after) = (copy state, ledger.identify(entries))
    upload_entries(edit state, entries)
    expect all_links(state) == upload_model.carried(all_links(was), before, after)

    found = state.waivers.all().values()
    expected =
      upload_model.carried_waivers(was.waivers.all().values(), all_links(was), before, after)
    expect found.size == expected.size
    expect expected.all(one => found.count(it => it == one) == expected.count(it => it == one))
  }
}

// This doesn't use the rules for successors. It shows the real code just two of the old entries,
// and just what one of them became. If that's in doubt, then seeing more can only settle it by
// finding where the other one went.
test "no entry takes a successor that one left waiting has as good a claim to" (seed: u32) {
  var rng = random.new(seed)
  for _ in 0..10 {
    var entries = List.filled_by(2, _ => random_entry(edit rng))
    for step in [Step.duplicate, :fork] { take_step(step, edit entries, [], edit rng) }
    before = ledger.identify(entries)
    for step in [Step.change, :divide, :delete] { take_step(step, edit entries, [], edit rng) }
    after = ledger.identify(entries)
    departures = revision.compare(before, after, Set()).departures
    for id, Departure { fate, .. } in departures {
      shares: List<Share> = match fate {
        :edited(successor) => [successor]
        :split(parts) => parts
        :unclear(_) => continue
      }

      successors = Map.of(shares, it => (it.entry_id, after[it.entry_id]))
      for rival_id, rival in departures {
        if rival.fate is not :unclear(_) { continue }
        pair: Entries = Map.of_pairs([("it", before[id]), ("rival", before[rival_id])])
        expect revision.compare(pair, successors, Set()).departures["it"].fate == fate
      }
    }
  }
}

// ## Decisions

test "a decision that fits is carried out, and moves only the cents that it names" (
  steps: List<Step>,
  seed: u32,
) {
  var state = state_with_receipts(), rng = random.new(seed)
  var entries = List.filled_by(6, _ => random_entry(edit rng))
  upload_entries(edit state, entries)
  link_at_random(edit state, edit rng)
  for step in steps.first_items(4) { take_step(step, edit entries, [], edit rng) }
  upload_entries(edit state, entries)
  for (id, was) in state.receipts.all().to_list() {
    waiting = was.links.first_where(link => link.is_waiting()) else continue
    for (entry_id, entry) in state.entries.all().to_list() {
      cents = 1 + rng.below(3)
      var after = copy state
      _ = decide(edit after, id, waiting.entry_id, [Share { entry_id, cents }]) catch _ {
        expect cents > min(
          waiting.cents + was.unassigned_cents(),
          entry.cents - state.supported_cents(entry_id),
        )
        continue
      }

      joined = Link { entry_id, cents: cents + was.confirmed_cents(entry_id) }
      others =
        was.links.filter(it => it != waiting and (it.is_waiting() or it.entry_id != entry_id))
      expect after.receipts.get(id)?.links == others + [joined]
    }
  }
}

// ## Edits whose outcome is known
// These don't use the rules for successors. Each knows what it did to an entry, and looks there.

type Days = Int where -5 <= it <= 5
type Alteration = move(Days) | respell | rename | raise | refile | annotate | move_and_respell(Days)

fn altered(was: Entry, how: Alteration) -> Entry {
  match how {
    :move(days) => Entry { ..was, date: january(was.date.day + days) }
    :respell => Entry { ..was, payee: "{was.payee.upper_ascii()} #12 LEEDS" }
    :rename => Entry { ..was, payee: "{was.payee}ers" }
    :raise => Entry { ..was, cents: was.cents + 1 }
    :refile => Entry { ..was, postings: [Posting { account: "Home", amount: "" }] }
    :annotate => Entry { ..was, notes: ["a note"] }
    :move_and_respell(days) => altered(altered(was, :move(days)), :respell)
  }
}

// Adds a receipt for this many cents of an entry, and returns its id.
fn add_linked_receipt(edit state: State, entry: Entry, cents: Int) -> Text {
  id = "{state.receipts.size()}"
  put_linked_receipt(edit state, id, Share { entry_id: id_of(entry), cents })
  id
}

fn id_of(entry: Entry) -> Text { ledger.identify([entry]).keys()[0] }

fn link_to(entry: Entry, cents: Int) -> Link { Link { entry_id: id_of(entry), cents } }

fn has_only_waiting(state: State, id: Str, was: Entry, cents: Int, reason: Reason) -> Bool {
  state.receipts.get(id)?.links is some([link])
    and (link.entry_id, link.cents, link.wait?.reason) == (id_of(was), cents, some(reason))
}

type Event = keep | alter(Alteration) | cut(Days, Days?) | remove

// Every purchase has its own merchant and amounts, so a person would have no doubt about any.
test "when many entries change at once, each link follows its own" (
  purchases: List<(Days, Event)>,
) {
  var before = List<Entry>(), became = List<List<Entry>>()
  for at, (day, event) in purchases.first_items(8) {
    payee = ["Ash", "Birch", "Cedar", "Elm", "Fir", "Oak", "Pine", "Yew"][at]
    was = Entry { date: january(15 + day), payee, cents: 10_000 + 100 * at }
    before.push(was)
    became.push(match event {
      :keep => [was]
      :alter(how) => [altered(was, how)]
      :cut(second_day, third_day) => {
        var parts: List<Entry> = [Entry { ..altered(was, :move(second_day)), cents: 3000 + at }]
        if third_day is some(days) {
          parts.push(Entry { ..altered(was, :move_and_respell(days)), cents: 500 + at })
        }

        parts + [Entry { ..was, cents: was.cents - parts.sum(part => part.cents) }]
      }
      :remove => []
    })
  }

  var state = State {}
  upload_entries(edit state, before)
  ids = before.map(was => add_linked_receipt(edit state, was, was.cents))
  upload_entries(edit state, became.flat_map(entries => entries).reversed())
  for at, was in before {
    links = state.receipts.get(ids[at])?.links else []
    match became[at] {
      [] => expect has_only_waiting(state, ids[at], was, was.cents, :missing)
      [now] => expect links == [link_to(now, was.cents)]
      parts =>
        expect links == parts.map(it => link_to(it, it.cents)).sorted_by(it => it.entry_id[..])
    }
  }
}

// Each changed the entry in a way that the other didn't, or both moved it.
fn are_equally_good(a: Alteration, b: Alteration) -> Bool {
  match (a, b) {
    (:move(_) | :move_and_respell(_), :rename | :raise) => true
    (:move(_), :move(_) | :respell) | (:move_and_respell(_), :move_and_respell(_)) => true
    (:respell | :rename, :raise) | (:refile, :annotate) => true
    else => false
  }
}

test "with two different successors that are equally good, every receipt's link waits" (
  first: Alteration,
  second: Alteration,
  more_receipts: Few,
  bystanders: List<Drawn>,
) {
  if not are_equally_good(first, second) and not are_equally_good(second, first) { return }
  if [first, second].any(how => how is :move(0) | :move_and_respell(0)) { return }
  was = Entry { date: january(7), payee: "Shop", cents: 5000 }
  var state = State {}
  upload_entries(edit state, [was])
  ids = List.filled_by(1 + more_receipts, i => add_linked_receipt(edit state, was, 1000 + i))
  others = bystanders.first_items(4).map(it => it.entry())
  upload_entries(edit state, others + [altered(was, first), altered(was, second)])
  for i, id in ids {
    expect has_only_waiting(state, id, was, 1000 + i, :ambiguous)
  }
}

// ## Entries that stop spending
// These go through the journal's text, since what's read from it leaves such entries out.

fn text_of(entry: Entry) -> Text {
  "{entry.date} {entry.payee}\n  Expenses:Food  ${entry.cents}\n  Cash\n"
}

test "an entry that stays but stops spending never leaves its link to another purchase" (
  others: List<(Alteration, Days, Few)>,
  is_whole: Bool,
) {
  was = Entry { date: january(15), payee: "Shop", cents: 50 }
  (part, replacement) = each(
    ("Expenses:Food", "Assets:Owed"),
    ("Expenses:Food", "(Expenses:Food)"),
    ("$50", "$0"),
    ("$50", "$-50"),
    ("Cash", "Expenses:Paid Back"),
  )
  var state = State {}, text = text_of(was).replace(part, replacement)
  upload_text(edit state, text_of(was))
  (entry_id, entry) = state.entries.all().to_list()[0]
  id = add_linked_receipt(edit state, entry, if is_whole { entry.cents } else { 1 })

  // Each differs in its date, its merchant or its amount, and two may add up to the old one.
  for (how, days, share) in others.first_items(3) {
    other = if share == 0 {
      altered(was, how)
    } else {
      Entry { ..altered(was, :move(days)), cents: 10 + 10 * share }
    }

    if other.date != was.date or other.cents != was.cents or how == :rename {
      text += text_of(other)
    }
  }

  upload_text(edit state, text)
  expect state.receipts.get(id)?.links is some([link])
    and link.is_waiting()
    and link.entry_id == entry_id
}

test "a refund on the same day doesn't stop a link from following a change of account" {
  purchase = text_of(Entry { date: january(15), payee: "Shop", cents: 50 })
  refund = purchase.replace("$50", "$-20")
  var state = State {}
  upload_text(edit state, purchase + refund)
  id = add_linked_receipt(edit state, state.entries.all().values()[0], 5000)
  upload_text(edit state, purchase.replace("Food", "Home") + refund)
  expect state.receipts.get(id)?.links == [link_to(state.entries.all().values()[0], 5000)]
}
