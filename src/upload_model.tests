// What an upload does to links and waivers, written out from NOTES.md by trying everything. It
// shares no function with the real code.
import time
import ./ledger { Entries, Entry }
import ./link { FormerEntry, Link, Reason, Wait }
import ./waiver { Waiver }

// Returns each receipt's links as they should be once `after` has replaced `before`.
pub fn carried(receipts: [List<Link>], before: Entries, after: Entries) -> List<List<Link>> {
  (departed, arrived) = departed_and_arrived(before, after)
  in_doubt = doubtful(departed, arrived)
  var result = receipts.map(links => links.flat_map(link => {
    if link.wait is not none or not departed.has(link.entry_id) { return [link] }
    was = departed[link.entry_id]
    if in_doubt.has(link.entry_id) { return [waiting(link, was, :ambiguous)] }
    follow(link, supported(receipts, link.entry_id), was, arrived)
  }))

  for r in 0..result.size {
    for at in 0..result[r].size {
      Link { entry_id, cents, wait } = copy result[r][at]
      now = after.get(entry_id) else continue
      if wait is some(Wait { reason: :missing, entry })
          and before.get(entry_id) != now
          and now.copies >= entry.copies
          and supported(result, entry_id) + cents <= now.cents
          and supported([result[r]], entry_id) == 0 {
        result[r][at].wait = none
      }
    }
  }

  result
}

// Returns the same for the waivers, which are given oldest first. `receipts` are the old links.
pub fn carried_waivers(
  waivers: [Waiver],
  receipts: [List<Link>],
  before: Entries,
  after: Entries,
) -> List<Waiver> {
  (departed, arrived) = departed_and_arrived(before, after)
  (in_doubt, links_after) = (doubtful(departed, arrived), carried(receipts, before, after))
  followed = waivers.flat_map(waiver => {
    Waiver { link, note } = waiver
    if link.wait is not none or not departed.has(link.entry_id) { return [waiver] }
    was = departed[link.entry_id]
    if in_doubt.has(link.entry_id) {
      return [Waiver { link: waiting(link, was, :ambiguous), note }]
    }

    both = supported(receipts, link.entry_id) + link.cents
    follow(link, both, was, arrived).map(part => Waiver { link: part, note })
  })

  var result = followed.filter_map(waiver => {
    Link { entry_id, cents, wait } = waiver.link
    if wait is not none { return some(waiver) }
    left = after[entry_id].cents - supported(links_after, entry_id)
    if left == 0 { return none }
    some(Waiver { ..waiver, link: Link { entry_id, cents: min(cents, left) } })
  })

  for at in 0..result.size {
    Link { entry_id, cents, wait } = copy result[at].link
    now = after.get(entry_id) else continue
    if wait is some(Wait { reason: :missing, entry })
        and before.get(entry_id) != now
        and now.copies >= entry.copies
        and supported(links_after, entry_id) + cents <= now.cents
        and not result.any(it => it.link.entry_id == entry_id and it.link.wait is none) {
      result[at].link.wait = none
    }
  }

  result
}

fn departed_and_arrived(before: Entries, after: Entries) -> (Entries, Entries) {
  var (departed, arrived) = (copy before, copy after)
  departed.retain((id, was) => (after.get(id)?.copies else 0) < was.copies)
  arrived.retain((id, _) => departed.has(id) or not before.has(id))
  (departed, arrived)
}

fn supported(receipts: [List<Link>], entry_id: Str) -> Int {
  receipts.sum(
    links => links.filter(it => it.entry_id == entry_id and it.wait is none).sum(it => it.cents)
  )
}

// Returns the entries that have successors, but none that's clearly theirs.
fn doubtful(departed: Entries, arrived: Entries) -> Set<Text> {
  var found = Set<Text>()
  for _ in 0..departed.size {
    for id, was in departed {
      best = best_successors(was, arrived)
      if best.is_empty() { continue }
      is_contested = departed.any((other_id, other) => {
        rivals = if found.has(other_id) {
          edits(other, arrived) + splits(other, arrived)
        } else {
          best_successors(other, arrived)
        }

        other_id != id and rivals.any(rival => {
          rival.ids.any(part => best[0].ids.has(part))
            and not is_better(best[0].change, rival.change)
        })
      })

      if best.size > 1 or is_contested { found.add(id) }
    }
  }

  found
}

fn follow(link: Link, assigned: Int, was: Entry, arrived: Entries) -> List<Link> {
  [only] = best_successors(was, arrived) else return [waiting(link, was, :missing)]
  if only.ids is [id] {
    if arrived[id].cents < assigned { return [waiting(link, was, :lowered)] }
    return [Link { entry_id: id, cents: link.cents }]
  }

  if link.cents < was.cents { return [waiting(link, was, :split)] }
  only.ids.sorted().map(id => Link { entry_id: id, cents: arrived[id].cents })
}

fn waiting(link: Link, was: Entry, reason: Reason) -> Link {
  entry = FormerEntry { date: was.date, payee: was.payee, cents: was.cents, copies: was.copies }
  Link { ..link, wait: Wait { reason, entry } }
}

// How much the date, the payee, the amount, the accounts and the notes changed, from 0 to 2.
type Change = [Int; 5]

const split: Change = [0, 1, 1, 0, 0]

fn is_better(a: Change, b: Change) -> Bool {
  (first, end) = if a[..3] == b[..3] { (3, 5) } else { (0, 3) }
  a != b and every i in first..end { a[i] <= b[i] }
}

data Successor { ids: List<Text>, change: Change }

fn best_successors(was: Entry, arrived: Entries) -> List<Successor> {
  var all = edits(was, arrived)
  if not all.any(it => is_better(it.change, split)) {
    ways = splits(was, arrived)
    if ways is [only] { all.retain(it => not only.ids.has(it.ids[0])) }
    all += ways
  }

  all.filter(it => not all.any(other => is_better(other.change, it.change)))
}

fn nearby(was: Entry, arrived: Entries) -> List<Successor> {
  arrived.keys()
    .filter(id => time.days_between(was.date, arrived[id].date).abs() <= 5)
    .map(id => Successor { ids: [id], change: change_between(was, arrived[id]) })
}

fn edits(was: Entry, arrived: Entries) -> List<Successor> {
  nearby(was, arrived)
    .filter(it => Int(it.change[0] == 0) + Int(it.change[1] <= 1) + Int(it.change[2] == 0) >= 2)
}

// If there may be several ways, each possible part stands by itself.
fn splits(was: Entry, arrived: Entries) -> List<Successor> {
  parts = nearby(was, arrived)
    .filter(it => it.change[1] <= 1 and arrived[it.ids[0]].cents < was.cents)
    .flat_map(it => it.ids)
  ways = if parts.size > 12 { [] } else { ways_to_make(was.cents, parts, arrived) }
  if ways.size > 1 or parts.size > 12 {
    return parts.map(id => Successor { ids: [id], change: split })
  }

  ways.map(ids => Successor { ids, change: split })
}

// In these tests, a payee has at least one word, and only spaces between its words and numbers.
fn has_all(payee: Str, other: Str, of_numbers: Bool) -> Bool {
  (ours, theirs) = (payee.words().list(), other.words().list())
  theirs
    .filter(word => word[0].is_digit() == of_numbers)
    .all(word => ours.count(it => it == word) >= theirs.count(it => it == word))
}

fn change_between(was: Entry, now: Entry) -> Change {
  is_respelled = [false, true].all(of_numbers => {
    has_all(was.payee, now.payee, of_numbers) or has_all(now.payee, was.payee, of_numbers)
  })

  [
    Int(now.date != was.date),
    if now.payee == was.payee { 0 } else if is_respelled { 1 } else { 2 },
    2 * Int(now.cents != was.cents),
    Int(now.postings.map(it => it.account) != was.postings.map(it => it.account)),
    Int(now.notes != was.notes),
  ]
}

fn ways_to_make(cents: Int, ids: [Text], arrived: Entries) -> List<List<Text>> {
  if cents == 0 { return [[]] }
  if cents < 0 or ids.is_empty() { return [] }
  with_first = ways_to_make(cents - arrived[ids[0]].cents, ids[1..], arrived)
  with_first.map(rest => rest + ids[..1]) + ways_to_make(cents, ids[1..], arrived)
}
