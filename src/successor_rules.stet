// NOTES.md's rules for successors, as claims use them. They speak of every entry that arrived, and
// know nothing of how successors.stet searches. Don't merge them with it, or one slip would change
// both.
import ./ledger { Entries, Entry }
import ./link { Fate, Share }
import ./name { Name }
import ./ranking { Distance, PayeeChange }

// Whether `fate` leaves no doubt about what became of `was`. Waiting for a person is always safe.
pub spec fn is_beyond_doubt(was: Entry, fate: Fate, arrived: Entries) -> Bool {
  opaque
  match fate {
    :edited(successor) => is_best_edit(was, successor.entry_id, arrived)
    :split(parts) => is_best_split(was, parts.map(part => part.entry_id), arrived)
    :unclear(:missing) => has_no_split(was, arrived)
      and every _, now in arrived { as_edit(was, now) is none }
    :unclear(_) => true
  }
}

// It's better than every other edit, and than every split.
pub spec fn is_best_edit(was: Entry, id: Text, arrived: Entries) -> Bool {
  now = arrived.get(id) else return false
  best = as_edit(was, now) else return false
  (best.beats(any_split) or has_no_split(was, arrived)) and every other_id, other in arrived {
    if other_id != id and as_edit(was, other) is some(rival) { best.beats(rival) }
  }
}

// It's the only split, and it's better than every edit that isn't one of its parts.
pub spec fn is_best_split(was: Entry, ids: [Text], arrived: Entries) -> Bool {
  is_split(was, ids, arrived)
    and (every others: List<Text> {
      if is_split(was, others, arrived) { others.all(id => ids.has(id)) }
    })
    and every other_id, other in arrived {
      if not ids.has(other_id) and as_edit(was, other) is some(rival) { any_split.beats(rival) }
    }
}

pub const any_split = Distance { payee: :respelled, amount: :divided }

pub spec fn has_no_split(was: Entry, arrived: Entries) -> Bool {
  every ids: List<Text> { not is_split(was, ids, arrived) }
}

pub spec fn is_split(was: Entry, ids: [Text], arrived: Entries) -> Bool {
  ids.size >= 2
    and ids.all_distinct(id => id)
    and ids.all(id => arrived.get(id) is some(now) and may_be_part(was, now))
    and ids.sum(id => arrived.get(id)?.cents else 0) == was.cents
}

pub spec fn may_be_part(was: Entry, now: Entry) -> Bool {
  is_near(was, now) and now.cents < was.cents and payee_between(was, now) != :replaced
}

// How much `now` changed, if it's near enough and keeps two of the date, the amount and the payee.
pub spec fn as_edit(was: Entry, now: Entry) -> Distance? {
  (keeps_date, keeps_amount) = (days_moved(was, now) == 0, now.cents == was.cents)
  payee = payee_between(was, now)
  if not is_near(was, now) or Int(keeps_date) + Int(keeps_amount) + Int(payee != :replaced) < 2 {
    return none
  }

  Distance {
    date: not keeps_date,
    payee,
    amount: if keeps_amount { :same } else { :changed },
    accounts: now.postings.map(it => it.account) != was.postings.map(it => it.account),
    notes: now.notes != was.notes,
  }
}

pub spec fn is_near(was: Entry, now: Entry) -> Bool { -5 <= days_moved(was, now) <= 5 }

spec fn days_moved(was: Entry, now: Entry) -> Int { now.date.day_number() - was.date.day_number() }

pub spec fn payee_between(was: Entry, now: Entry) -> PayeeChange {
  if now.payee == was.payee { return :same }
  if name_of(now) is some(a) and name_of(was) is some(b) and a.is_respelling_of(b) {
    :respelled
  } else {
    :replaced
  }
}

// The result is optional so that a proof needn't show that the call returns.
pub fn name_of(entry: Entry) -> Name? { Name(entry.payee) }

pub spec fn successors_in(fate: Fate) -> [Share] {
  match fate {
    :edited(successor) => [successor]
    :split(parts) => parts
    :unclear(_) => []
  }
}

pub spec fn are_apart(a: Fate, b: Fate) -> Bool {
  every one in successors_in(a) {
    every other in successors_in(b) { one.entry_id != other.entry_id }
  }
}
