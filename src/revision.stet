// What changes when one ledger replaces another. It's worked out from the two ledgers alone, so the
// slow part of an upload doesn't hold up other writers.
import ./ledger { Entries, Entry, NonSpending }
import ./link { Departure, Fate, FormerEntry }
import ./successor_rules { are_apart, is_beyond_doubt, successors_in }
import ./successors

pub type Revision {
  // The ids that the new ledger doesn't have.
  pub readonly removed: List<Text>,

  // The entries that are new, or have another number of copies.
  pub readonly written: Entries,

  // The old entries whose links can't stay as they are.
  pub readonly departures: Map<Text, Departure>,

  // For claims: the two ledgers, and the new one's entries that may be successors.
  pub readonly before: ProofOnly<Entries>,
  pub readonly after: ProofOnly<Entries>,
  pub readonly arrived: ProofOnly<Entries>,
}

// Both ledgers are fully accounted for, and each departed entry's fate is beyond doubt.
pub spec fn Revision.is_sound(self) -> Bool { @lists_changes() and @has_sound_fates() }

pub spec fn Revision.lists_changes(self) -> Bool {
  every id: Text {
    @removed.has(id) == (@before.has(id) and not @after.has(id))
      and @written.get(id)
        == (if @before.get(id) == @after.get(id) { none } else { @after.get(id) })
      and @departures.has(id) == (@before.has(id) and not @keeps(id))
      and @arrived.get(id) == (if @keeps(id) { none } else { @after.get(id) })
  }
}

pub spec fn Revision.keeps(self, id: Text) -> Bool {
  @before.get(id) is some(was)
    and @after.get(id) is some(now)
    and now.cents == was.cents
    and now.copies >= was.copies
}

pub spec fn Revision.has_sound_fates(self) -> Bool {
  every id, departure in @departures {
    @before.get(id) is some(was)
      and is_beyond_doubt(was, departure.fate, @arrived)
      and (every share in successors_in(departure.fate) {
        @arrived.get(share.entry_id)?.cents == share.cents
      })
      and every other_id, other in @departures {
        id == other_id or are_apart(departure.fate, other.fate)
      }
  }
}

// `non_spending` is the rest of the new ledger.
pub fn compare(before: Entries, after: Entries, non_spending: NonSpending) -> Revision {
  claim identical(result.before, before) and identical(result.after, after) and result.is_sound()

  // Maps are equal whatever their order, so this says that reordering changes nothing.
  claim if before == after { result.departures.is_empty() and result.written.is_empty() }

  // Nor do other edits disturb an entry that's still there as it was.
  claim every id, entry in before {
    if after.get(id) == entry { not result.departures.has(id) }
  }

  written = new_or_changed(before, after)
  (departed, arrived) = (not_staying(before, before, after), not_staying(after, before, after))
  fates = successors.fates(departed, arrived, non_spending)
  departures = with_fates(departed, fates)
  removed = before.keys().filter(id => not after.has(id))
  prove every id: Text { removed.has(id) == (before.has(id) and not after.has(id)) }
  prove every id, departure in departures {
    before.get(id) is some(was) and is_beyond_doubt(was, departure.fate, arrived)
  }

  prove if before == after { departed.is_empty() } by {
    if departed.entry_list().first() is some(first) {
      prove departed.has(first.key) and stays(first.key, before, after)
    }
  }

  Revision {
    removed,
    written,
    departures,
    before: proof_only(before),
    after: proof_only(after),
    arrived: proof_only(arrived),
  }
}

fn with_fates(departed: Entries, fates: Map<Text, Fate>) -> Map<Text, Departure> {
  claim every id: Text { result.has(id) == departed.has(id) }
  claim if departed.is_empty() { result.is_empty() }
  claim every id, departure in result { identical(fates.get(id), some(departure.fate)) }

  var departures = Map<Text, Departure>()
  for id, entry in departed {
    departures[id] = Departure { entry: former(entry), fate: fates[id] }
  }

  departures
}

fn new_or_changed(before: Entries, after: Entries) -> Entries {
  claim every id: Text {
    result.get(id) == if before.get(id) == after.get(id) { none } else { after.get(id) }
  }

  claim if before == after { result.is_empty() }

  var found = Entries()
  for id, entry in after {
    if before.get(id) != entry { found[id] = entry }
  }

  found
}

fn not_staying(entries: Entries, before: Entries, after: Entries) -> Entries {
  claim every id: Text {
    identical(result.get(id), if stays(id, before, after) { none } else { entries.get(id) })
  }

  var found = Entries()
  for id, entry in entries {
    if not stays(id, before, after) { found[id] = entry }
  }

  found
}

// If one of several alike entries was edited or deleted, nothing says which, so none of them stays.
// Equal ids have equal cents, but comparing them saves the proofs from trusting a hash.
fn stays(id: Str, before: Entries, after: Entries) -> Bool {
  before.get(id) is some(was)
    and after.get(id) is some(now)
    and now.cents == was.cents
    and now.copies >= was.copies
}

pub fn former(entry: Entry) -> FormerEntry {
  FormerEntry { date: entry.date, payee: entry.payee, cents: entry.cents, copies: entry.copies }
}
