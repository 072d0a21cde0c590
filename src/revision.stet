// What changes when one ledger replaces another. It's worked out from the two ledgers alone, so the
// slow part of an upload doesn't hold up other writers.
import ./ledger { Entries, Entry }
import ./link { Departure, FormerEntry }
import ./successors

pub data Revision {
  removed: List<Text>,               // the ids that the new ledger doesn't have
  written: Entries,                  // the entries that are new, or have another number of copies
  departures: Map<Text, Departure>,  // the old entries whose links can't stay as they are
}

pub fn compare(before: Entries, after: Entries) -> Revision {
  // Maps are equal whatever their order, so this says that reordering changes nothing.
  claim if before == after { result.departures.is_empty() and result.written.is_empty() }

  // Nor do other edits disturb an entry that's still there as it was.
  claim every id, entry in before {
    if after.get(id) == entry { not result.departures.has(id) }
  }

  var written = Entries(), arrived = Entries(), departed = Entries()
  for id, entry in after {
    invariant if before == after { written.is_empty() }

    if before.get(id) != entry { written[id] = entry }
    if not stays(id, before, after) { arrived[id] = entry }
  }

  for id, entry in before {
    invariant every gone, _ in departed { before.has(gone) and not stays(gone, before, after) }

    if not stays(id, before, after) { departed[id] = entry }
  }

  fates = successors.fates(departed, arrived)
  var departures = Map<Text, Departure>()
  for id, entry in departed {
    departures[id] = Departure { entry: former(entry), fate: fates[id] }
  }

  Revision { removed: before.keys().filter(id => not after.has(id)), written, departures }
}

// If one of several alike entries was edited or deleted, nothing says which, so none of them stays.
fn stays(id: Str, before: Entries, after: Entries) -> Bool {
  before.get(id) is some(was) and after.get(id) is some(now) and now.copies >= was.copies
}

fn former(entry: Entry) -> FormerEntry {
  FormerEntry { date: entry.date, payee: entry.payee, cents: entry.cents, copies: entry.copies }
}
