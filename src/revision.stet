// What changes when one ledger replaces another. It's worked out from the two ledgers alone, so the
// slow part of an upload doesn't hold up other writers.
import ./ledger { Entries }

pub data Revision {
  removed: List<Text>,  // the ids that the new ledger doesn't have
  written: Entries,     // the entries that are new, or have another number of copies
}

pub fn compare(before: Entries, after: Entries) -> Revision {
  var written = Entries()
  for id, entry in after {
    if before.get(id) != entry { written[id] = entry }
  }

  Revision { removed: before.keys().filter(id => not after.has(id)), written }
}
