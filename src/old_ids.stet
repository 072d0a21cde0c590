// Ids used to be made from amounts as they were written, and from the spending under `Expenses`
// alone. Saved data may still have such ids. This finds the entries that they stand for, and has
// all that an upload does about them.
part old_ids/renaming

import codec
import error
import json
import sha256
import ./books { keeps_receipts }
import ./journal
import ./ledger { Entries, Entry }
import ./link { Departure, Link, Share, Wait }
import ./revision { Revision }
import ./state { State }
import ./waiver { Waiver }
import ./waivers { added_cents, changes_only_waivers }

// An upload leaves no old ids, so one entry speaks for them all.
pub fn are_in(state: State) -> Bool { state.entries.all().limit(1).keys().any(id => is_old(id)) }

// Entries that are alike by today's rules, and the old ids among them that links or waivers are
// missing.
pub data Return { entry_ids: List<Text>, missed: List<Id> }

// Finds the entries of `text` that went missing under old ids. Only those that the upload writes
// count, so a respelling brings nothing back.
pub fn returns_in(text: Str, written: Entries, state: State) -> List<Return> {
  claim if written.is_empty() { result.is_empty() }

  var missing = Set<Text>()
  for row in state.receipts.all_by(it => it.undecided) {
    for link in row.value().links { add_if_missing(link, edit missing) }
  }

  for row in state.waivers.all_by(it => it.awaited) {
    add_if_missing(row.value().link, edit missing)
  }

  // Such a link may wait for years, and most uploads needn't be read again for it.
  dates = Set.of(missing.map(id => date_in(id)))
  if not written.any((id, _) => dates.has(date_in(id))) { return [] }

  pairs = pairs_in(text).filter(pair => written.has(pair.id))
  pairs.group_by(pair => Text(pair.id.cut_last('-').0)).filter_map((_, alike) => {
    missed = alike.filter_map(pair => pair.was).filter(was => missing.has(was.id))
    if missed.is_empty() { return none }
    Return { entry_ids: alike.map(pair => pair.id), missed: missed.sorted_by(was => was.id[..]) }
  })
}

fn add_if_missing(link: Link, edit missing: Set<Text>) {
  if link.wait?.reason == :missing and is_old(link.entry_id) { missing.add(link.entry_id) }
}

fn date_in(id: Str) -> Text { id.first_bytes("2027-01-05".size) }

// Today's hashes are longer.
const hash_bytes = 10

fn is_old(id: Str) -> Bool { id.split('-').get(3)?.size == 2 * hash_bytes }

// This is apart from ledger.stet's, since it has to stay as it was.
fn old_fingerprint_of(entry: Entry) -> Text {
  postings = entry.postings.map(posting => (posting.account, posting.amount))
  hash = sha256.sha256(json.encode((entry.payee, entry.cents, postings, entry.notes[..])))
  "{entry.date}-{codec.hex(hash[..hash_bytes])}"
}

pub data Id { id: Text, copies: Int }
data Pair { was: Id?, id: Text, entry: Entry }

// Returns each entry that spends something, with the id that it would have had.
fn pairs_in(text: Str) -> List<Pair> {
  readings = journal.read_both_ways(text)
  old_ids = numbered(readings.map(it => it.was.map(entry => old_fingerprint_of(entry))))
  new_ids = numbered(readings.map(it => it.now.map(entry => ledger.fingerprint_of(entry))))
  var pairs = List<Pair>()
  for at, reading in take readings {
    if new_ids[at] is some(Id { id, copies }) and reading.now is some(entry) {
      pairs.push(Pair { was: old_ids[at], id, entry: Entry { ..entry, copies } })
    }
  }

  pairs
}

// Numbers the entries that are alike, as `ledger.identify` does.
fn numbered(fingerprints: [Text?]) -> List<Id?> {
  var copies = Map<Text, Int>(), seen = Map<Text, Int>()
  for it in fingerprints {
    if it is some(fingerprint) { copies.increment(fingerprint) }
  }

  fingerprints.map(it => {
    fingerprint = try it
    seen.increment(fingerprint)
    Id { id: "{fingerprint}-{seen[fingerprint]}", copies: copies[fingerprint] }
  })
}
