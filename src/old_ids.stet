// Ids used to be made from amounts as they were written, and from the spending under `Expenses`
// alone. Saved data may still have such ids. This finds the entries that they stand for, and has
// all that an upload does about them.
part old_ids/renaming, old_ids/returns

import codec
import error
import json
import sha256
import ./books { keeps_receipts }
import ./declarations { Declarations }
import ./journal/blocks { Block, blocks_of }
import ./journal/directives { read_directives }
import ./journal/drafts { read_draft }
import ./ledger { Entries, Entry }
import ./link { Departure, Link, Share, Wait }
import ./receipt { Receipt }
import ./revision { Revision }
import ./state { State }
import ./waiver { Waiver }
import ./waivers { added_cents, adds_no_cents, changes_only_waivers }

// An upload leaves no old ids, so one entry speaks for them all.
pub fn are_in(state: State) -> Bool { state.entries.all().limit(1).keys().any(id => is_old(id)) }

// An old id is told from one of today's by the length of its hash alone.
const old_hash_bytes = 10
expect old_hash_bytes != ledger.hash_bytes

fn is_old(id: Str) -> Bool { id.split('-').get(3)?.size == 2 * old_hash_bytes }

// This is apart from ledger.stet's, since it has to stay as it was.
fn old_fingerprint_of(entry: Entry) -> Text {
  postings = entry.postings.map(posting => (posting.account, posting.amount))
  hash = sha256.sha256(json.encode((entry.payee, entry.cents, postings, entry.notes[..])))
  "{entry.date}-{codec.hex(hash[..old_hash_bytes])}"
}

pub data Id { id: Text, copies: Int }
data Pair { was: Id?, id: Text, entry: Entry }

// Returns each entry that spends something, with the id that it would have had.
fn pairs_in(text: Str) -> List<Pair> {
  readings = read_both_ways(text)
  old_ids = numbered(readings.map(it => it.was.map(entry => old_fingerprint_of(entry))))
  new_ids = numbered(readings.map(it => it.now.map(entry => ledger.fingerprint_of(entry))))
  var pairs = List<Pair>()
  for at, reading in take readings {
    if new_ids[at] is some(Id { id, copies }) and reading.now is some(entry) {
      pairs.push(Pair { was: old_ids[at], id, entry: Entry { ..entry, copies } })
    }
  }

  pairs
}

// Numbers the entries that are alike, as `ledger.identify` does.
fn numbered(fingerprints: [Text?]) -> List<Id?> {
  var copies = Map<Text, Int>(), seen = Map<Text, Int>()
  for it in fingerprints {
    if it is some(fingerprint) { copies.increment(fingerprint) }
  }

  fingerprints.map(it => {
    fingerprint = try it
    seen.increment(fingerprint)
    Id { id: "{fingerprint}-{seen[fingerprint]}", copies: copies[fingerprint] }
  })
}

// ## Reading a ledger as the old program did

// An entry as it was read when the old ids were made, and as it's read now. Each is none if
// it spent nothing.
data BothWays { was: Entry?, now: Entry? }

// This refuses nothing, since a ledger that was saved may not be accepted today. If the
// declarations get an entry refused, it's read without them.
fn read_both_ways(text: Str) -> List<BothWays> {
  blocks = blocks_of(text) catch _ { return [] }
  undeclared = Declarations {}
  declared = read_directives(blocks.directives) catch _ { Declarations {} }
  blocks.entries.map(block => BothWays {
    was: read_as_before(block) catch _ { none },
    now: read_as_today(block, declared) catch _ {
      read_as_today(block, undeclared) catch _ { none }
    },
  })
}

fn read_as_before(block: Block) -> Entry? {
  draft = read_draft(block, Declarations {})
  if draft.spends() { draft.into_entry() } else { none }
}

fn read_as_today(block: Block, declared: Declarations) -> Entry? {
  var draft = read_draft(block, declared)
  if not draft.spends() { return none }
  draft.respell(declared)
  draft.into_entry()
}
