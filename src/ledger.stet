// The spending in a ledger, as a set of entries that doesn't depend on their order in the file.
import codec
import json { Json }
import sha256
import time
import ./declarations { Declarations }
import ./money { Cents }

// `amount` is in its standard spelling, and is "" if the ledger leaves it to be worked out.
pub data Posting is Json { account: Text, amount: Text }

// `cents` is what the entry spent. `copies` counts the entries in its ledger that are exactly
// alike, including this one.
pub data Entry {
  date: time.Date,
  payee: Text,
  cents: Cents,
  postings: List<Posting> = [],
  notes: List<Text> = [],
  copies: Int = 1,
}

// Entries by id.
pub type Entries = Map<Text, Entry>

// The day number and the payee of each entry that spent nothing. Those take no receipts, but one
// may be what became of an entry that did.
pub type NonSpending = Set<(Int, Text)>

pub data Ledger {
  entries: Entries,
  non_spending: NonSpending,
  declared: Declarations = Declarations {},
}

// Gives each entry an id that's made from what it says, and never from where it stands. Entries
// that are exactly alike are numbered, and since nothing tells them apart, no reordering can swap
// them. An id begins with the date, so ids sort by date.
pub fn identify(entries: [Entry]) -> Entries {
  var identified = Entries()
  for fingerprint, alike in entries.group_by(entry => fingerprint_of(entry)) {
    for index, entry in alike {
      identified["{fingerprint}-{index + 1}"] = Entry { ..entry, copies: alike.size }
    }
  }

  identified
}

// This has to differ from the old ids' length, since that's how `old_ids.is_old` tells them apart.
pub const hash_bytes = 11

// Saved links hold these, so a change to what's hashed makes the next upload look like an edit of
// every entry.
pub fn fingerprint_of(entry: Entry) -> Text {
  postings = entry.postings.map(posting => (posting.account, posting.amount))
  hash = sha256.sha256(json.encode((entry.payee, entry.cents, postings, entry.notes[..])))
  "{entry.date}-{codec.hex(hash[..hash_bytes])}"
}
