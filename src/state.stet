// The stored data, and the rules that every change to it has to follow.
part state_rules, proofs/state

import error
import time
import server/saved_state { Tx }
import server/store
import ./access { Role }
import ./declarations { Declarations }
import ./exemption { Exemption }
import ./ledger { Entry }
import ./receipt { Receipt }
import ./waiver { Waiver }

pub data ReceiptIndexes {
  date: store.Index<time.Date>,
  unused: store.Index<time.Date>,          // its date, if some of its total is unassigned
  undecided: store.Index<time.Date>,       // its date, if it has a link that waits
  linked: store.Index<Text>,               // the entries that it supports, and by how much
  awaited: store.Index<Text>,              // the entries that its waiting links were to
  content: store.Index<(Text, Int, Int)>,  // the file's hash, the day and the total
}

pub ReceiptIndexes is store.Indexes<Text, Receipt> {
  fn add_keys(edit self, _id: Text, receipt: Receipt) {
    claim every entry_id: Text {
      @linked.has(entry_id)
        == ((old @linked).has(entry_id) or receipt.links.any(link => link.cents_for(entry_id) > 0))
    }

    details = receipt.details
    @date.add(details.date)
    if receipt.unassigned_cents() > 0 { @unused.add(details.date) }
    if receipt.links.any(link => link.is_waiting()) { @undecided.add(details.date) }
    for link in receipt.links {
      if link.is_waiting() {
        @awaited.add(link.entry_id)
      } else {
        @linked.add_amount(link.entry_id, link.cents)
      }
    }

    // A receipt that was uploaded twice could be assigned twice. The file alone isn't the key,
    // since one photo may show several receipts.
    @content.add_unique(
      (receipt.upload.file.sha256, details.date.day_number(), details.total_cents)
    )
  }
}

pub data WaiverIndexes {
  waived: store.Index<Text>,   // its entry, if it's confirmed. An entry has only one such
  awaited: store.Index<Text>,  // the entry that it was for, if it waits
}

pub WaiverIndexes is store.Indexes<Text, Waiver> {
  fn add_keys(edit self, _id: Text, waiver: Waiver) {
    if waiver.link.is_waiting() {
      @awaited.add(waiver.link.entry_id)
    } else {
      @waived.add_unique(waiver.link.entry_id)
    }
  }
}

pub type State {
  pub receipts: store.Table<Text, Receipt, store.InMemory, ReceiptIndexes> = store.Table(),
  pub entries: store.Table<Text, Entry> = store.Table(),  // the latest ledger's spending
  pub ledger_version: Int = 0,                            // how many ledgers have been uploaded

  // Its one row is the latest ledger, by version. A plain field would be copied by every change.
  pub ledger_text: store.Table<Int, Text> = store.Table(),

  // Its one row is what that ledger declares, so that a report needn't read the text again.
  pub declarations: store.Table<Int, Declarations> = store.Table(),

  pub exemptions: store.Table<Text, Exemption> = store.Table(),  // Their ids sort oldest first.
  pub waivers: store.Table<Text, Waiver, store.InMemory, WaiverIndexes> = store.Table(),
}

pub State is store.Tables

// Walks the entries from one date through another. An id begins with its date, and "~" sorts after
// the rest of it.
pub fn State.entries_between(self, first: time.Date?, last: time.Date?) -> store.Iter<Text, Entry> {
  from self
  claim not result.has_started

  start = first.map(date => "{date}") else ""
  end = last.map(date => "{date}~") else "~"
  @entries.all().from(start).through(end)
}

// Returns the unused receipts from one date through another, by date and then oldest first.
pub fn State.unused_between(self, first: time.Date?, last: time.Date?) -> List<(Text, Receipt)> {
  var rows = @receipts.all_by(it => it.unused)
  if first is some(date) { rows = rows.from(date) }
  if last is some(date) { rows = rows.through(date) }
  rows.to_list()
}

// Returns the entry that a new link or waiver names.
pub fn State.entry_to_assign(self, entry_id: Str) -> Entry {
  @entries.get(entry_id)
    else fail error.conflict("the latest ledger has no such entry", code: "no_such_entry")
}

// Returns the entry's confirmed waiver, with its id.
pub fn State.waiver_on(self, entry_id: Str) -> (Text, Waiver)? {
  @waivers.find(it => it.waived, entry_id)
}

pub fn State.waived_cents(self, entry_id: Str) -> Size { @waiver_on(entry_id)?.1.link.cents else 0 }

// The sum of the confirmed links to an entry.
pub fn State.supported_cents(self, entry_id: Str) -> Size {
  @receipts.sum_by(it => it.linked, entry_id)
}

pub fn State.receipts_linked_to(self, entry_id: Str) -> List<Text> {
  claim result.all_distinct(id => id)
  claim every id: Text {
    result.has(id)
      == (@receipts.row(id) is some(receipt)
        and receipt.links.any(link => link.cents_for(entry_id) > 0))
  }

  @receipts.all_with_key(it => it.linked, entry_id).keys()
}

// What the receipts' own links add up to, as against the index's total.
pub spec fn State.support(self, entry_id: Str) -> Int {
  @receipts.sum(receipt => receipt.cents_for(entry_id))
}

// Returns the same as `supported_cents`, but more slowly, by reading the links. A proof can't see
// into an index's total, so this decides whether a link or a new waiver has room, which is proved.
// Carrying, shrinking and restoring a waiver go by the total, as do the change from old ids and the
// store's rules.
pub fn State.count_support(self, entry_id: Str) -> Int {
  claim result == @support(entry_id)

  @count_support_from(@receipts_linked_to(entry_id), entry_id)
}

// This is for a caller that has already looked up the entry's receipts.
pub fn State.count_support_from(self, ids: [Text], entry_id: Str) -> Int {
  proved require ids.all_distinct(id => id)
  proved require every id: Text { ids.has(id) or @support_from(id, entry_id) == 0 }
  claim result == @support(entry_id)

  proof support_is_from(self, ids, entry_id)
  ids.sum(id => @receipts.read(id, receipt => receipt.confirmed_cents(entry_id)) else 0)
}

// Every confirmed link is to an entry in the ledger, and none is supported by more than it spent.
pub spec fn State.has_fitting_links(self) -> Bool {
  every entry_id: Text { @support(entry_id) <= @spent(entry_id) }
}

pub spec fn State.spent(self, entry_id: Str) -> Int { @entries.row(entry_id)?.cents else 0 }

pub proof fn a_new_store_has_fitting_links() { claim State {}.has_fitting_links() }

pub const database = saved_state.Database<State>.new()

pub State is saved_state.Stored {
  keeps_members = true
  keeps_files = true

  // This runs after every change, whichever route made it. If a rule is broken, nothing is saved.
  // Each rule's function is in state_rules.stet. A `proved require` covers the routes only if it's
  // written here.
  fn rules(before: State, after: State, edit tx: Tx) {
    // A new table won't compile until it's listed here.
    State {
      receipts: _,
      entries: _,
      ledger_version: _,
      ledger_text: _,
      declarations: _,
      exemptions: _,
      waivers: _,
    } = after

    var kept = tx.keeps_rule(
      "only the bookkeeper changes the ledger",
      may_change_ledger(before, after, tx.role),
    )
    proved require kept

    kept = tx.keeps_rule(
      "only the bookkeeper excuses spending",
      may_change_excuses(before, after, tx.role),
    )
    proved require kept

    kept = tx.keeps_rule(
      "only the bookkeeper changes links, or someone else's receipt",
      may_change_receipts(before, after, tx.role, tx.user_id),
    )
    proved require kept

    kept = tx.keeps_rule(
      "a new ledger loses no receipt and no assigned cent",
      new_ledger_loses_nothing(before, after),
    )
    proved require kept

    kept = tx.keeps_rule(
      "a new ledger adds no cents to the waivers",
      new_ledger_waives_no_more(before, after),
    )
    proved require kept

    tx.guard_rule(
      "confirmed links are to entries that spent at least as much",
      links_fit(before, after),
    )

    // No route but the upload can break that. The upload is left to the claim on
    // `books.replace_ledger`, since this proof can't see that its revision is of these entries.
    if not tx.skips_proof {
      proved require if after.ledger_version == before.ledger_version
          and before.has_fitting_links() {
        after.has_fitting_links()
      }
    }

    tx.guard_rule(
      "a confirmed waiver is for no more than its entry's receipts leave",
      waivers_fit(before, after),
    )

    kept = tx.keeps_rule(
      "a receipt keeps the file and the uploader that it came with",
      keeps_files_and_uploaders(before, after, tx.user_id),
    )
    proved require kept
  }
}
