// Receipts, entries and excuses as clients see them. These are apart from the stored types, so that
// a new stored field isn't sent by accident.
import json { Json }
import time
import ./access
import ./breakdown { Breakdown }
import ./exemption { Exemption }
import ./ledger { Entry, Posting }
import ./link { FormerEntry, Link, Reason }
import ./receipt { Details, Receipt }
import ./state { State }
import ./waiver { Waiver }

pub type Status = confirmed | waiting

pub data LinkView is Json {
  entry_id: Text,
  cents: Int,
  status: Status,
  reason: Reason?,
  former_entry: FormerEntry?,
}

pub fn of_link(link: Link) -> LinkView {
  LinkView {
    entry_id: link.entry_id,
    cents: link.cents,
    status: if link.is_waiting() { :waiting } else { :confirmed },
    reason: link.wait?.reason,
    former_entry: link.wait?.entry,
  }
}

pub data ReceiptView is Json {
  id: Text,
  date: time.Date,
  merchant: Text,
  total_cents: Int,
  unassigned_cents: Int,
  uploaded_by: Text,
  links: List<LinkView>?,  // left out for someone who may not read the ledger
}

// `level` is the role of whoever will see it.
pub fn of_receipt(level: Int, id: Str, receipt: Receipt) -> ReceiptView {
  Details { date, merchant, total_cents } = receipt.details
  links = receipt.links.map(link => of_link(link))
  ReceiptView {
    id,
    date,
    merchant,
    total_cents,
    unassigned_cents: receipt.unassigned_cents(),
    uploaded_by: receipt.upload.member_id,
    links: if access.allows(level, :read_books) { some(links) } else { none },
  }
}

pub data EntryView is Json {
  id: Text,
  date: time.Date,
  payee: Text,
  cents: Int,
  supported_cents: Int,
  waived_cents: Int,
  exempt_cents: Int,
  unsupported_cents: Int,
  receipt_ids: List<Text>,
  postings: List<Posting>,
  notes: List<Text>,
  excuses: List<Text>? = none,  // only in the report of what's excused
}

pub fn of_entry(state: State, id: Str, entry: Entry, breakdown: Breakdown) -> EntryView {
  Entry { date, payee, postings, notes, .. } = entry
  Breakdown { cents, supported_cents, waived_cents, exempt_cents, unsupported_cents } = breakdown
  EntryView {
    id,
    date,
    payee,
    cents,
    supported_cents,
    waived_cents,
    exempt_cents,
    unsupported_cents,
    receipt_ids: state.receipts_linked_to(id),
    postings,
    notes,
  }
}

pub data ExemptionView is Json {
  id: Text,
  note: Text,
  account: Text?,
  payee: Text?,
  up_to_cents: Int?,
  tip_percent: Int?,
}

pub fn of_exemption(id: Str, exemption: Exemption) -> ExemptionView {
  Exemption { note, account, payee, up_to_cents, tip_percent } = exemption
  ExemptionView { id, note, account, payee, up_to_cents, tip_percent }
}

pub data WaiverView is Json {
  id: Text,
  note: Text,
  entry_id: Text,
  cents: Int,
  status: Status,
  reason: Reason?,
  former_entry: FormerEntry?,
}

pub fn of_waiver(id: Str, waiver: Waiver) -> WaiverView {
  LinkView { entry_id, cents, status, reason, former_entry } = of_link(waiver.link)
  WaiverView { id, note: waiver.note, entry_id, cents, status, reason, former_entry }
}
