// The changes to waivers. None of them touches anything else.
import error
import server/saved_state { Tx }
import ./ledger { Entries }
import ./link { Link, Share }
import ./money { Cents }
import ./note { Note }
import ./revision { Revision }
import ./state { State }
import ./waiver { Waiver }

pub spec fn changes_only_waivers(before: State, after: State) -> Bool {
  identical(after, State { ..before, waivers: after.waivers })
}

// This counts the waivers that wait.
pub spec fn added_cents(before: State, after: State) -> Int? {
  after.waivers.sum_change(before.waivers, waiver.cents_of)
}

pub spec fn adds_no_cents(before: State, after: State) -> Bool {
  added_cents(before, after) is some(cents) and cents <= 0
}

// Saves a confirmed waiver with this id, in place of any that has it.
pub fn put(edit state: State, id: Str, share: Share, note: Note) -> Waiver {
  claim changes_only_waivers(old state, state)
  claim if succeeds {
    state.support(share.entry_id) + share.cents <= state.spent(share.entry_id)
  }

  entry = state.entry_to_assign(share.entry_id)
  if state.waiver_on(share.entry_id) is some((other_id, _)) and other_id != id {
    fail error.conflict("the entry has a waiver already", code: "already_waived")
  }

  left = entry.cents - state.count_support(share.entry_id)
  if share.cents > left {
    fail error.conflict("the entry's receipts leave {left} cents", code: "over_entry")
  }

  waiver = Waiver { link: Link { entry_id: share.entry_id, cents: share.cents }, note }
  state.waivers.put(id, waiver)
  waiver
}

// Receipts come first, so this shrinks the entry's waiver to what they leave. Call it once the
// entry has gained a link.
pub fn give_way(edit state: State, entry_id: Str) {
  claim changes_only_waivers(old state, state) and adds_no_cents(old state, state)

  (id, waiver) = state.waiver_on(entry_id) else return
  entry = state.entries.get(entry_id) else panic("a confirmed waiver's entry is in the ledger")
  left = entry.cents - state.supported_cents(entry_id)
  if waiver.link.cents <= left { return }
  match Cents.of(left) {
    some(cents) => state.waivers.put(id, Waiver { ..waiver, link: Link { entry_id, cents } })
    none => state.waivers.remove(id)
  }
}

// ## Uploads
// `upload.carry_out` says when each of these has to run.

// Takes each waiver where a link would go. A successor needs room for the entry's links too.
pub fn carry(edit state: State, revision: Revision, edit tx: Tx) {
  claim changes_only_waivers(old state, state) and added_cents(old state, state) == 0

  for id in state.waivers.all().keys() {
    Waiver { link, note } = state.waivers.get(id) else panic("each waiver is carried once")
    if link.is_waiting() { continue }
    departure = revision.departures.get(link.entry_id) else continue
    verdict = departure.for_links(state.supported_cents(link.entry_id) + link.cents)
    state.waivers.remove(id)
    add_parts(edit state, id, link.follow(verdict), note, edit tx)
  }
}

// The first part keeps the waiver's id.
fn add_parts(edit state: State, id: Str, parts: [Link], note: Note, edit tx: Tx) {
  claim changes_only_waivers(old state, state)
  claim added_cents(old state, state) == parts.sum(part => part.cents)

  for at, part in parts {
    invariant added_cents(old state, state) == parts[..at].sum(it => it.cents)

    state.waivers.insert(if at == 0 { id } else { tx.new_id() }, Waiver { link: part, note })
  }
}

// Waivers give way to the links that were restored, and then the ones that were missing their
// entries are restored too.
pub fn resume(edit state: State, written: Entries) {
  claim changes_only_waivers(old state, state) and adds_no_cents(old state, state)

  for id, entry in written {
    give_way(edit state, id)
    restore_one(edit state, missing(state, id, entry.copies), id)
  }
}

// Returns the ids of the waivers that wait only because this entry went missing, oldest first.
pub fn missing(state: State, entry_id: Str, copies: Int) -> List<Text> {
  state.waivers.all_with_key(it => it.awaited, entry_id).keys().filter(id => {
    state.waivers.read(id, waiver => waiver.link.is_missing(entry_id, copies))
      else panic("the index has just given this id")
  })
}

// Confirms the first of these waivers that fits the entry, unless that has one already.
pub fn restore_one(edit state: State, ids: [Text], entry_id: Str) {
  claim changes_only_waivers(old state, state) and adds_no_cents(old state, state)

  if ids.is_empty() or state.waiver_on(entry_id) is not none { return }
  entry = state.entries.get(entry_id) else panic("the upload wrote this entry")
  room = entry.cents - state.supported_cents(entry_id)
  for id in ids {
    Waiver { link, note } = state.waivers.get(id) else panic("these are waivers' ids")
    if link.cents <= room {
      return state.waivers.put(id, Waiver { link: Link { entry_id, cents: link.cents }, note })
    }
  }
}
