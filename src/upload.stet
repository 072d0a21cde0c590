// Replaces the ledger, and brings the links and the waivers up to date with it. The calls to
// old_ids do nothing unless the saved data has ids from an early version.
import server/saved_state { Tx }
import ./books
import ./declarations { Declarations }
import ./ledger { Ledger }
import ./old_ids { Renaming, Return }
import ./revision { Revision }
import ./state { State }
import ./waivers

// An upload's changes, which are worked out before it holds up other writers.
pub type Plan {
  revision: Revision,
  declared: Declarations,

  // These are none and empty unless the saved data has old ids.
  renaming: Renaming?,
  returns: List<Return>,
}

pub fn plan_for(state: State, text: Str, latest: Ledger) -> Plan {
  renaming = old_ids.renaming_for(state)
  changes = match renaming {
    some(renamed) => revision.compare(renamed.entries, latest.entries, latest.non_spending)
    none => books.revision_to(state, latest)
  }

  returns = old_ids.returns_in(text, changes.written, state)
  Plan { revision: changes, declared: latest.declared, renaming, returns }
}

// `plan` has to have been made for the ledger that's stored.
pub inline fn carry_out(edit state: State, text: Str, plan: Plan, edit tx: Tx) {
  // The revision speaks of today's ids, so entries that have old ones get those first.
  if plan.renaming is some(renaming) { old_ids.rename(edit state, renaming, plan.revision) }

  // Waivers move before links do. A waiver follows only if the successor also has room for the old
  // entry's links, whether or not those follow, and they can't be counted once they've moved.
  waivers.carry(edit state, plan.revision, edit tx)

  // This moves the links, saves the entries, and restores the links whose entries are back.
  books.replace_ledger(edit state, text, plan.revision)
  old_ids.resume_links(edit state, plan.returns)

  // Receipts come first, so waivers shrink or are restored only once every link is in place.
  waivers.resume(edit state, plan.revision.written)
  old_ids.resume_waivers(edit state, plan.returns)

  // These are saved under the new ledger's version.
  state.declarations.clear()
  state.declarations.put(state.ledger_version, plan.declared)
}
