// The changes to waivers. None of them touches anything else.
import error
import ./exemption { Note }
import ./link { Link, Share }
import ./money { Cents }
import ./state { State }
import ./waiver { Waiver }

pub spec fn changes_only_waivers(before: State, after: State) -> Bool {
  identical(after, State { ..before, waivers: after.waivers })
}

// Saves a confirmed waiver with this id, in place of any that has it.
pub fn put(edit state: State, id: Str, share: Share, note: Note) -> Waiver {
  claim changes_only_waivers(old state, state)
  claim if succeeds {
    state.support(share.entry_id) + share.cents <= state.spent(share.entry_id)
  }

  entry = state.entry_to_assign(share.entry_id)
  if state.waiver_on(share.entry_id) is some((other_id, _)) and other_id != id {
    fail error.conflict("the entry has a waiver already", code: "already_waived")
  }

  left = entry.cents - state.count_support(share.entry_id)
  if share.cents > left {
    fail error.conflict("the entry's receipts leave {left} cents", code: "over_entry")
  }

  waiver = Waiver { link: Link { entry_id: share.entry_id, cents: share.cents }, note }
  state.waivers.put(id, waiver)
  waiver
}

// Receipts come first, so this shrinks the entry's waiver to what they leave. Call it once the
// entry has gained a link.
pub fn give_way(edit state: State, entry_id: Str) {
  claim changes_only_waivers(old state, state)

  (id, waiver) = state.waiver_on(entry_id) else return
  entry = state.entries.get(entry_id) else panic("a confirmed waiver's entry is in the ledger")
  left = entry.cents - state.supported_cents(entry_id)
  if waiver.link.cents <= left { return }
  match Cents.of(left) {
    some(cents) => state.waivers.put(id, Waiver { ..waiver, link: Link { entry_id, cents } })
    none => state.waivers.remove(id)
  }
}
