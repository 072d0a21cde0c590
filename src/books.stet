// The changes that the bookkeeper makes to the State.
import ./revision { Revision }
import ./state { State }

// `revision` has to have been worked out from this state's entries.
pub fn replace_ledger(edit state: State, text: Str, revision: Revision) {
  state.ledger_version += 1
  state.ledger_text.clear()
  state.ledger_text.put(state.ledger_version, text)
  for id in revision.removed { state.entries.remove(id) }
  for id, entry in revision.written { state.entries.put(id, entry) }
}
