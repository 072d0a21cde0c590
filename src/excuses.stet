// How much of an entry is excused, and why. Exempt cents are never saved, so they always reflect
// the latest ledger and links.
import ./breakdown { Breakdown }
import ./coverage { Policy }
import ./declarations { Declarations }
import ./journal
import ./ledger { Entry }
import ./old_ids
import ./state { State }

pub fn policy_in(state: State) -> Policy {
  Policy(state.exemptions.all().values(), () => declared_in(state))
}

// Returns what the stored entries were read with. An older program didn't save that, and the one
// that gave old ids took no notice of declarations.
fn declared_in(state: State) -> Declarations {
  if state.declarations.get(state.ledger_version) is some(saved) { return saved }
  if old_ids.are_in(state) { return Declarations {} }
  state.ledger_text.read(state.ledger_version, text => journal.declarations_in(text))
    else Declarations {}
}

pub fn breakdown_of(state: State, policy: Policy, id: Str, entry: Entry) -> Breakdown {
  supported = state.supported_cents(id)
  covered = policy.coverage_of(entry, supported).cents
  Breakdown(entry.cents, supported, state.waived_cents(id), covered)
}

// Returns the note of its waiver, and then those of the exemptions that apply.
pub fn notes_on(state: State, policy: Policy, id: Str, entry: Entry) -> List<Text> {
  var notes = policy.notes_of(policy.coverage_of(entry, state.supported_cents(id)))
  if state.waiver_on(id) is some((_, waiver)) { notes.insert(0, waiver.note) }
  notes
}
