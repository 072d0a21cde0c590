// The first upload to old data begins by giving the stored entries today's ids.
part of old_ids

// The stored entries as they are with today's ids, and the new id for each old one.
pub data Renaming { entries: Entries, new_ids: Map<Text, Text> }

// Returns none if the stored entries have today's ids. An entry keeps its old id if the stored text
// no longer gives one that its links fit, and an upload then takes it to have been edited.
pub fn renaming_for(state: State) -> Renaming? {
  if not are_in(state) { return none }
  var entries = state.entries.all().to_map(), new_ids = Map<Text, Text>()
  for pair in pairs_in(try state.ledger_text.get(state.ledger_version)) {
    if pair.was is some(was) {
      if not entries.has(was.id) or state.supported_cents(was.id) > pair.entry.cents { continue }
      _ = entries.swap_remove(was.id)
      new_ids[was.id] = pair.id
    }

    // This includes those in declared accounts, which mustn't look as if they'd just arrived.
    entries[pair.id] = pair.entry
  }

  Renaming { entries, new_ids }
}

// Gives the entries their new ids, and takes their confirmed links and waivers along. `changes` is
// what the rest of the upload will do to those entries.
pub fn rename(edit state: State, renaming: Renaming, changes: Revision) {
  claim keeps_receipts(old state, state) and added_cents(old state, state) == 0

  rename_waivers(edit state, renaming, changes)
  rename_entries(edit state, renaming)
}

// A declared account may have lowered an entry, so that its links leave no room for its waiver.
// That waits, unless the entry was edited too, and then `waivers.carry` decides. A split is no
// help, since its parts add up to the lowered entry.
fn rename_waivers(edit state: State, renaming: Renaming, changes: Revision) {
  claim changes_only_waivers(old state, state) and added_cents(old state, state) == 0

  for id in state.waivers.all().keys() {
    Waiver { link, note } = state.waivers.get(id) else panic("no waiver is removed here")
    if link.is_waiting() { continue }
    entry_id = renaming.new_ids.get(link.entry_id) else continue
    entry = renaming.entries[entry_id]
    is_lowered = state.supported_cents(link.entry_id) + link.cents > entry.cents
      and changes.departures.get(entry_id)?.fate is none | some(:split(_))
    wait = if is_lowered {
      some(Wait { reason: :lowered, entry: revision.former(entry) })
    } else {
      none
    }

    state.waivers.put(id, Waiver { link: Link { entry_id, cents: link.cents, wait }, note })
  }
}

fn rename_entries(edit state: State, renaming: Renaming) {
  claim keeps_receipts(old state, state)

  var moves = Map<Text, Departure>(), affected = Set<Text>()
  for old_id, entry_id in renaming.new_ids {
    entry = renaming.entries[entry_id]
    if state.supported_cents(old_id) > entry.cents {
      fail error.conflict("a receipt was linked meanwhile", code: "ledger_changed")
    }

    successor = Share { entry_id, cents: entry.cents }
    moves[old_id] = Departure { entry: revision.former(entry), fate: :edited(successor) }
    affected.extend(state.receipts_linked_to(old_id))
    state.entries.remove(old_id)
  }

  for id, entry in renaming.entries { state.entries.put(id, entry) }
  for id in affected {
    _ = state.receipts.update(id, receipt => receipt.follow(moves))
  }
}
