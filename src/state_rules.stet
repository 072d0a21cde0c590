// A function for each rule in `State.rules`. Each returns whether a change keeps its rule, and
// reads only the rows that changed.
part of state

// ## Who changes what

fn may_change_ledger(before: State, after: State, level: Int) -> Bool {
  level == Role.bookkeeper.level
    or (after.ledger_version == before.ledger_version
      and after.ledger_text.all_changes(before.ledger_text, (_, _, _) => false)
      and after.declarations.all_changes(before.declarations, (_, _, _) => false)
      and after.entries.all_changes(before.entries, (_, _, _) => false))
}

fn may_change_excuses(before: State, after: State, level: Int) -> Bool {
  level == Role.bookkeeper.level
    or (after.exemptions.all_changes(before.exemptions, (_, _, _) => false)
      and after.waivers.all_changes(before.waivers, (_, _, _) => false))
}

fn may_change_receipts(before: State, after: State, level: Int, member_id: Str) -> Bool {
  after.receipts.all_changes(before.receipts, (_, was, now) => {
    level == Role.bookkeeper.level
      or (level == Role.family.level
        and is_own_unlinked(was, member_id)
        and is_own_unlinked(now, member_id))
  })
}

fn is_own_unlinked(row: Receipt?, member_id: Str) -> Bool {
  receipt = row else return true
  receipt.upload.member_id == member_id and receipt.links.is_empty()
}

fn keeps_files_and_uploaders(before: State, after: State, member_id: Str) -> Bool {
  after.receipts.all_changes(before.receipts, (_, was, now) => match (was, now) {
    (some(old_row), some(new_row)) => old_row.upload == new_row.upload
    (none, some(new_row)) => new_row.upload.member_id == member_id
    (_, none) => true
  })
}

// ## What a new ledger may do

fn new_ledger_loses_nothing(before: State, after: State) -> Bool {
  after.ledger_version == before.ledger_version
    or after.receipts.all_changes(before.receipts, (_, was, now) => {
      was is some(old_row)
        and now is some(new_row)
        and new_row.details == old_row.details
        and new_row.assigned_cents() == old_row.assigned_cents()
    })
}

fn new_ledger_waives_no_more(before: State, after: State) -> Bool {
  after.ledger_version == before.ledger_version
    or after.waivers.total_change(before.waivers, waiver.cents_of) <= 0
}

// ## What fits an entry

// This can be broken from either side: by a new link, or by a change to an entry.
fn links_fit(before: State, after: State) -> Bool {
  after.receipts.all_changes(before.receipts, (_, _, now) => {
    receipt = now else return true
    receipt.links.all(link => covers_its_links(after, link.entry_id))
  }) and after.entries.all_changes(before.entries, (id, _, _) => covers_its_links(after, id))
}

fn covers_its_links(state: State, entry_id: Str) -> Bool {
  state.supported_cents(entry_id) <= (state.entries.get(entry_id)?.cents else 0)
}

fn waivers_fit(before: State, after: State) -> Bool {
  after.waivers.all_changes(before.waivers, (_, _, now) => {
    covers_its_waiver(after, (now else return true).link.entry_id)
  })
    and after.receipts.all_changes(before.receipts, (_, _, now) => {
      (now else return true).links.all(link => covers_its_waiver(after, link.entry_id))
    })
    and after.entries.all_changes(before.entries, (id, _, _) => covers_its_waiver(after, id))
}

fn covers_its_waiver(state: State, entry_id: Str) -> Bool {
  (_, waiver) = state.waiver_on(entry_id) else return true
  state.supported_cents(entry_id) + waiver.link.cents <= (state.entries.get(entry_id)?.cents else 0)
}
