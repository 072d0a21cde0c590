// A link or a waiver that went missing under an old id keeps that id. Any later upload may bring
// its entry back, under a new one.
part of old_ids

// Entries that are alike by today's rules, and the old ids among them that links or waivers are
// missing.
pub data Return { entry_ids: List<Text>, missed: List<Id> }

// Finds the entries of `text` that went missing under old ids. Only those that the upload writes
// count, so a respelling brings nothing back.
pub fn returns_in(text: Str, written: Entries, state: State) -> List<Return> {
  claim if written.is_empty() { result.is_empty() }

  var missing = Set<Text>()
  for row in state.receipts.all_by(it => it.undecided) {
    for link in row.value().links { add_if_missing(link, edit missing) }
  }

  for row in state.waivers.all_by(it => it.awaited) {
    add_if_missing(row.value().link, edit missing)
  }

  // Such a link may wait for years, and most uploads needn't be read again for it.
  dates = Set.of(missing.map(id => date_in(id)))
  if not written.any((id, _) => dates.has(date_in(id))) { return [] }

  pairs = pairs_in(text).filter(pair => written.has(pair.id))
  pairs.group_by(pair => Text(pair.id.cut_last('-').0)).filter_map((_, alike) => {
    missed = alike.filter_map(pair => pair.was).filter(was => missing.has(was.id))
    if missed.is_empty() { return none }
    Return { entry_ids: alike.map(pair => pair.id), missed: missed.sorted_by(was => was.id[..]) }
  })
}

fn add_if_missing(link: Link, edit missing: Set<Text>) {
  if link.wait?.reason == :missing and is_old(link.entry_id) { missing.add(link.entry_id) }
}

fn date_in(id: Str) -> Text { id.first_bytes("2027-01-05".size) }

// ## Links

// Entries that were spelled differently may be alike now, so each old id gets a copy of its own,
// beginning with the least supported.
pub fn resume_links(edit state: State, returns: [Return]) {
  claim keeps_receipts(old state, state)
  claim if returns.is_empty() { identical(state, old state) }
  claim identical(state, State { ..old state, receipts: state.receipts })
  claim if (old state).has_fitting_links() { state.has_fitting_links() }

  for Return { entry_ids, missed } in returns {
    ids = entry_ids.sorted_by(id => state.supported_cents(id))
    var next: Size = 0
    for was in missed {
      supported = state.supported_cents(ids[next])
      move_missing_links(edit state, was, ids[next])
      if state.supported_cents(ids[next]) > supported { next += 1 }
    }
  }
}

// This is `books.resume_links_to` for an entry that has come back under another id.
fn move_missing_links(edit state: State, was: Id, entry_id: Str) {
  claim keeps_receipts(old state, state)
  claim identical(state, State { ..old state, receipts: state.receipts })
  claim if (old state).has_fitting_links() { state.has_fitting_links() }

  ids = state.receipts.all_with_key(it => it.awaited, was.id).keys()
  if ids.is_empty() { return }
  entry = state.entries.get(entry_id) else return
  var room = entry.cents - state.count_support(entry_id)
  for id in ids {
    invariant room == state.spent(entry_id) - state.support(entry_id)

    _ = state.receipts.update(id, receipt => {
      room -= move_missing_link(edit receipt, was, entry_id, room)
    })
  }
}

// Returns the cents that it took, as `Receipt.resume` does.
fn move_missing_link(edit receipt: Receipt, was: Id, entry_id: Str, room: Int) -> Int {
  claim result == 0 or 0 < result <= room
  claim every other: Text {
    receipt.cents_for(other)
      == (old receipt).cents_for(other) + if other == entry_id { result } else { 0 }
  }

  claim receipt.links.sum(link => link.cents) == (old receipt).links.sum(link => link.cents)
  claim receipt.details == (old receipt).details and receipt.upload == (old receipt).upload

  // Only a link whose entry went missing can change, so a tie is left for a person.
  claim every link in (old receipt).links {
    receipt.links.has(link)
      or (link.is_missing(was.id, was.copies)
        and receipt.links.has(Link { entry_id, cents: link.cents }))
  }

  if receipt.is_confirmed_for(entry_id) { return 0 }
  at = receipt.find_missing(was.id, was.copies, room) else return 0
  receipt.confirm_waiting(at, entry_id)
}

// ## Waivers

// Each takes the copy with the least room that's enough, which leaves the most for the others.
pub fn resume_waivers(edit state: State, returns: [Return]) {
  claim changes_only_waivers(old state, state) and adds_no_cents(old state, state)

  for Return { entry_ids, missed } in returns {
    ids = entry_ids.sorted_by(id => -state.supported_cents(id))
    for was in missed {
      for id in ids {
        waivers.restore_one(edit state, waivers.missing(state, was.id, was.copies), id)
      }
    }
  }
}
