// Why links that fitted the old ledger fit the new one. An entry that stays keeps just its own
// links. One that arrives gets links from at most one departed entry, and no more than it spent.
part of books

// `receipt` is to replace the row `id`.
spec fn adds_only_what_fits(state: State, id: Text, receipt: Receipt) -> Bool {
  every entry_id: Text {
    receipt.cents_for(entry_id) <= state.support_from(id, entry_id)
      or state.support(entry_id) + receipt.cents_for(entry_id) <= state.spent(entry_id)
  }
}

// ## From the table to one list of links

spec fn cents_for(links: [Link], entry_id: Text) -> Int {
  claim result >= 0

  links.sum(link => link.cents_for(entry_id))
}

// What these links will give the entry once they've been carried.
spec fn inflow(links: [Link], entry_id: Text, state: State, revision: Revision) -> Int {
  links.sum(link => cents_for(outcome(link, state, revision), entry_id))
}

spec fn links_in(rows: [MapEntry<Text, Receipt>]) -> [Link] {
  rows.flat_map(row => row.value.links)
}

spec fn every_link(state: State) -> [Link] { links_in(state.receipts.contents().entry_list()) }

proof fn rows_add_up(
  rows: [MapEntry<Text, Receipt>],
  entry_id: Text,
  state: State,
  revision: Revision,
) {
  claim cents_for(links_in(rows), entry_id) == rows.sum(row => row.value.cents_for(entry_id))
  claim inflow(links_in(rows), entry_id, state, revision)
    == rows.sum(row => inflow(row.value.links, entry_id, state, revision))

  if rows.last() is some(last) {
    rest = rows[..rows.size - 1]
    rows_add_up(rest, entry_id, state, revision)
  }
}

proof fn outcomes_add_up(links: [Link], entry_id: Text, state: State, revision: Revision) {
  claim cents_for(outcomes(links, state, revision), entry_id)
    == inflow(links, entry_id, state, revision)

  if links.last() is some(last) {
    rest = links[..links.size - 1]
    outcomes_add_up(rest, entry_id, state, revision)
  }
}

spec fn links_at(rows: SpecMap<Text, Receipt>, id: Text) -> [Link] {
  if rows.get(id) is some(receipt) { receipt.links } else { [] }
}

proof fn carried_rows_add_up(
  before: SpecMap<Text, Receipt>,
  after: SpecMap<Text, Receipt>,
  entry_id: Text,
  state: State,
  revision: Revision,
) {
  require every id: Text {
    links_at(after, id) == outcomes(links_at(before, id), state, revision)
  }

  decreases before.size()
  claim after.entry_list().sum(row => row.value.cents_for(entry_id))
    == before.entry_list().sum(row => inflow(row.value.links, entry_id, state, revision))

  if before.entry_list().last() is some(last) {
    prove links_at(before, last.key) == last.value.links
    carried_rows_add_up(
      before.without(last.key),
      after.without(last.key),
      entry_id,
      state,
      revision,
    )
    outcomes_add_up(last.value.links, entry_id, state, revision)
    prove cents_for(links_at(after, last.key), entry_id)
      == inflow(last.value.links, entry_id, state, revision)
  } else {
    prove every row in after.entry_list() {
      links_at(after, row.key) == row.value.links and row.value.links.is_empty()
    }
  }
}

proof fn support_is_of_every_link(state: State, revision: Revision, entry_id: Text) {
  claim state.support(entry_id) == cents_for(every_link(state), entry_id)

  rows_add_up(state.receipts.contents().entry_list(), entry_id, state, revision)
}

proof fn support_is_inflow(before: State, after: State, revision: Revision, entry_id: Text) {
  require is_carried(before, after, revision)
  claim after.support(entry_id) == inflow(every_link(before), entry_id, before, revision)

  (old_rows, new_rows) = (before.receipts.contents(), after.receipts.contents())
  prove every id: Text {
    links_at(old_rows, id) == links_of(before, id) and links_at(new_rows, id) == links_of(after, id)
  }

  carried_rows_add_up(old_rows, new_rows, entry_id, before, revision)
  rows_add_up(old_rows.entry_list(), entry_id, before, revision)
}

// ## Where one link's cents go

spec fn leads_to(departure: Departure, entry_id: Text) -> Bool {
  successors_in(departure.fate).any(share => share.entry_id == entry_id)
}

proof fn one_part_counts(parts: [Share], at: Int) {
  require 0 <= at < parts.size, parts.all_distinct(part => part.entry_id)
  claim cents_for(
    parts.map(part => Link { entry_id: part.entry_id, cents: part.cents }),
    parts[at].entry_id,
  ) == parts[at].cents
}

// ## Where all of them go

// Links that give `gone` at most `whole` cents include at most one for all of it.
proof fn one_whole_link(
  links: [Link],
  gone: Text,
  whole: Int,
  entry_id: Text,
  cents: Int,
  state: State,
  revision: Revision,
) {
  require whole > 0, cents >= 0, cents_for(links, gone) <= whole
  require every link in links {
    cents_for(outcome(link, state, revision), entry_id)
      <= if link.cents_for(gone) == whole { cents } else { 0 }
  }

  claim inflow(links, entry_id, state, revision)
    <= if cents_for(links, gone) == whole { cents } else { 0 }

  if links.last() is some(last) {
    rest = links[..links.size - 1]
    one_whole_link(rest, gone, whole, entry_id, cents, state, revision)
  }
}

// Only the links to `gone` can give anything to its successor.
proof fn has_one_source(
  link: Link,
  gone: Text,
  departure: Departure,
  entry_id: Text,
  state: State,
  revision: Revision,
) {
  require revision.is_sound(),
    identical(revision.departures.get(gone), some(departure)),
    leads_to(departure, entry_id)
  require link.cents_for(gone) == 0,
    revision.departures.has(entry_id) or link.cents_for(entry_id) == 0
  claim cents_for(outcome(link, state, revision), entry_id) == 0

  if link.wait is none {
    if revision.departures.get(link.entry_id) is some(other) {
      // No two departed entries share a successor.
      prove are_apart(departure.fate, other.fate)
    }
  }
}

proof fn split_is_exact(was: Entry, parts: List<Share>, arrived: Entries) {
  require is_beyond_doubt(was, :split(parts), arrived)
  require every part in parts { arrived.get(part.entry_id)?.cents == part.cents }
  claim parts.all_distinct(part => part.entry_id) and parts.sum(part => part.cents) == was.cents
}

proof fn successor_fits(
  links: [Link],
  gone: Text,
  departure: Departure,
  at: Int,
  state: State,
  revision: Revision,
) {
  require revision.is_sound(), identical(revision.departures.get(gone), some(departure))
  require 0 <= at < successors_in(departure.fate).size
  require cents_for(links, gone) == state.support(gone),
    state.support(gone) <= (revision.before.get(gone)?.cents else 0)
  require revision.departures.has(successors_in(departure.fate)[at].entry_id)
    or cents_for(links, successors_in(departure.fate)[at].entry_id) == 0
  claim inflow(links, successors_in(departure.fate)[at].entry_id, state, revision)
    <= successors_in(departure.fate)[at].cents

  share = successors_in(departure.fate)[at]
  entry_id = share.entry_id
  prove leads_to(departure, entry_id)
  prove revision.departures.has(entry_id) or every link in links { link.cents_for(entry_id) == 0 }
  prove every link in links {
    if link.cents_for(gone) == 0 { cents_for(outcome(link, state, revision), entry_id) == 0 }
  } by {
    has_one_source(link, gone, departure, entry_id, state, revision)
  }

  if departure.fate is :split(parts) and revision.before.get(gone) is some(was) {
    split_is_exact(was, parts, revision.arrived)
    one_part_counts(parts, at)
    prove every link in links {
      cents_for(outcome(link, state, revision), entry_id)
        <= if link.cents_for(gone) == was.cents { share.cents } else { 0 }
    }

    one_whole_link(links, gone, was.cents, entry_id, share.cents, state, revision)
  } else if state.support(gone) <= share.cents {
    prove every link in links {
      cents_for(outcome(link, state, revision), entry_id) <= link.cents_for(gone)
    }

    prove inflow(links, entry_id, state, revision) <= cents_for(links, gone)
  } else {
    prove every link in links { cents_for(outcome(link, state, revision), entry_id) == 0 }
  }
}

proof fn other_entry_fits(links: [Link], entry_id: Text, state: State, revision: Revision) {
  require every _, departure in revision.departures { not leads_to(departure, entry_id) }
  claim inflow(links, entry_id, state, revision)
    == if revision.departures.has(entry_id) { 0 } else { cents_for(links, entry_id) }

  if links.last() is some(last) {
    other_entry_fits(links[..links.size - 1], entry_id, state, revision)
  }
}

proof fn carried_links_fit(before: State, after: State, revision: Revision) {
  require follows_from(before, revision), before.has_fitting_links()
  require is_carried(before, after, revision), has_entries(after, revision.after)
  claim every entry_id: Text { after.support(entry_id) <= after.spent(entry_id) } by {
    links = every_link(before)
    support_is_inflow(before, after, revision, entry_id)
    support_is_of_every_link(before, revision, entry_id)
    prove before.support(entry_id) <= (revision.before.get(entry_id)?.cents else 0)
    prove after.spent(entry_id) == (revision.after.get(entry_id)?.cents else 0)
    if revision.departures.entry_list().first_where(it => leads_to(it.value, entry_id))
        is some(source) {
      (gone, departure) = (source.key, source.value)
      at = successors_in(departure.fate).find_where(share => share.entry_id == entry_id) else 0
      prove revision.arrived.get(entry_id)?.cents == successors_in(departure.fate)[at].cents
      support_is_of_every_link(before, revision, gone)

      // The links to the departed entry fitted it.
      prove before.support(gone) <= (revision.before.get(gone)?.cents else 0)
      successor_fits(links, gone, departure, at, before, revision)
    } else {
      other_entry_fits(links, entry_id, before, revision)
    }
  }
}
