// Follows each receipt's links through an upload.
part of books

spec fn carried_by(links: [Link], verdicts: Map<Text, Departure>) -> [Link] {
  links.flat_map(link => link.carried(verdicts))
}

spec fn outcomes(links: [Link], state: State, revision: Revision) -> [Link] {
  links.flat_map(link => outcome(link, state, revision))
}

spec fn is_carried(before: State, after: State, revision: Revision) -> Bool {
  every id: Text {
    links_of(after, id) == outcomes(links_of(before, id), before, revision)
  }
}

spec fn keeps_settled(before: State, after: State) -> Bool {
  every id: Text {
    every link in links_of(before, id) { link.is_kept_in(links_of(after, id)) }
  }
}

spec fn is_linked(state: State, id: Text, entry_id: Text) -> Bool {
  links_of(state, id).any(link => link.cents_for(entry_id) > 0)
}

spec fn has_verdict(
  entry_id: Text,
  state: State,
  revision: Revision,
  verdicts: Map<Text, Departure>,
  affected: Set<Text>,
) -> Bool {
  departure = revision.departures.get(entry_id) else return not verdicts.has(entry_id)
  every id: Text {
    if is_linked(state, id, entry_id) {
      affected.has(id) and verdicts.get(entry_id) == departure.verdict(state.support(entry_id))
    }
  }
}

// Leaving out the entries that have no links, and the receipts that have none to them, misses
// nothing.
proof fn verdicts_suffice(
  state: State,
  revision: Revision,
  verdicts: Map<Text, Departure>,
  affected: Set<Text>,
  id: Text,
) {
  require every entry_id: Text { has_verdict(entry_id, state, revision, verdicts, affected) }
  claim outcomes(links_of(state, id), state, revision)
    == if affected.has(id) {
      carried_by(links_of(state, id), verdicts)
    } else {
      links_of(state, id)
    }

  links = links_of(state, id)
  prove every link in links {
    outcome(link, state, revision) == link.carried(verdicts)
      and (affected.has(id) or outcome(link, state, revision) == [link])
  }
}

proof fn tie_is_unclear(entry_id: Text, revision: Revision) {
  require revision.is_sound(), is_tied(entry_id, revision)
  claim revision.departures.get(entry_id)?.fate is some(:unclear(reason)) and reason != :missing

  prove revision.departures.has(entry_id)

  if revision.departures.get(entry_id) is some(departure)
      and revision.before.get(entry_id) is some(was) {
    prove is_beyond_doubt(was, departure.fate, revision.arrived)

    // A tie rules out each other fate. Without a step for each, the search is slow.
    prove departure.fate is not :edited(_) by {
      if departure.fate is :edited(successor) {
        prove not is_best_edit(was, successor.entry_id, revision.arrived)
      }
    }

    prove departure.fate is not :split(_) by {
      if departure.fate is :split(parts) {
        prove not is_best_split(was, parts.map(part => part.entry_id), revision.arrived)
      }
    }

    prove departure.fate is not :unclear(:missing)
  }
}

proof fn one_receipts_ties_wait(before: State, after: State, revision: Revision, id: Text) {
  require passes_on(before, after, revision)
  claim every link in links_of(before, id) {
    if revision.is_sound() and link.wait is none and is_tied(link.entry_id, revision) {
      has_waiting(links_of(after, id), link)
    }
  } by {
    if revision.is_sound() and link.wait is none and is_tied(link.entry_id, revision) {
      tie_is_unclear(link.entry_id, revision)
      prove links_of(after, id).has(outcome(link, before, revision)[0])
    }
  }
}

proof fn verdicts_make_ties_wait(before: State, after: State, revision: Revision) {
  require passes_on(before, after, revision)
  claim if revision.is_sound() { ties_wait(before, after, revision) }

  prove every id: Text {
    every link in links_of(before, id) {
      if revision.is_sound() and link.wait is none and is_tied(link.entry_id, revision) {
        has_waiting(links_of(after, id), link)
      }
    }
  } by {
    one_receipts_ties_wait(before, after, revision, id)
  }
}
