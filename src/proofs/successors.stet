// The search works with positions in a sorted list of profiles. This restates successor_rules.stet
// in those terms, and carries what's proved there back to the entries and their ids.
part of successors

// ## The list of arrivals

spec fn is_by_day(arrivals: [Profile]) -> Bool {
  every j in 0..arrivals.size {
    every i in 0..j { arrivals[i].day <= arrivals[j].day }
  }
}

// There's one profile for each entry.
spec fn lists(all: [Profile], entries: Entries) -> Bool {
  all.all_distinct(it => it.id)
    and (every it in all {
      entries.get(it.id) is some(entry) and identical(entry, it.entry)
    })
    and every id, _ in entries {
      any it in all { it.id == id }
    }
}

spec fn is_window(was: Entry, arrivals: [Profile], first: Int, end: Int) -> Bool {
  0 <= first <= end <= arrivals.size
    and every at, now in arrivals { is_near(was, now.entry) == (first <= at < end) }
}

// ## The rules, by position

spec fn edit_at(was: Entry, arrivals: [Profile], at: Int) -> Distance? {
  if 0 <= at < arrivals.size { as_edit(was, arrivals[at].entry) } else { none }
}

spec fn is_part_at(was: Entry, arrivals: [Profile], at: Int) -> Bool {
  0 <= at < arrivals.size and may_be_part(was, arrivals[at].entry)
}

spec fn cents_at(arrivals: [Profile], at: Int) -> Int { arrivals.get(at)?.cents else 0 }

spec fn is_split_at(was: Entry, parts: [Size], arrivals: [Profile]) -> Bool {
  parts.size >= 2
    and parts.all_distinct(at => at)
    and parts.all(at => is_part_at(was, arrivals, at))
    and parts.sum(at => cents_at(arrivals, at)) == was.cents
}

spec fn has_no_split_at(was: Entry, arrivals: [Profile]) -> Bool {
  every parts: List<Size> { not is_split_at(was, parts, arrivals) }
}

spec fn is_only_split_at(was: Entry, parts: [Size], arrivals: [Profile]) -> Bool {
  is_split_at(was, parts, arrivals) and every others: List<Size> {
    if is_split_at(was, others, arrivals) { others.all(at => parts.has(at)) }
  }
}

spec fn beats_other_edits(was: Entry, best: Candidate, arrivals: [Profile]) -> Bool {
  every at: Size {
    if not best.parts.has(at) and edit_at(was, arrivals, at) is some(rival) {
      best.distance.beats(rival)
    }
  }
}

spec fn is_right(was: Entry, choice: Choice, arrivals: [Profile]) -> Bool {
  match choice {
    :no_candidate => has_no_split_at(was, arrivals)
      and every at: Size { edit_at(was, arrivals, at) is none }
    :tie => true
    :best(best) => beats_other_edits(was, best, arrivals)
      and if best.parts is [at] {
        edit_at(was, arrivals, at) == best.distance
          and (best.distance.beats(any_split) or has_no_split_at(was, arrivals))
      } else {
        best.distance == any_split and is_only_split_at(was, best.parts, arrivals)
      }
  }
}

// ## Every rival is a candidate

spec fn wins(candidates: [Candidate], best: Int) -> Bool {
  0 <= best < candidates.size and every at, other in candidates {
    at == best or candidates[best].distance.beats(other.distance)
  }
}

// The candidates are just the edits that come before position `end`.
spec fn are_edits_before(was: Entry, edits: [Candidate], arrivals: [Profile], end: Int) -> Bool {
  (every it in edits {
    it.parts.size == 1 and edit_at(was, arrivals, it.parts[0]) == it.distance
  })
    and every at: Size {
      if at < end and edit_at(was, arrivals, at) is not none {
        any it in edits { it.parts.size == 1 and it.parts[0] == at }
      }
    }
}

proof fn best_edit_is_right(was: Entry, edits: [Candidate], best: Int, arrivals: [Profile]) {
  require are_edits_before(was, edits, arrivals, arrivals.size), wins(edits, best)
  require edits.any(it => it.distance.beats(any_split)) or has_no_split_at(was, arrivals)
  claim is_right(was, :best(edits[best]), arrivals)

  prove edits[best].distance.beats(any_split) or has_no_split_at(was, arrivals)
}

proof fn only_split_is_right(
  was: Entry,
  edits: [Candidate],
  parts: List<Size>,
  arrivals: [Profile],
) {
  require are_edits_before(was, edits, arrivals, arrivals.size),
    is_only_split_at(was, parts, arrivals)
  require every it in edits { parts.has(it.parts[0]) or any_split.beats(it.distance) }
  claim is_right(was, :best(Candidate { parts, distance: any_split }), arrivals)
}

// The pool is just the possible parts that come before position `end`, each once.
spec fn is_pool_before(was: Entry, pool: [Size], arrivals: [Profile], end: Int) -> Bool {
  pool.all_distinct(at => at)
    and (every at in pool { at < end and is_part_at(was, arrivals, at) })
    and every at: Size {
      if at < end and is_part_at(was, arrivals, at) { pool.has(at) }
    }
}

spec fn are_amounts_of(amounts: [Cents], pool: [Size], arrivals: [Profile]) -> Bool {
  amounts.size == pool.size and every i, at in pool { amounts[i] == cents_at(arrivals, at) }
}

proof fn set_is_split(
  was: Entry,
  set: [Size],
  pool: [Size],
  amounts: [Cents],
  arrivals: [Profile],
) {
  require is_pool_before(was, pool, arrivals, arrivals.size),
    are_amounts_of(amounts, pool, arrivals)
  require subsets.adds_up(set, amounts, was.cents)
  claim is_split_at(was, set.map(i => pool[i]), arrivals)
}

spec fn places_in(pool: [Size], parts: [Size]) -> [Size] {
  parts.map(at => Size.of(pool.find_where(it => it == at) else 0) else 0)
}

proof fn split_is_set(
  was: Entry,
  parts: List<Size>,
  pool: List<Size>,
  amounts: [Cents],
  arrivals: [Profile],
) {
  require is_pool_before(was, pool, arrivals, arrivals.size),
    are_amounts_of(amounts, pool, arrivals)
  require is_split_at(was, parts, arrivals), pool.size <= 16
  claim subsets.adds_up(places_in(pool, parts), amounts, was.cents)
  claim places_in(pool, parts).size == parts.size
  claim every k, at in parts { pool.get(places_in(pool, parts)[k]) == at }

  prove every k, at in parts { pool.get(places_in(pool, parts)[k]) == at }
}

// ## From positions to ids

spec fn is_fate_of(choice: Choice, fate: Fate, arrivals: [Profile]) -> Bool {
  if fate is :unclear(reason) { return reason != :missing or choice is :no_candidate }
  :best(best) = choice else return false
  shares = successors_in(fate)
  (fate is :edited(_)) == (best.parts.size == 1)
    and shares.size == best.parts.size
    and every i, at in best.parts {
      at < arrivals.size
        and shares[i].entry_id == arrivals[at].id
        and shares[i].cents == arrivals[at].cents
    }
}

spec fn position_of(id: Text, arrivals: [Profile]) -> Size {
  Size.of(arrivals.find_where(it => it.id == id) else 0) else 0
}

spec fn positions_of(ids: [Text], arrivals: [Profile]) -> [Size] {
  ids.map(id => position_of(id, arrivals))
}

proof fn is_listed(was: Entry, id: Text, now: Entry, arrivals: [Profile], arrived: Entries) {
  require lists(arrivals, arrived), identical(arrived.get(id), some(now)), arrivals.size <= 1 << 48
  claim arrivals.get(position_of(id, arrivals))?.id == id
  claim edit_at(was, arrivals, position_of(id, arrivals)) == as_edit(was, now)
}

proof fn split_has_positions(was: Entry, ids: [Text], arrivals: [Profile], arrived: Entries) {
  require lists(arrivals, arrived), is_split(was, ids, arrived), arrivals.size <= 1 << 48
  claim is_split_at(was, positions_of(ids, arrivals), arrivals)
  claim every k, id in ids { arrivals.get(positions_of(ids, arrivals)[k])?.id == id }

  prove every k, id in ids { arrivals.get(positions_of(ids, arrivals)[k])?.id == id }
}

proof fn split_has_ids(
  was: Entry,
  parts: [Size],
  ids: [Text],
  arrivals: [Profile],
  arrived: Entries,
) {
  require lists(arrivals, arrived), is_split_at(was, parts, arrivals)
  require ids.size == parts.size, every k, at in parts { arrivals.get(at)?.id == ids[k] }
  claim is_split(was, ids, arrived)

  prove ids.map(id => arrived.get(id)?.cents else 0) == parts.map(at => cents_at(arrivals, at))
}

proof fn holds_of_entries(
  was: Entry,
  choice: Choice,
  fate: Fate,
  arrivals: [Profile],
  arrived: Entries,
) {
  require lists(arrivals, arrived), arrivals.size <= 1 << 48
  require is_right(was, choice, arrivals), is_fate_of(choice, fate, arrivals)
  claim is_beyond_doubt(was, fate, arrived)

  prove if has_no_split_at(was, arrivals) { has_no_split(was, arrived) } by {
    prove every ids: List<Text> {
      if is_split(was, ids, arrived) { false }
    } by {
      split_has_positions(was, ids, arrivals, arrived)
    }
  }

  prove every id, now in arrived {
    arrivals.get(position_of(id, arrivals))?.id == id
      and edit_at(was, arrivals, position_of(id, arrivals)) == as_edit(was, now)
  } by {
    is_listed(was, id, now, arrivals, arrived)
  }

  if choice is :best(best) and fate is :split(parts) {
    ids = parts.map(part => part.entry_id)
    split_has_ids(was, best.parts, ids, arrivals, arrived)
    prove every others: List<Text> {
      if is_split(was, others, arrived) { others.all(id => ids.has(id)) }
    } by {
      split_has_positions(was, others, arrivals, arrived)
      prove positions_of(others, arrivals).all(at => best.parts.has(at))
    }

    // Without this step, the search is slow.
    prove every id, _ in arrived { ids.has(id) or not best.parts.has(position_of(id, arrivals)) }
    prove is_best_split(was, ids, arrived)
  }

  if fate is :edited(successor) { prove is_best_edit(was, successor.entry_id, arrived) }
}

// ## No two entries win the same arrival

spec fn Claims.count(self, distance: Distance) -> Int { @distances.count(it => it == distance) }

spec fn Claims.is_held_by(self, distance: Distance) -> Bool {
  @count(distance) == 1 and every other in @distances { other == distance or distance.beats(other) }
}

spec fn stakes(claims: [Claims], at: Int, distance: Distance) -> Int {
  if 0 <= at < claims.size { claims[at].count(distance) } else { 0 }
}

spec fn only_grew(before: [Claims], after: [Claims]) -> Bool {
  after.size == before.size and every at: Size {
    every distance: Distance { stakes(after, at, distance) >= stakes(before, at, distance) }
  }
}

spec fn has_one_more(before: [Claims], after: [Claims], at: Int, distance: Distance) -> Bool {
  stakes(after, at, distance) >= min(stakes(before, at, distance) + 1, 2)
}

spec fn is_staked(candidate: Candidate, before: [Claims], after: [Claims]) -> Bool {
  every at in candidate.parts { has_one_more(before, after, at, candidate.distance) }
}

spec fn wants(choice: Choice, at: Size, distance: Distance) -> Bool {
  choice is :best(best) and best.parts.has(at) and best.distance == distance
}

// Each arrival that one entry chose has its claim, and one that two chose equally has both.
spec fn are_staked(choices: [Choice], claims: [Claims]) -> Bool {
  every at: Size {
    every distance: Distance {
      stakes(claims, at, distance) >= min(choices.count(it => wants(it, at, distance)), 2)
    }
  }
}

spec fn is_won(choice: Choice, claims: [Claims]) -> Bool {
  choice is :best(best)
    and every at in best.parts { at < claims.size and claims[at].is_held_by(best.distance) }
}

proof fn one_winner(
  choices: [Choice],
  claims: [Claims],
  i: Int,
  j: Int,
  a: Candidate,
  b: Candidate,
  at: Size,
) {
  require 0 <= i < j < choices.size, are_staked(choices, claims)
  require choices[i] == :best(a),
    choices[j] == :best(b),
    is_won(choices[i], claims),
    is_won(choices[j], claims)
  claim not (a.parts.has(at) and b.parts.has(at))
}

proof fn winners_are_apart(
  choices: [Choice],
  claims: [Claims],
  arrivals: [Profile],
  i: Int,
  fates: [Fate],
) {
  require 0 <= i < choices.size, fates.size == choices.size
  require are_staked(choices, claims), arrivals.all_distinct(it => it.id)
  require every k, fate in fates {
    is_fate_of(choices[k], fate, arrivals) and (fate is :unclear(_) or is_won(choices[k], claims))
  }

  claim every j in 0..fates.size { i == j or are_apart(fates[i], fates[j]) } by {
    if i != j
        and fates[i] is not :unclear(_)
        and fates[j] is not :unclear(_)
        and choices[i] is :best(a)
        and choices[j] is :best(b) {
      prove every at: Size { not (a.parts.has(at) and b.parts.has(at)) } by {
        if i < j {
          one_winner(choices, claims, i, j, a, b, at)
        } else {
          one_winner(choices, claims, j, i, b, a, at)
        }
      }
    }
  }
}
