// Works out which of the entries that arrived in an upload each departed entry became. When that's
// in doubt it says so, since a link that waits costs a minute and a wrong one may never be noticed.
part proofs/successors

import ./ledger { Entries, Entry, NonSpending }
import ./link { Fate, Share }
import ./money { Cents }
import ./name { Name }
import ./ranking { Distance, PayeeChange }
import ./subsets
import ./successor_rules {
  any_split, are_apart, as_edit, has_no_split, is_best_edit, is_best_split, is_beyond_doubt,
  is_near, is_split, may_be_part, name_of, payee_between, successors_in,
}

// Under a week, so that next week's payment isn't taken for an edit of this week's.
const max_days_moved = 5

// Returns the fate of each departed entry, by id. Those without links take part too, since one of
// them may have the better claim to a successor.
pub fn fates(departed: Entries, arrived: Entries, non_spending: NonSpending) -> Map<Text, Fate> {
  // An entry gets a successor only if that's better than every other one that it could have.
  claim every id, was in departed {
    result.get(id) is some(fate) and is_beyond_doubt(was, fate, arrived)
  }

  claim every _, fate in result {
    every share in successors_in(fate) { arrived.get(share.entry_id)?.cents == share.cents }
  }

  // No two entries get the same successor.
  claim every id, fate in result {
    every other_id, other in result { id == other_id or are_apart(fate, other) }
  }

  (departures, arrivals) = (profiles(departed), profiles(arrived))
  (choices, claims) = choices_for(departures, arrivals)
  has_won = winners(departures, arrivals, choices, claims, non_spending)
  settled =
    List.filled_by(choices.size, i => (departures[i].id, settle(choices[i], has_won[i], arrivals)))
  prove every i in 0..settled.size {
    is_beyond_doubt(departures[i].entry, settled[i].1, arrived)
  } by {
    holds_of_entries(departures[i].entry, choices[i], settled[i].1, arrivals, arrived)
  }

  prove every i in 0..settled.size {
    every j in 0..settled.size { i == j or are_apart(settled[i].1, settled[j].1) }
  } by {
    winners_are_apart(choices, claims, arrivals, i, settled.map(it => it.1))
  }

  Map.of(settled, it => it)
}

// Returns each departure's own choice, and the claims of them all on each arrival.
fn choices_for(departures: [Profile], arrivals: [Profile]) -> (List<Choice>, List<Claims>) {
  proved require is_by_day(arrivals)
  claim result.0.size == departures.size and result.1.size == arrivals.size
  claim every i, choice in result.0 { is_right(departures[i].entry, choice, arrivals) }
  claim are_staked(result.0, result.1)

  var claims = List.filled(arrivals.size, Claims {}), choices = List<Choice>()
  for done, was in departures {
    invariant choices.size == done and claims.size == arrivals.size
    invariant every i, choice in choices { is_right(departures[i].entry, choice, arrivals) }

    candidates = candidates_for(was, arrivals)
    stake(candidates, edit claims)
    choice = choose(candidates)
    prove is_right(was.entry, choice, arrivals)
    choices.push(choice)
  }

  (choices, claims)
}

// What's compared of an entry.
type Profile {
  id: Text,
  day: Int,
  cents: Cents,
  payee: Text,
  name: Name,
  accounts: List<Text>,
  notes: List<Text>,
  entry: ProofOnly<Entry>,
}
  claim @day == @entry.date.day_number() and @cents == @entry.cents
  claim @payee == @entry.payee and name_of(@entry) == @name
  claim @accounts == @entry.postings.map(it => it.account) and @notes == @entry.notes

// Returns them by day, and then by id, so that the order of the file can't matter.
fn profiles(entries: Entries) -> List<Profile> {
  claim is_by_day(result) and lists(result, entries)

  var all = entries.map((id, entry) => profile(id, entry))
  prove all.map(it => it.id) == entries.entry_list().map(it => it.key)
  prove lists(all, entries)
  all.sort_by(it => (it.day, it.id[..]))
  all
}

fn profile(id: Str, entry: Entry) -> Profile {
  claim result.id == id and identical(result.entry, entry)

  Profile {
    id,
    day: entry.date.day_number(),
    cents: entry.cents,
    payee: entry.payee,
    name: Name(entry.payee),
    accounts: entry.postings.map(posting => posting.account),
    notes: entry.notes,
    entry: proof_only(entry),
  }
}

// ## One entry's candidates

// `parts` are positions in the arrivals: one for an edit, and several for a split.
data Candidate { parts: List<Size>, distance: Distance }

fn candidates_for(was: Profile, arrivals: [Profile]) -> List<Candidate> {
  proved require is_by_day(arrivals)
  claim every at, candidate in result {
    if wins(result, at) { is_right(was.entry, :best(candidate), arrivals) }
  }

  claim if result.is_empty() { is_right(was.entry, :no_candidate, arrivals) }

  (first, end) = days_near(was, arrivals)
  var candidates = edits_among(was, arrivals, first, end)
  spec edits = candidates
  if candidates.any(it => it.distance.beats(split_distance)) {
    prove every at in 0..edits.size {
      if wins(edits, at) { is_right(was.entry, :best(edits[at]), arrivals) }
    } by {
      best_edit_is_right(was.entry, edits, at, arrivals)
    }

    return candidates
  }

  ways = splits(was, arrivals, first, end)

  // The parts of a split aren't also its rivals, as edits that lowered the amount.
  if ways is [parts] { candidates.retain(it => not parts.has(it.parts[0])) }
  all = candidates + ways.map(parts => Candidate { parts, distance: split_distance })
  prove every at in 0..all.size {
    if wins(all, at) { is_right(was.entry, :best(all[at]), arrivals) }
  } by {
    if ways.is_empty() {
      best_edit_is_right(was.entry, edits, at, arrivals)
    } else if ways.size == 1 {
      prove all[all.size - 1].distance == any_split
      prove at == all.size - 1
      only_split_is_right(was.entry, edits, ways[0], arrivals)
    } else {
      prove all[all.size - 1].distance == any_split and all[all.size - 2].distance == any_split
    }
  }

  all
}

// Unlike `candidates_for`, this leaves out nothing for being worse than something else.
fn every_candidate(was: Profile, arrivals: [Profile]) -> List<Candidate> {
  proved require is_by_day(arrivals)

  (first, end) = days_near(was, arrivals)
  ways = splits(was, arrivals, first, end)
  edits_among(was, arrivals, first, end)
    + ways.map(parts => Candidate { parts, distance: split_distance })
}

// Returns the range of the arrivals that are dated near enough to be successors.
fn days_near(was: Profile, arrivals: [Profile]) -> (Size, Size) {
  proved require is_by_day(arrivals)
  claim is_window(was.entry, arrivals, result.0, result.1)

  first = arrivals.partition_point(it => it.day < was.day - max_days_moved)
  (first, arrivals.partition_point(it => it.day <= was.day + max_days_moved))
}

fn edits_among(was: Profile, arrivals: [Profile], first: Size, end: Size) -> List<Candidate> {
  proved require is_window(was.entry, arrivals, first, end)
  claim are_edits_before(was.entry, result, arrivals, arrivals.size)

  var candidates = List<Candidate>()
  for at in first..end {
    invariant are_edits_before(was.entry, candidates, arrivals, at)

    distance = edit_distance(was, arrivals[at]) else continue
    candidates.push(Candidate { parts: [at], distance })
  }

  candidates
}

// All splits are equally good. One loses only to an edit that kept the date and the amount, with a
// payee that's at most respelled.
const split_distance = Distance { payee: :respelled, amount: :divided }

const max_split_pool = 12

// Returns the only way to make up the entry from those in the range, if there is one. If there are
// several, or too many entries to tell, each possible part is returned by itself, so that they tie.
fn splits(was: Profile, arrivals: [Profile], first: Size, end: Size) -> List<List<Size>> {
  proved require is_window(was.entry, arrivals, first, end)
  claim if result.is_empty() { has_no_split_at(was.entry, arrivals) }
  claim if result is [parts] { is_only_split_at(was.entry, parts, arrivals) }

  var pool = List<Size>()
  for at in first..end {
    now = arrivals[at]
    if now.cents < was.cents and payee_change(was, now) != :replaced { pool.push(at) }
  }

  prove is_pool_before(was.entry, pool, arrivals, arrivals.size)
  if pool.size <= max_split_pool {
    amounts = pool.map(at => arrivals[at].cents)
    sets = subsets.adding_up_to(was.cents, amounts, limit: 2)
    prove every set in sets { is_split_at(was.entry, set.map(i => pool[i]), arrivals) } by {
      set_is_split(was.entry, set, pool, amounts, arrivals)
    }

    prove if sets.size >= 2 {
      sets[0].size >= 2 and sets[0][0] != sets[0][1] and pool.size >= 2
    }

    prove every parts: List<Size> {
      if sets.size < 2 and is_split_at(was.entry, parts, arrivals) {
        sets.size == 1 and parts.all(at => sets[0].map(i => pool[i]).has(at))
      }
    } by {
      split_is_set(was.entry, parts, pool, amounts, arrivals)
      prove sets.size == 1 and subsets.has_same_members(sets[0], places_in(pool, parts))
    }

    if sets.size < 2 { return sets.map(set => set.map(i => pool[i])) }
  }

  pool.map(at => [at])
}

// An edit keeps two of the date, the amount and the payee, which may be respelled. Returns none if
// `now` is too different to be one.
fn edit_distance(was: Profile, now: Profile) -> Distance? {
  claim if is_near(was.entry, now.entry) { result == as_edit(was.entry, now.entry) }

  (is_moved, is_repriced) = (now.day != was.day, now.cents != was.cents)
  if is_moved and is_repriced { return none }
  payee = payee_change(was, now)
  if payee == :replaced and (is_moved or is_repriced) { return none }
  Distance {
    date: is_moved,
    payee,
    amount: if is_repriced { :changed } else { :same },
    accounts: now.accounts != was.accounts,
    notes: now.notes != was.notes,
  }
}

fn payee_change(was: Profile, now: Profile) -> PayeeChange {
  claim result == payee_between(was.entry, now.entry)

  if now.payee == was.payee { return :same }
  if now.name.is_respelling_of(was.name) { :respelled } else { :replaced }
}

// ## Choosing among them

type Choice = no_candidate | tie | best(Candidate)

fn choose(candidates: [Candidate]) -> Choice {
  // Of two candidates that are equally good, neither is chosen.
  claim every i in 0..candidates.size {
    every j in 0..i {
      if is_tie(candidates[i], candidates[j]) {
        result != :best(candidates[i]) and result != :best(candidates[j])
      }
    }
  }

  claim (result is :no_candidate) == candidates.is_empty()
  claim if result is :best(best) {
    any at, candidate in candidates { candidate == best and wins(candidates, at) }
  }

  if candidates.is_empty() { return :no_candidate }
  distances = candidates.map(candidate => candidate.distance)
  :best(candidates[ranking.clear_best(distances) else return :tie])
}

spec fn is_tie(a: Candidate, b: Candidate) -> Bool {
  a.distance == b.distance or not (a.distance.beats(b.distance) or b.distance.beats(a.distance))
}

// The distances from the departed entries that an arrival may be the successor of.
data Claims { distances: List<Distance> = [] }

// Two equal claims are already a tie, so a third isn't kept.
fn Claims.add(edit self, distance: Distance) {
  claim every other: Distance { @count(other) >= (old self).count(other) }
  claim @count(distance) >= min((old self).count(distance) + 1, 2)

  if @distances.count(it => it == distance) < 2 { @distances.push(distance) }
}

// An entry lays claim to the parts of each of its candidates that no other beats.
fn stake(candidates: [Candidate], edit claims: [Claims]) {
  claim only_grew(old claims, claims)
  claim every at, candidate in candidates {
    if wins(candidates, at) { is_staked(candidate, old claims, claims) }
  }

  nearest = ranking.unbeaten(candidates.map(candidate => candidate.distance))
  prove every at, candidate in candidates {
    if wins(candidates, at) { nearest.has(candidate.distance) }
  }

  for candidate in candidates {
    if nearest.has(candidate.distance) { stake_parts(candidate, edit claims) }
  }
}

fn stake_parts(candidate: Candidate, edit claims: [Claims]) {
  claim only_grew(old claims, claims) and is_staked(candidate, old claims, claims)

  for done, at in candidate.parts {
    invariant every i in 0..done {
      has_one_more(old claims, claims, candidate.parts[i], candidate.distance)
    }

    claims[at].add(candidate.distance)
  }
}

fn Claims.is_won_by(self, distance: Distance) -> Bool {
  claim if result { @is_held_by(distance) }

  ranking.clear_best(@distances) is some(best) and @distances[best] == distance
}

// An entry that spends nothing, with the same date and payee, may be this one refiled or voided. It
// counts as an edit of the amount that can't take the links.
fn beats_non_spending(was: Profile, best: Candidate, non_spending: NonSpending) -> Bool {
  best.distance.beats(Distance { amount: :changed }) or not non_spending.has((was.day, was.payee))
}

// The departure that has won an arrival so far.
data Holder { departure: Size, distance: Distance }

// Returns whether each departure gets its choice, which it does only if no other has as good a
// claim to it. One that doesn't may have become any of its candidates, so it then lays claim to
// them all, and that may cost others their own choices.
fn winners(
  departures: [Profile],
  arrivals: [Profile],
  choices: [Choice],
  claims: [Claims],
  non_spending: NonSpending,
) -> List<Bool> {
  proved require is_by_day(arrivals)
  claim result.size == choices.size
  claim every i, choice in choices { not result[i] or is_won(choice, claims) }

  var has_won = List.filled(choices.size, false), losers = List<Size>()
  var holders = List.filled<Holder?>(arrivals.size, none)
  for departure, choice in choices {
    if choice is :best(best)
        and best.parts.all(at => claims[at].is_won_by(best.distance))
        and beats_non_spending(departures[departure], best, non_spending) {
      has_won[departure] = true
      for at in best.parts { holders[at] = Holder { departure, distance: best.distance } }
    } else if choice is not :no_candidate {
      losers.push(departure)
    }
  }

  while losers.pop() is some(loser) {
    for candidate in every_candidate(departures[loser], arrivals) {
      for at in candidate.parts {
        Holder { departure, distance } = holders[at] else continue
        if has_won[departure] and not distance.beats(candidate.distance) {
          has_won[departure] = false
          losers.push(departure)
        }
      }
    }
  }

  has_won
}

fn settle(choice: Choice, has_won: Bool, arrivals: [Profile]) -> Fate {
  claim if choice is :tie { result == :unclear(:ambiguous) }
  claim is_fate_of(choice, result, arrivals)
  claim result is :unclear(_) or has_won

  match choice {
    :no_candidate => :unclear(:missing)
    :best(best) if has_won => {
      shares = best.parts.map(at => Share { entry_id: arrivals[at].id, cents: arrivals[at].cents })
      if shares is [only] { :edited(only) } else { :split(shares) }
    }
    :best(_) | :tie => :unclear(:ambiguous)
  }
}
