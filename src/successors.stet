// Works out which of the entries that arrived in an upload each departed entry became. When that's
// in doubt it says so, since a link that waits costs a minute and a wrong one may never be noticed.
import ./ledger { Entries, Entry }
import ./link { Fate, Share }
import ./money { Cents }
import ./name { Name }
import ./ranking { Distance, PayeeChange }
import ./subsets

// Under a week, so that next week's payment isn't taken for an edit of this week's.
const max_days_moved = 5

// Returns the fate of each departed entry, by id. Those without links take part too, since one of
// them may have the better claim to a successor.
pub fn fates(departed: Entries, arrived: Entries) -> Map<Text, Fate> {
  arrivals = profiles(arrived)
  var claims = List.filled(arrivals.size, Claims {}), choices = List<(Text, Choice)>()
  for was in profiles(departed) {
    candidates = candidates_for(was, arrivals)
    nearest = ranking.unbeaten(candidates.map(candidate => candidate.distance))
    for candidate in candidates {
      if not nearest.has(candidate.distance) { continue }
      for at in candidate.parts { claims[at].add(candidate.distance) }
    }

    choices.push((was.id, choose(candidates)))
  }

  Map.of(choices, ((id, choice)) => (id, settle(choice, arrivals, claims)))
}

// What's compared of an entry.
data Profile {
  id: Text,
  day: Int,
  cents: Cents,
  payee: Text,
  name: Name,
  accounts: List<Text>,
  notes: List<Text>,
}

// Returns them by day, and then by id, so that the order of the file can't matter.
fn profiles(entries: Entries) -> List<Profile> {
  var all = entries.map((id, entry) => profile(id, entry))
  all.sort_by(it => (it.day, it.id[..]))
  all
}

fn profile(id: Str, entry: Entry) -> Profile {
  Profile {
    id,
    day: entry.date.day_number(),
    cents: entry.cents,
    payee: entry.payee,
    name: Name(entry.payee),
    accounts: entry.postings.map(posting => posting.account),
    notes: entry.notes,
  }
}

// ## One entry's candidates

// `parts` are positions in the arrivals: one for an edit, and several for a split.
data Candidate { parts: List<Size>, distance: Distance }

fn candidates_for(was: Profile, arrivals: [Profile]) -> List<Candidate> {
  first = arrivals.partition_point(it => it.day < was.day - max_days_moved)
  end = arrivals.partition_point(it => it.day <= was.day + max_days_moved)
  var candidates = List<Candidate>()
  for at in first..end {
    distance = edit_distance(was, arrivals[at]) else continue
    candidates.push(Candidate { parts: [at], distance })
  }

  if candidates.any(it => it.distance.beats(split_distance)) { return candidates }

  var pool = List<Size>()
  for at in first..end {
    now = arrivals[at]
    if now.cents < was.cents and payee_change(was, now) != :replaced { pool.push(at) }
  }

  ways = splits(was.cents, pool, arrivals)

  // The parts of a split aren't also its rivals, as edits that lowered the amount.
  if ways is [parts] { candidates.retain(it => not parts.has(it.parts[0])) }
  candidates + ways.map(parts => Candidate { parts, distance: split_distance })
}

// All splits are equally good. One loses only to an edit that kept the date and the amount, with a
// payee that's at most respelled.
const split_distance = Distance { payee: :respelled, amount: :divided }

const max_split_pool = 12

// Returns the only way to make up `cents` from the pool, if there is one. If there are several, or
// too many entries to tell, each entry is returned by itself, so that they tie.
fn splits(cents: Cents, pool: [Size], arrivals: [Profile]) -> List<List<Size>> {
  if pool.size <= max_split_pool {
    sets = subsets.adding_up_to(cents, pool.map(at => arrivals[at].cents), limit: 2)
    if sets.size < 2 { return sets.map(set => set.map(i => pool[i])) }
  }

  pool.map(at => [at])
}

// An edit keeps two of the date, the amount and the payee, which may be respelled. Returns none if
// `now` is too different to be one.
fn edit_distance(was: Profile, now: Profile) -> Distance? {
  (is_moved, is_repriced) = (now.day != was.day, now.cents != was.cents)
  if is_moved and is_repriced { return none }
  payee = payee_change(was, now)
  if payee == :replaced and (is_moved or is_repriced) { return none }
  Distance {
    date: is_moved,
    payee,
    amount: if is_repriced { :changed } else { :same },
    accounts: now.accounts != was.accounts,
    notes: now.notes != was.notes,
  }
}

fn payee_change(was: Profile, now: Profile) -> PayeeChange {
  if now.payee == was.payee { return :same }
  if now.name.resembles(was.name) { :respelled } else { :replaced }
}

// ## Choosing among them

type Choice = no_candidate | tie | best(Candidate)

fn choose(candidates: [Candidate]) -> Choice {
  // Of two candidates that are equally good, neither is chosen.
  claim every i in 0..candidates.size {
    every j in 0..i {
      if is_tie(candidates[i], candidates[j]) {
        result != :best(candidates[i]) and result != :best(candidates[j])
      }
    }
  }

  if candidates.is_empty() { return :no_candidate }
  distances = candidates.map(candidate => candidate.distance)
  :best(candidates[ranking.clear_best(distances) else return :tie])
}

spec fn is_tie(a: Candidate, b: Candidate) -> Bool {
  a.distance == b.distance or not (a.distance.beats(b.distance) or b.distance.beats(a.distance))
}

// The distances from the departed entries that an arrival may be the successor of.
data Claims { distances: List<Distance> = [] }

// Two equal claims are already a tie, so a third isn't kept.
fn Claims.add(edit self, distance: Distance) {
  if @distances.count(it => it == distance) < 2 { @distances.push(distance) }
}

fn Claims.is_won_by(self, distance: Distance) -> Bool {
  ranking.clear_best(@distances) is some(best) and @distances[best] == distance
}

// An entry gets its best candidate only if no other entry has as good a claim to it.
fn settle(choice: Choice, arrivals: [Profile], claims: [Claims]) -> Fate {
  claim if choice is :tie { result == :unclear(:ambiguous) }

  match choice {
    :no_candidate => :unclear(:missing)
    :best(best) if best.parts.all(at => claims[at].is_won_by(best.distance)) => {
      shares = best.parts.map(at => Share { entry_id: arrivals[at].id, cents: arrivals[at].cents })
      if shares is [only] { :edited(only) } else { :split(shares) }
    }
    :best(_) | :tie => :unclear(:ambiguous)
  }
}
