// Works out which of the entries that arrived in an upload each departed entry became. When that's
// in doubt it says so, since a link that waits costs a minute and a wrong one may never be noticed.
import ./ledger { Entries, Entry }
import ./link { Fate, Share }
import ./money { Cents }
import ./name { Name }
import ./ranking { Distance, PayeeChange }

// Under a week, so that next week's payment isn't taken for an edit of this week's.
const max_days_moved = 5

// Returns the fate of each departed entry, by id. Those without links take part too, since one of
// them may have the better claim to a successor.
pub fn fates(departed: Entries, arrived: Entries) -> Map<Text, Fate> {
  arrivals = profiles(arrived)
  var claims = List.filled(arrivals.size, Claims {}), choices = List<(Text, Choice)>()
  for was in profiles(departed) {
    candidates = candidates_for(was, arrivals)
    distances = candidates.map(candidate => candidate.distance)
    nearest = ranking.unbeaten(distances)
    for candidate in candidates {
      if nearest.has(candidate.distance) { claims[candidate.at].add(candidate.distance) }
    }

    choices.push((was.id, choose(candidates, distances)))
  }

  Map.of(choices, ((id, choice)) => (id, settle(choice, arrivals, claims)))
}

// What's compared of an entry.
data Profile {
  id: Text,
  day: Int,
  cents: Cents,
  payee: Text,
  name: Name,
  accounts: List<Text>,
  notes: List<Text>,
}

// Returns them by day, and then by id, so that the order of the file can't matter.
fn profiles(entries: Entries) -> List<Profile> {
  var all = entries.map((id, entry) => profile(id, entry))
  all.sort_by(it => (it.day, it.id[..]))
  all
}

fn profile(id: Str, entry: Entry) -> Profile {
  Profile {
    id,
    day: entry.date.day_number(),
    cents: entry.cents,
    payee: entry.payee,
    name: Name(entry.payee),
    accounts: entry.postings.map(posting => posting.account),
    notes: entry.notes,
  }
}

// ## One entry's candidates

// `at` is a position in the arrivals.
data Candidate { at: Size, distance: Distance }

fn candidates_for(was: Profile, arrivals: [Profile]) -> List<Candidate> {
  first = arrivals.partition_point(it => it.day < was.day - max_days_moved)
  end = arrivals.partition_point(it => it.day <= was.day + max_days_moved)
  var candidates = List<Candidate>()
  for at in first..end {
    if edit_distance(was, arrivals[at]) is some(distance) {
      candidates.push(Candidate { at, distance })
    }
  }

  candidates
}

// An edit keeps two of the date, the amount and the payee, which may be respelled. Returns none if
// `now` is too different to be one.
fn edit_distance(was: Profile, now: Profile) -> Distance? {
  (is_moved, is_repriced) = (now.day != was.day, now.cents != was.cents)
  if is_moved and is_repriced { return none }
  payee = payee_change(was, now)
  if payee == :replaced and (is_moved or is_repriced) { return none }
  Distance {
    date: is_moved,
    payee,
    amount: if is_repriced { :changed } else { :same },
    accounts: now.accounts != was.accounts,
    notes: now.notes != was.notes,
  }
}

fn payee_change(was: Profile, now: Profile) -> PayeeChange {
  if now.payee == was.payee { return :same }
  if now.name.resembles(was.name) { :respelled } else { :replaced }
}

// ## Choosing among them

type Choice = no_candidate | tie | best(Candidate)

fn choose(candidates: [Candidate], distances: [Distance]) -> Choice {
  if candidates.is_empty() { return :no_candidate }
  :best(candidates[ranking.clear_best(distances) else return :tie])
}

// The distances from the departed entries that an arrival may be the successor of.
data Claims { distances: List<Distance> = [] }

// Two equal claims are already a tie, so a third isn't kept.
fn Claims.add(edit self, distance: Distance) {
  if @distances.count(it => it == distance) < 2 { @distances.push(distance) }
}

fn Claims.is_won_by(self, distance: Distance) -> Bool {
  ranking.clear_best(@distances) is some(best) and @distances[best] == distance
}

// An entry gets its best candidate only if no other entry has as good a claim to it.
fn settle(choice: Choice, arrivals: [Profile], claims: [Claims]) -> Fate {
  match choice {
    :no_candidate => :unclear(:missing)
    :best(best) if claims[best.at].is_won_by(best.distance) => :edited(share(arrivals[best.at]))
    :best(_) | :tie => :unclear(:ambiguous)
  }
}

fn share(successor: Profile) -> Share { Share { entry_id: successor.id, cents: successor.cents } }
