// Says when one possible successor of an entry is better than another.
//
// There's no score, because a score would let a day's difference outweigh a changed amount, or the
// reverse, and so settle by accident what only a person knows.

pub type PayeeChange = same | respelled | replaced
pub type AmountChange = same | divided | changed

// How far a successor is from the old entry. Each variant lists its cases from nearest to farthest.
pub data Distance {
  date: Bool = false,
  payee: PayeeChange = :same,
  amount: AmountChange = :same,
  accounts: Bool = false,
  notes: Bool = false,
}

// One distance beats another if it's nearer in some way and farther in none. Accounts and notes
// count only between successors that changed the date, the payee and the amount in the same way.
pub fn Distance.beats(self, other: Distance) -> Bool {
  claim if result { self != other }

  if (@date, @payee, @amount) == (other.date, other.payee, other.amount) {
    self != other and @accounts <= other.accounts and @notes <= other.notes
  } else {
    @date <= other.date and Int(@payee) <= Int(other.payee) and Int(@amount) <= Int(other.amount)
  }
}

// Returns the position of the distance that beats all the others, if there is one.
pub fn clear_best(distances: [Distance]) -> Size? {
  claim if result is some(best) { best < distances.size and beats_the_rest(distances, best) }
  claim if result is none {
    every i in 0..distances.size { not beats_the_rest(distances, i) }
  }

  if distances.is_empty() { return none }
  var best: Size = 0
  for at, distance in distances {
    invariant every i in 0..at {
      if beats_the_rest(distances, i) { best == i }
    }

    if distance.beats(distances[best]) { best = at }
  }

  for at, distance in distances {
    if at != best and not distances[best].beats(distance) { return none }
  }

  best
}

spec fn beats_the_rest(distances: [Distance], best: Int) -> Bool {
  every i in 0..distances.size { i == best or distances[best].beats(distances[i]) }
}

// Returns the distances that no other beats, each once.
pub fn unbeaten(distances: [Distance]) -> List<Distance> {
  claim every distance: Distance {
    result.has(distance)
      == (distances.has(distance) and not distances.any(other => other.beats(distance)))
  }

  var distinct = List<Distance>()
  for done, distance in distances {
    invariant every it in distinct { distances.has(it) }
    invariant every i in 0..done { distinct.has(distances[i]) }

    distinct.push_unique(distance)
  }

  prove every it in distances { distinct.has(it) }
  distinct.filter(distance => not distinct.any(other => other.beats(distance)))
}

pub proof fn no_two_beat_each_other(a: Distance, b: Distance) {
  claim not (a.beats(b) and b.beats(a))
}
