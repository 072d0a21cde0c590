// Confirms the matches that need no choosing.
import json { Json }
import time
import ./books
import ./link { Share }
import ./money { Cents }
import ./proposals
import ./receipt { Receipt }
import ./state { State }

pub data Match is Json { receipt_id: Text, entry_id: Text, cents: Cents }

// `left` counts the receipts that were looked at, and got no link.
pub data Outcome is Json { confirmed: List<Match>, left: Int }

// Links each unused receipt of the period that has an obvious match.
// If this fails, the change has to be dropped, as `database.write` does.
pub fn confirm(edit state: State, first: time.Date?, last: time.Date?) -> Outcome {
  receipts = state.unused_between(first, last)
  matches = matches_for(state, receipts)
  for Match { receipt_id, entry_id, cents } in matches {
    _ = books.confirm(edit state, receipt_id, [Share { entry_id, cents }])
  }

  Outcome { confirmed: matches, left: receipts.size - matches.size }
}

// Returns the matches in the order of their receipts.
fn matches_for(state: State, receipts: [(Text, Receipt)]) -> List<Match> {
  var matches = List<Match>(), claims = Map<Text, Int>()
  shares = proposals.only_exact(state, receipts.map(((_, receipt)) => receipt))
  for at, (receipt_id, receipt) in receipts {
    if receipt.links.size >= books.max_links { continue }
    Share { entry_id, cents } = shares[at] else continue
    matches.push(Match { receipt_id, entry_id, cents })
    claims.increment(entry_id)
  }

  // An exact match takes all that's left of its entry, so of two, a person has to choose one.
  matches.filter(it => claims[it.entry_id] == 1)
}
