const moved = Distance { date: true }
const repriced = Distance { amount: :changed }
const refiled = Distance { accounts: true, notes: true }

test clear_best {
  []                                         => none
  [moved]                                    => 0
  [moved, moved]                             => none
  [moved, repriced]                          => none
  [moved, repriced, refiled]                 => 2
  [Distance { ..moved, notes: true }, moved] => 1
  [Distance { ..repriced, accounts: true }, moved] => none
  [Distance { payee: :replaced }, Distance { payee: :respelled }] => 1
}

test "the clear best is the only one that's unbeaten" (distances: List<Distance>) {
  left = distances.filter(distance => unbeaten(distances).has(distance))
  expect clear_best(distances).map(at => distances[at])
    == if left.size == 1 { left.first() } else { none }
}
