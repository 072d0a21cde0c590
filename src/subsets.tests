expect adding_up_to(50, [10, 15, 25, 50, 40], 9) == [[0, 4], [0, 1, 2]]
expect adding_up_to(50, [25, 25, 25], 2) == [[0, 1], [0, 2]]
expect adding_up_to(50, [], 2).is_empty()
expect adding_up_to(16, List<Cents>.filled(16, 1), 2).map(set => set.size) == [16]

fn count_subsets(total: Int, amounts: [Cents]) -> Int {
  first = amounts.first() else return if total == 0 { 1 } else { 0 }
  count_subsets(total, amounts[1..]) + count_subsets(total - first, amounts[1..])
}

type Small = Int where 1 <= it <= 9

test "every set is found once, and adds up" (total: Small, drawn: List<Small>) {
  amounts: List<Cents> = drawn.first_items(8).map(amount => Cents(amount))
  sets = adding_up_to(total, amounts, 256)
  expect sets.all(set => set.sum(at => amounts[at]) == total) and Set.of(sets).size == sets.size
  expect sets.size == count_subsets(total, amounts) - amounts.count(amount => amount == total)
}
