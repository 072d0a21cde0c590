// Masks and the sets of positions that they stand for. There are at most 16 positions.
part of subsets

spec fn has_bit(mask: u32, at: Int) -> Bool { 0 <= at < 16 and ((mask >> at) & 1) == 1 }

spec fn members(mask: u32, end: Int) -> [Size] {
  claim every at: Size { result.has(at) == (at < end and has_bit(mask, at)) }
  claim every at in result { at < end and has_bit(mask, at) }
  claim result.all_distinct(at => at)

  if end <= 0 { return [] }
  if has_bit(mask, end - 1) { members(mask, end - 1) + [end - 1] } else { members(mask, end - 1) }
}

spec fn sum_of(amounts: [Cents], mask: u32, end: Int) -> Int {
  if end <= 0 { return 0 }
  sum_of(amounts, mask, end - 1)
    + if has_bit(mask, end - 1) { amounts.get(end - 1) else 0 } else { 0 }
}

spec fn bit(at: Int) -> u32 {
  if 0 <= at < 16 { u32(1) << at } else { 0 }
}

spec fn mask_of(set: [Size]) -> u32 {
  last = set.last() else return 0
  mask_of(set[..set.size - 1]) | bit(last)
}

proof fn setting_a_bit(mask: u32, at: Int, other: Int) {
  require 0 <= at < 16
  claim has_bit(mask | bit(at), other) == (other == at or has_bit(mask, other))
}

proof fn sum_with_a_bit(amounts: [Cents], mask: u32, at: Int, end: Int) {
  require 0 <= at < 16, not has_bit(mask, at)
  claim sum_of(amounts, mask | bit(at), end)
    == sum_of(amounts, mask, end) + if at < end { amounts.get(at) else 0 } else { 0 }

  if end > 0 {
    sum_with_a_bit(amounts, mask, at, end - 1)
    setting_a_bit(mask, at, end - 1)
  }
}

proof fn one_more_amount(amounts: [Cents], mask: u32, at: Int) {
  require 0 <= at < amounts.size <= 16, mask < 1 << (at + 1)
  claim if mask < 1 << at { sum_of(amounts, mask, at + 1) == sum_of(amounts, mask, at) }
  claim if mask >= 1 << at {
    sum_of(amounts, mask, at + 1) == sum_of(amounts, u32(mask - (1 << at)), at) + amounts[at]
  }

  if mask >= 1 << at {
    lower = u32(mask - (1 << at))
    prove (lower | bit(at)) == mask by bits
    sum_with_a_bit(amounts, lower, at, at + 1)
  }
}

proof fn members_sum(amounts: [Cents], mask: u32, end: Int) {
  claim members(mask, end).sum(at => amounts.get(at) else 0)
    == sum_of(amounts, mask, min(end, amounts.size))

  if end > 0 { members_sum(amounts, mask, end - 1) }
}

proof fn members_add_up(amounts: [Cents], mask: u32) {
  require amounts.size <= 16, mask < 1 << amounts.size
  claim adds_up(members(mask, 16), amounts, sum_of(amounts, mask, amounts.size))

  members_sum(amounts, mask, 16)
  prove every at in amounts.size..16 { not has_bit(mask, at) }
}

proof fn counts_two(mask: u32, a: Int, b: Int) {
  require has_bit(mask, a), has_bit(mask, b), a != b
  claim mask.count_ones() >= 2 by bits
}

proof fn stays_below(mask: u32, at: Int, size: Int) {
  require 0 <= at < size <= 16, mask < 1 << size
  claim (mask | bit(at)) < 1 << size by bits
}

proof fn mask_of_set(amounts: [Cents], set: [Size]) {
  require amounts.size <= 16, set.all_distinct(at => at), set.all(at => at < amounts.size)
  claim mask_of(set) < 1 << amounts.size
  claim every at: Size { has_bit(mask_of(set), at) == set.has(at) }
  claim sum_of(amounts, mask_of(set), amounts.size) == set.sum(at => amounts.get(at) else 0)
  claim if set.size >= 2 { mask_of(set).count_ones() >= 2 }

  if set.last() is some(last) {
    rest = set[..set.size - 1]
    mask_of_set(amounts, rest)
    stays_below(mask_of(rest), last, amounts.size)
    sum_with_a_bit(amounts, mask_of(rest), last, amounts.size)
    prove every at: Size { has_bit(mask_of(set), at) == set.has(at) }

    if set.size >= 2 { counts_two(mask_of(set), set[0], last) }
  }
}
