// Finds the charges that add up to a total.
part proofs/subsets

import ./money { Cents }

// The search tries every subset, so each amount more doubles its time.
pub const max_amounts = 16

// Returns up to `limit` sets of two or more positions whose amounts add up to exactly `total`. The
// smallest sets come first, and then those that end earliest.
pub fn adding_up_to(total: Int, amounts: [Cents], limit: Size) -> List<List<Size>> {
  require amounts.size <= max_amounts
  claim every set in result { adds_up(set, amounts, total) }

  // Unless the limit is reached, no set is missed.
  claim every set: List<Size> {
    if result.size < limit and adds_up(set, amounts, total) and set.size >= 2 {
      any found in result { has_same_members(found, set) }
    }
  }

  sums = subset_sums(amounts)
  var masks = List<u32>()
  for mask, sum in sums {
    invariant every earlier: u32 {
      if earlier < mask and sums[earlier] == total and earlier.count_ones() >= 2 {
        masks.has(earlier)
      }
    }

    if sum == total and u32(mask).count_ones() >= 2 { masks.push(u32(mask)) }
  }

  masks.sort_by_int(mask => mask.count_ones())
  sets = masks.first_items(limit).map(mask => positions(mask))
  prove every mask in masks { adds_up(members(mask, 16), amounts, total) } by {
    members_add_up(amounts, mask)
  }

  prove every set: List<Size> {
    if sets.size < limit and adds_up(set, amounts, total) and set.size >= 2 {
      any found in sets { has_same_members(found, set) }
    }
  } by {
    mask_of_set(amounts, set)
    prove masks.has(mask_of(set))
    prove sets.has(members(mask_of(set), 16))
  }

  sets
}

// `set` has different positions in `amounts`, and what's at them adds up to `total`.
pub spec fn adds_up(set: [Size], amounts: [Cents], total: Int) -> Bool {
  set.all_distinct(at => at)
    and set.all(at => at < amounts.size)
    and set.sum(at => amounts.get(at) else 0) == total
}

pub spec fn has_same_members(a: [Size], b: [Size]) -> Bool {
  a.all(at => b.has(at)) and b.all(at => a.has(at))
}

// The bits of a position in the result say which amounts are in that sum.
fn subset_sums(amounts: [Cents]) -> List<Int> {
  require amounts.size <= max_amounts
  claim result.size == 1 << amounts.size
  claim every mask: u32 {
    if mask < result.size { result[mask] == sum_of(amounts, mask, amounts.size) }
  }

  var sums: List<Int> = [0]
  for at, amount in amounts {
    invariant sums.size == 1 << at
    invariant every mask: u32 {
      if mask < sums.size { sums[mask] == sum_of(amounts, mask, at) }
    }

    spec lower = sums
    for mask in 0..sums.size {
      invariant sums == lower + lower[..mask].map(sum => sum + amount)

      sums.push(sums[mask] + amount)
    }

    prove every mask: u32 {
      if mask < sums.size { sums[mask] == sum_of(amounts, mask, at + 1) }
    } by {
      one_more_amount(amounts, mask, at)
    }
  }

  sums
}

fn positions(mask: u32) -> List<Size> {
  claim result == members(mask, max_amounts)

  var found = List<Size>()
  for at in 0..max_amounts {
    if ((mask >> at) & 1) == 1 { found.push(at) }
  }

  found
}
