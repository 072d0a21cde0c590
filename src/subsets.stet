// Finds the charges that add up to a total.
import ./money { Cents }

// The search tries every subset, so each amount more doubles its time.
pub const max_amounts = 16

// Returns up to `limit` sets of two or more positions whose amounts add up to exactly `total`. The
// smallest sets come first, and then those that end earliest.
pub fn adding_up_to(total: Int, amounts: [Cents], limit: Size) -> List<List<Size>> {
  require amounts.size <= max_amounts

  // The bits of a position in `sums` say which amounts are in that sum.
  var sums: List<Int> = [0]
  for amount in amounts {
    for mask in 0..sums.size { sums.push(sums[mask] + amount) }
  }

  var masks = List<u32>()
  for mask, sum in sums {
    if sum == total and u32(mask).count_ones() >= 2 { masks.push(u32(mask)) }
  }

  masks.sort_by_int(mask => mask.count_ones())
  masks.first_items(limit).map(mask => positions(mask))
}

fn positions(mask: u32) -> List<Size> {
  var found = List<Size>()
  for at in 0..max_amounts {
    if ((mask >> at) & 1) == 1 { found.push(at) }
  }

  found
}
