// Finds `exact` matches among many purchases or charges at once. Asking `matching.propose` takes
// minutes for 1,000 receipts. The two have to agree.
import ./matching { Purchase }
import ./name { Directory, Name }

// It's sorted by cents and then by day, so the items that may match one thing are together. A
// charge is given as a Purchase too, with its payee and its unsupported cents.
pub type Index {
  positions: List<Size>,  // where each was in the list that was given
  keys: List<(Int, Int)>,
  merchants: List<Text>,
  directory: Directory,
}

pub fn Index.new(items: [Purchase]) -> Index {
  keys = items.map(it => (Int(it.cents), it.date.day_number()))
  positions = List.filled_by<Size>(items.size, at => at).sorted_by(at => keys[at])
  merchants = positions.map(at => items[at].merchant)
  directory = Directory(merchants.map(it => Name(it)))
  Index { keys: positions.map(at => keys[at]), positions, merchants, directory }
}

// In an index of purchases, visits the position of each that this charge is an exact match for.
pub fn Index.each_purchase_for(self, charge: Purchase, visit: fn(Size)) {
  @each_match(charge, matching.days_after, matching.days_before, visit)
}

// In an index of charges, visits the position of each that's an exact match for this purchase.
pub fn Index.each_charge_for(self, purchase: Purchase, visit: fn(Size)) {
  @each_match(purchase, matching.days_before, matching.days_after, visit)
}

fn Index.each_match(self, other: Purchase, days_before: Int, days_after: Int, visit: fn(Size)) {
  day = other.date.day_number()
  start = @keys.partition_point(key => key < (other.cents, day - days_before))
  end = @keys.partition_point(key => key <= (other.cents, day + days_after))
  if start == end { return }

  for i, resembles in @directory.resembling(Name(other.merchant), start, end) {
    if resembles or @merchants[start + i] == other.merchant { visit(@positions[start + i]) }
  }
}
