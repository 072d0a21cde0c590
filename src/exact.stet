// Finds `exact` matches among many purchases or charges at once. Asking `matching.propose` takes
// minutes for 1,000 receipts. The two have to agree.
import ./matching { Charge, Purchase, days_after, days_before }
import ./name { Name }
import ./name_directory { Directory }

// A charge may be further after its purchase than before it, so each side has a type of its own.
pub type PurchaseIndex { index: Index }
pub type ChargeIndex { index: Index }

pub fn PurchaseIndex.new(purchases: [Purchase]) -> PurchaseIndex {
  keys = purchases.map(it => (Int(it.cents), Int(it.date.day_number())))
  PurchaseIndex { index: Index(keys, at => purchases[at].merchant) }
}

pub fn ChargeIndex.new(charges: [Charge]) -> ChargeIndex {
  keys = charges.map(it => (Int(it.unsupported_cents), Int(it.date.day_number())))
  ChargeIndex { index: Index(keys, at => charges[at].payee) }
}

// Visits the position of each purchase that this charge is an exact match for.
pub fn PurchaseIndex.each_match(self, charge: Charge, visit: fn(Size)) {
  (cents, day) = (charge.unsupported_cents, charge.date.day_number())
  @index.each_between((cents, day - days_after), (cents, day + days_before), charge.payee, visit)
}

// Visits the position of each charge that's an exact match for this purchase.
pub fn ChargeIndex.each_match(self, purchase: Purchase, visit: fn(Size)) {
  (cents, day) = (purchase.cents, purchase.date.day_number())
  @index.each_between(
    (cents, day - days_before),
    (cents, day + days_after),
    purchase.merchant,
    visit,
  )
}

// An item's cents and its day number.
type SortKey = (Int, Int)

// It's sorted by key, so the items that may match one thing are together.
type Index {
  positions: List<Size>,  // where each was in the list that was given
  keys: List<SortKey>,
  names: List<Text>,
  directory: Directory,
}

fn Index.new(keys: [SortKey], name_at: fn(Size) -> Text) -> Index {
  positions = List.filled_by<Size>(keys.size, at => at).sorted_by(at => keys[at])
  names = positions.map(at => name_at(at))
  directory = Directory(names.map(it => Name(it)))
  Index { keys: positions.map(at => keys[at]), positions, names, directory }
}

// Visits the position of each item from `first` through `last` whose name matches this one.
fn Index.each_between(self, first: SortKey, last: SortKey, name: Str, visit: fn(Size)) {
  start = @keys.partition_point(key => key < first)
  end = @keys.partition_point(key => key <= last)
  if start == end { return }

  for i, resembles in @directory.resembling(Name(name), start, end) {
    // A name with no words, such as "76", matches only by its text.
    if resembles or @names[start + i] == name { visit(@positions[start + i]) }
  }
}
