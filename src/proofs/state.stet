// A sum over the table of receipts can be taken over a list of their ids.
part of state

pub spec fn State.support_from(self, id: Text, entry_id: Str) -> Int {
  if @receipts.row(id) is some(receipt) { receipt.cents_for(entry_id) } else { 0 }
}

proof fn support_is_from(state: State, ids: [Text], entry_id: Str) {
  require ids.all_distinct(id => id)
  require every id: Text { ids.has(id) or state.support_from(id, entry_id) == 0 }
  claim state.support(entry_id) == ids.sum(id => state.support_from(id, entry_id))

  rows = state.receipts.contents()
  prove every id: Text {
    cents_in(rows, id, entry_id) == state.support_from(id, entry_id)
  }

  sum_by_ids(rows, ids, entry_id)
}

spec fn cents_in(rows: SpecMap<Text, Receipt>, id: Text, entry_id: Str) -> Int {
  if rows.get(id) is some(receipt) { receipt.cents_for(entry_id) } else { 0 }
}

proof fn sum_by_ids(rows: SpecMap<Text, Receipt>, ids: [Text], entry_id: Str) {
  require ids.all_distinct(id => id)
  require every id: Text { ids.has(id) or cents_in(rows, id, entry_id) == 0 }
  decreases ids.size
  claim rows.entry_list().sum(row => row.value.cents_for(entry_id))
    == ids.sum(id => cents_in(rows, id, entry_id))

  if ids.last() is some(last) {
    (rest, others) = (ids[..ids.size - 1], rows.without(last))
    sum_by_ids(others, rest, entry_id)

    // The other ids' rows are as they were.
    prove every id in rest {
      cents_in(others, id, entry_id) == cents_in(rows, id, entry_id)
    }

    // Taking out one row leaves the others' sum alone. Without these steps, the search is slow.
    prove rest.sum(id => cents_in(others, id, entry_id))
      == rest.sum(id => cents_in(rows, id, entry_id))
  } else {
    // With no ids left, no row has anything for the entry.
    prove every row in rows.entry_list() {
      cents_in(rows, row.key, entry_id) == row.value.cents_for(entry_id)
    }
  }
}
