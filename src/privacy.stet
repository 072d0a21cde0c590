// Proves that asking about a receipt tells a family member nothing about the ledger, or about
// anyone else's receipts. Nothing calls this code.
import error
import ./access { Role }
import ./receipt { Details, Receipt, Upload }
import ./receipt_routes
import ./state { State }
import ./views { ReceiptView }

type Outcome<T> = replied(T) | refused(error.Error)

fn outcome<T>(f: fn() -> T fails error.Error) -> Outcome<T> {
  :replied(f() catch refusal { return :refused(refusal) })
}

// The two states may differ in every other way: their ledgers, whether someone else has a receipt
// with this id, and which entries the member's own is linked to.
pub fn hidden_data_changes_no_reply(
  one: State,
  other: State,
  member_id: Str,
  id: Str,
) -> ProofOnly<Bool> fails nothing {
  claim result

  if not look_alike(own(one, member_id, id), own(other, member_id, id)) { return proof_only(true) }
  (first, second) = (replies(one, member_id, id), replies(other, member_id, id))
  proof_only(identical(first, second))
}

// Returns the receipt's view, its file, and whether it may be corrected or deleted.
fn replies(
  state: State,
  member_id: Str,
  id: Str,
) -> (Outcome<ReceiptView>, Outcome<Upload>, Outcome<Details>) {
  level = Role.family.level
  (
    outcome(() => receipt_routes.shown(state, level, member_id, id)),
    outcome(() => access.receipt_to_read(state, level, member_id, id).upload),
    outcome(() => access.receipt_to_change(state, level, member_id, id).details),
  )
}

// This doesn't call `access.may_see`, or a slip there would change the rule along with the code.
fn own(state: State, member_id: Str, id: Str) -> Receipt? {
  receipt = try state.receipts.get(id)
  if receipt.upload.member_id == member_id { receipt } else { none }
}

// A member may know what they uploaded, and how much of it is assigned.
fn look_alike(one: Receipt?, other: Receipt?) -> Bool {
  match (one, other) {
    (some(a), some(b)) => a.upload == b.upload
      and a.details == b.details
      and a.links.sum(link => link.cents) == b.links.sum(link => link.cents)
    (none, none) => true
    else => false
  }
}
