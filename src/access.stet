// Who may do what. Handlers ask here, and don't test a caller's role themselves.
import error
import json { Json }
import ./receipt { Receipt }
import ./state { State }

// `level` is the role that server/members stores. It lets the bookkeeper, who has the highest,
// manage the others. Rights don't otherwise grow with it: see `may`.
pub table Role | level: Int {
  accountant   | 0
  family       | 1
  bookkeeper   | 2
}

pub Role is Json

pub fn Role.of_level(level: Int) -> Role? {
  match level {
    0 => :accountant
    1 => :family
    2 => :bookkeeper
    else => none
  }
}

pub type Action = add_receipt | read_books | keep_books

table may(role: Role, action: Action) -> Bool {
  :bookkeeper | _            => true
  :family     | :add_receipt => true
  :accountant | :read_books  => true
  _           | _            => false
}

pub fn allows(level: Int, action: Action) -> Bool {
  Role.of_level(level) is some(role) and may(role, action)
}

// Inside a change, pass `tx.role`, so that a proof of the rules knows it too.
pub fn permit(level: Int, action: Action) {
  claim if action == :keep_books { succeeds == (level == Role.bookkeeper.level) }
  claim if action == :read_books {
    succeeds == (level == Role.bookkeeper.level or level == Role.accountant.level)
  }

  claim if action == :add_receipt {
    succeeds == (level == Role.bookkeeper.level or level == Role.family.level)
  }

  if not allows(level, action) {
    fail error.forbidden("your role doesn't allow that", code: "not_allowed")
  }
}

// Family members see only the receipts that they uploaded.
pub fn may_see(level: Int, member_id: Str, receipt: Receipt) -> Bool {
  claim if level == Role.family.level { result == (receipt.upload.member_id == member_id) }

  allows(level, :read_books)
    or (allows(level, :add_receipt) and receipt.upload.member_id == member_id)
}

// A receipt that the member may not see gets 404, as if it didn't exist.
pub fn receipt_to_read(state: State, level: Int, member_id: Str, id: Str) -> Receipt {
  receipt = error.found(state.receipts.get(id))
  if not may_see(level, member_id, receipt) { fail error.not_found() }
  receipt
}

// Returns a receipt that the member may correct or delete. Once it has links, the books rest on it,
// so only the bookkeeper may.
pub fn receipt_to_change(state: State, level: Int, member_id: Str, id: Str) -> Receipt {
  permit(level, :add_receipt)
  receipt = receipt_to_read(state, level, member_id, id)
  if not receipt.links.is_empty() { permit(level, :keep_books) }
  receipt
}
