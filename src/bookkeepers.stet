// Removes a bookkeeper as the server starts. No route can, or whoever stole one bookkeeper's login
// could remove the rest.
import logging
import server/members { Member }
import server/rules
import ./access { Role }
import ./state { database }

// Their receipts and all links stay, because they're the household's records.
pub fn remove(name: Str) {
  is_removed = database.change(rules.no_caller(), (_, tx) => {
    member = tx.members.by_name(name) else return false
    if not may_remove(member, tx.members.list().items) { return false }
    members.remove_account(edit tx, member.id, members.allowed_by_app(), database)
    true
  })

  if is_removed {
    logging.info("removed a bookkeeper", [("name", "{name}")])
  } else {
    logging.warn(
      "REMOVE_BOOKKEEPER removed nobody, since it has to name one of several bookkeepers",
      [("name", "{name}")],
    )
  }
}

fn may_remove(member: Member, everyone: [Member]) -> Bool {
  // The household always has a bookkeeper.
  claim if result {
    everyone.filter(it => it.id != member.id).any(it => Role.of_level(it.role) == :bookkeeper)
  }

  level = Role.bookkeeper.level
  member.role == level and everyone.any(other => other.role == level and other.id != member.id)
}
