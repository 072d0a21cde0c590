// A link assigns part of a receipt's total to an entry. It's confirmed, or it waits for a person.
import json { Json }
import time
import ./money { Cents }

pub data Share is Json { entry_id: Text, cents: Cents }

// Why a link couldn't follow its entry.
pub type Reason =
  | missing    // Nothing in the new ledger looks like the entry.
  | ambiguous  // No successor is clearly the best, or another entry has as good a claim to it.
  | lowered    // Its successor spent less than the links assign to it.
  | split      // The entry was split, and this link was for only part of it.

// An entry as it was before an upload took it out of the ledger.
pub data FormerEntry is Json { date: time.Date, payee: Text, cents: Cents, copies: Int }

pub data Wait { reason: Reason, entry: FormerEntry }

// A link that waits keeps its cents from the receipt, but supports no entry.
pub data Link { entry_id: Text, cents: Cents, wait: Wait? = none }

pub fn Link.is_waiting(self) -> Bool { @wait is not none }

// How much it supports this entry by.
pub spec fn Link.cents_for(self, entry_id: Str) -> Int {
  if @wait is none and @entry_id == entry_id { @cents } else { 0 }
}

// Returns whether it waits only because this entry went missing. A tie needs a person even if the
// entry comes back, and so does an entry that comes back with fewer copies.
pub fn Link.is_missing(self, entry_id: Str, copies: Int) -> Bool {
  @entry_id == entry_id
    and @wait is some(wait)
    and wait.reason == :missing
    and wait.entry.copies <= copies
}

// The link is among these as it was. If its entry was missing, it may have been confirmed again,
// for the same entry and cents.
pub spec fn Link.is_kept_in(self, links: [Link]) -> Bool {
  links.has(self) or (@wait?.reason == :missing and links.has(Link { ..self, wait: none }))
}

// What became of an entry that an upload took out. A successor's Share is all that it spent.
pub type Fate = edited(Share) | split(List<Share>) | unclear(Reason)

pub data Departure { entry: FormerEntry, fate: Fate }

// Returns this departure as it is for links that add up to `supported` cents. If they no longer
// fit, a person has to say which of them gives way.
pub fn Departure.for_links(self, supported: Int) -> Departure {
  claim if @fate is :unclear(_) { result == self }
  claim if result.fate is :edited(successor) { supported <= successor.cents }
  claim result == @verdict(supported)

  if @fate is :edited(successor) and successor.cents < supported {
    return Departure { entry: @entry, fate: :unclear(:lowered) }
  }

  self
}

pub spec fn Departure.verdict(self, supported: Int) -> Departure {
  is_lowered = @fate is :edited(successor) and supported > successor.cents
  Departure { entry: @entry, fate: if is_lowered { :unclear(:lowered) } else { @fate } }
}

// Returns the links that take this one's place when its entry leaves the ledger.
pub fn Link.follow(self, departure: Departure) -> List<Link> {
  // No cent is lost or made, and a link whose entry has no clear successor waits where it was.
  claim result.sum(link => link.cents) == @cents
  claim if departure.fate is :unclear(_) {
    result.size == 1 and result[0].is_waiting() and result[0].entry_id == @entry_id
  }

  claim result == @under(departure)

  match departure.fate {
    :edited(successor) => [Link { entry_id: successor.entry_id, cents: @cents }]
    :split(parts) if parts.sum(part => part.cents) == @cents => {
      parts.map(part => Link { entry_id: part.entry_id, cents: part.cents })
    }
    :split(_) => [@waiting(:split, departure)]
    :unclear(reason) => [@waiting(reason, departure)]
  }
}

pub spec fn Link.under(self, verdict: Departure) -> [Link] {
  if verdict.fate is :edited(successor) {
    return [Link { entry_id: successor.entry_id, cents: @cents }]
  }

  if verdict.fate is :split(parts) and parts.sum(part => part.cents) == @cents {
    return parts.map(part => Link { entry_id: part.entry_id, cents: part.cents })
  }

  reason = if verdict.fate is :unclear(why) { why } else { :split }
  [Link { entry_id: @entry_id, cents: @cents, wait: Wait { reason, entry: verdict.entry } }]
}

// What it becomes in an upload that has these verdicts.
pub spec fn Link.carried(self, verdicts: Map<Text, Departure>) -> [Link] {
  if @wait is none and verdicts.get(@entry_id) is some(verdict) { @under(verdict) } else { [self] }
}

fn Link.waiting(self, reason: Reason, departure: Departure) -> Link {
  Link { ..self, wait: Wait { reason, entry: departure.entry } }
}
