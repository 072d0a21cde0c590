// A receipt: its file, what its uploader says is on it, and the entries that it's assigned to.
import json { Json }
import time
import server/attachments
import server/store
import ./link { Departure, Link, Share }
import ./money { Cents }

pub type Merchant = Text where not it.is_blank() and it.char_count() <= 200

pub data Details { date: time.Date, merchant: Merchant, total_cents: Cents }
pub Details is Json

pub data Upload { member_id: Text, file: attachments.File, media_type: Text }

pub type Receipt {
  pub readonly upload: Upload,
  pub readonly details: Details,
  pub readonly links: List<Link> = [],
}
  // The amounts assigned from a receipt never exceed its total.
  claim @links.sum(link => link.cents) <= @details.total_cents

pub Receipt is store.Row
pub Receipt is Equal

pub fn Receipt.new(take upload: Upload, take details: Details) -> Receipt {
  Receipt { upload, details }
}

// This includes the links that wait.
pub fn Receipt.assigned_cents(self) -> Int { @links.sum(link => link.cents) }

pub fn Receipt.unassigned_cents(self) -> Int { @details.total_cents - @assigned_cents() }

// How much of it supports this entry.
pub spec fn Receipt.cents_for(self, entry_id: Str) -> Int {
  @links.sum(link => link.cents_for(entry_id))
}

pub fn Receipt.confirmed_cents(self, entry_id: Str) -> Int {
  claim result == @cents_for(entry_id)

  @links.sum(link => if link.entry_id == entry_id and not link.is_waiting() {
    link.cents
  } else {
    0
  })
}

pub fn Receipt.is_confirmed_for(self, entry_id: Str) -> Bool {
  @links.any(link => link.entry_id == entry_id and not link.is_waiting())
}

// Returns false if the new total is less than what's been assigned.
pub fn Receipt.correct(edit self, take details: Details) -> Bool {
  claim result == (@links.sum(link => link.cents) <= (old details).total_cents)

  if details.total_cents < @assigned_cents() { return false }
  @details = details
  true
}

// Adds a confirmed link. Returns false if the receipt hasn't that much left.
pub fn Receipt.assign(edit self, share: Share) -> Bool {
  claim result == ((old @links).sum(link => link.cents) + share.cents <= @details.total_cents)
  claim @links
    == if result {
      old @links + [Link { entry_id: share.entry_id, cents: share.cents }]
    } else {
      old @links
    }

  if share.cents > @unassigned_cents() { return false }
  @links.push(Link { entry_id: share.entry_id, cents: share.cents })
  true
}

// Removes its confirmed link to an entry, or the links that wait since that entry left. Returns
// false if there were none.
pub fn Receipt.unlink(edit self, entry_id: Str, waiting: Bool) -> Bool {
  claim every other: Text { @cents_for(other) <= (old self).cents_for(other) }

  // No other link is lost.
  claim every link in old @links {
    @links.has(link) or (link.entry_id == entry_id and link.is_waiting() == waiting)
  }

  count = @links.size
  @links.retain(link => link.entry_id != entry_id or link.is_waiting() != waiting)
  @links.size < count
}

// Brings its confirmed links up to date with a new ledger.
pub fn Receipt.follow(edit self, departures: Map<Text, Departure>) {
  claim @links.sum(link => link.cents) == (old @links).sum(link => link.cents)
  claim @details == old @details and @upload == old @upload

  claim @links == (old @links).flat_map(link => link.carried(departures))

  // Editing some entries never disturbs a link to another, or one that already waits.
  claim every link in old @links {
    if link.is_waiting() or not departures.has(link.entry_id) { @links.has(link) }
  }

  // A link whose entry has no clear successor waits, with all of its cents.
  claim every link in old @links {
    if departures.get(link.entry_id)?.fate is some(:unclear(_)) { has_waiting(@links, link) }
  }

  var links = List<Link>()
  for link in @links {
    if not link.is_waiting() and departures.get(link.entry_id) is some(departure) {
      links.append(link.follow(departure))
    } else {
      links.push(link)
    }
  }

  @links = links
}

pub spec fn has_waiting(links: [Link], was: Link) -> Bool {
  any link in links {
    link.is_waiting() and link.entry_id == was.entry_id and link.cents == was.cents
  }
}

// Confirms again its link to an entry that went missing and is back, if it fits in `room` cents.
// Returns the cents that it took.
pub fn Receipt.resume(edit self, entry_id: Str, copies: Int, room: Int) -> Int {
  claim result == 0 or 0 < result <= room
  claim every other: Text {
    @cents_for(other) == (old self).cents_for(other) + if other == entry_id { result } else { 0 }
  }

  claim @links.sum(link => link.cents) == (old @links).sum(link => link.cents)
  claim @details == old @details and @upload == old @upload

  // Only a link whose entry went missing can change, so a tie is left for a person.
  claim every link in old @links { link.is_kept_in(@links) }
  claim every link in old @links {
    @links.has(link)
      or (link.is_missing(entry_id, copies) and @links.has(Link { entry_id, cents: link.cents }))
  }

  if @is_confirmed_for(entry_id) { return 0 }
  at = @find_missing(entry_id, copies, room) else return 0
  @confirm_waiting(at, entry_id)
}

// Returns the position of its first link that's missing this entry, and fits in `room` cents.
pub fn Receipt.find_missing(self, entry_id: Str, copies: Int, room: Int) -> Size? {
  @links.find_where(link => link.is_missing(entry_id, copies) and link.cents <= room)
}

// Confirms the link at this position for the entry, and returns its cents.
pub fn Receipt.confirm_waiting(edit self, at: Size, entry_id: Str) -> Int {
  require at < @links.size and @links[at].is_waiting()

  @links[at] = Link { entry_id, cents: @links[at].cents }
  @links[at].cents
}
