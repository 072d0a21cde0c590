// A standing rule that some spending needs no receipt.
import json { Json }
import ./money { Cents }
import ./note { Note }

pub type Pattern = Text where not it.is_blank()
pub type Percent = Int where 1 <= it <= 100

// It applies to each entry that meets all of the conditions that it has.
pub data Exemption {
  note: Note,
  account: Pattern? = none,
  payee: Pattern? = none,
  up_to_cents: Cents? = none,
  tip_percent: Percent? = none,
}

pub Exemption is Json

pub fn Exemption.has_condition(self) -> Bool { self != Exemption { note: @note } }

// Whether an entry that spent this much, with this much supported, meets the conditions on those.
pub fn Exemption.allows_amounts(self, spent: Int, supported: Int) -> Bool {
  if @up_to_cents is some(most) and spent > most { return false }
  if @tip_percent is some(percent) {
    100 * (spent - supported) <= percent * supported
  } else {
    true
  }
}
