// A waiver excuses part of one entry, as when its receipt is lost.
import ./link { Link }
import ./note { Note }

// It holds on to its entry by a link, so that uploads treat the two alike.
pub data Waiver { link: Link, note: Note }

pub fn cents_of(waiver: Waiver) -> Int { waiver.link.cents }
