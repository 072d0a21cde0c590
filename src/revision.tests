import time
import ./ledger { Posting }

fn entry(day: Int, payee: Str, cents: Int, account: Str = "Food", note: Str = "") -> Entry {
  date = time.Date.of(2027, 1, day) else panic("that's a date")
  Entry { date, payee, cents, postings: [Posting { account, amount: "" }], notes: [note] }
}

// Describes what becomes of the first of the old entries.
fn outcome(old_entries: [Entry], new_entries: [Entry]) -> Text {
  (before, after) = (ledger.identify(old_entries), ledger.identify(new_entries))
  departure =
    compare(before, after, NonSpending()).departures.get(before.keys()[0]) else return "stays"
  match departure.fate {
    :edited(successor) => describe(after[successor.entry_id])
    :split(parts) => parts.map(part => describe(after[part.entry_id])).join(" + ")
    :unclear(reason) => reason.name
  }
}

fn describe(it: Entry) -> Text { "{it.date.day} {it.payee} {it.cents}" }

const shop = entry(10, "Shop", 5000)

test "an entry is followed through an edit" {
  expect outcome([shop], [entry(10, "Shop", 5000, "Home", "a note")]) == "10 Shop 5000"
  expect outcome([shop], [entry(15, "SHOP #4 LEEDS", 5000)]) == "15 SHOP #4 LEEDS 5000"
  expect outcome([shop], [entry(5, "Shop", 5000)]) == "5 Shop 5000"
  expect outcome([shop], [entry(10, "Shop", 5500)]) == "10 Shop 5500"
  expect outcome([shop], [entry(10, "Hardware", 5000, "Home")]) == "10 Hardware 5000"
}

test "another purchase isn't taken for an edit" {
  expect outcome([shop], [entry(16, "Shop", 5000), entry(4, "Shop", 5000)]) == "missing"
  expect outcome([shop], [entry(11, "Shop", 5500)]) == "missing"
  expect outcome([shop], [entry(11, "Cafe", 5000), entry(10, "Cafe", 400)]) == "missing"

  // This one was there already.
  next_day = entry(11, "Shop", 5000)
  expect outcome([shop, next_day], [next_day]) == "missing"
  expect outcome([shop], [next_day, shop]) == "stays"
}

test "two equally good successors are a tie" {
  (before, after, dearer) =
    (entry(9, "Shop", 5000), entry(12, "Shop", 5000), entry(10, "Shop", 5500))
  expect outcome([shop], [before, after]) == "ambiguous"
  expect outcome([shop], [after, after]) == "ambiguous"
  expect outcome([shop], [after, dearer]) == "ambiguous"
  expect outcome([shop], [after, dearer, entry(10, "Shop", 5000, "Home")]) == "10 Shop 5000"
}

test "a successor goes to the entry with the better claim, or to neither" {
  (other, refiled) = (entry(12, "Shop", 5000), entry(12, "Shop", 5000, "Home"))
  expect outcome([shop, other], [refiled]) == "ambiguous"
  expect outcome([other, shop], [refiled]) == "12 Shop 5000"
  expect outcome([shop, other], [entry(11, "Shop", 5000)]) == "ambiguous"
}

test "an entry that's left waiting keeps its claim to a second-best successor" {
  // One of the twins was refiled, and the first entry was deleted.
  (deleted, twin) = (entry(10, "Cafe", 400, "Work"), entry(12, "Cafe", 400))
  expect outcome([deleted, twin, twin], [twin, entry(12, "Cafe", 400, "Work")]) == "ambiguous"

  // One of the twins was split.
  like_a_part = entry(14, "Shop online", 2000, "Home")
  expect outcome([like_a_part, shop, shop], [shop, large_part, small_part]) == "ambiguous"
}

test "renaming a payee everywhere keeps each day's entry apart" {
  days = [10, 8, 9, 11, 12]
  renamed = days.map(day => entry(day, "Cafe Roma", 400))
  expect outcome(days.map(day => entry(day, "Cafe", 400)), renamed) == "10 Cafe Roma 400"
}

test "notes tell apart entries that were edited alike" {
  old_entries = [entry(10, "Cafe", 400, "Food", "Ann"), entry(10, "Cafe", 400, "Food", "Bo")]
  new_entries = [entry(11, "Cafe", 400, "Food", "Bo"), entry(12, "Cafe", 400, "Food", "Ann")]
  expect outcome(old_entries, new_entries) == "12 Cafe 400"
}

test "entries that are exactly alike stay until one of them goes" {
  expect outcome([shop, shop], [shop, shop, shop]) == "stays"
  expect outcome([shop, shop], [shop]) == "ambiguous"
  expect outcome([shop, shop], [shop, entry(10, "Shop", 5500)]) == "ambiguous"
}

const large_part = entry(10, "Shop", 3000)
const small_part = entry(13, "Shop online", 2000, "Home")

test "an entry is followed into parts that add up to it exactly" {
  expect outcome([shop], [small_part, entry(11, "Shop", 700), large_part])
    == "10 Shop 3000 + 13 Shop online 2000"
  half = entry(10, "Shop", 2500)
  expect outcome([shop], [half, half]) == "10 Shop 2500 + 10 Shop 2500"
  expect outcome([shop], [half, entry(10, "Shop", 2501)]) == "ambiguous"
  expect outcome([shop], [entry(11, "Shop", 3000), entry(11, "Cafe", 2000)]) == "missing"
}

test "a split that has a rival is a tie" {
  rival = each(entry(11, "Shop", 2000), entry(12, "Shop", 5000), entry(10, "Shop", 5500))
  expect outcome([shop], [large_part, small_part, rival]) == "ambiguous"
}

test "a split is a tie if another entry may have become one of its parts" {
  expect outcome([shop, entry(13, "Shop", 2000)], [large_part, small_part]) == "ambiguous"
}

test "amounts that happen to add up don't disturb a renaming" {
  old_entries = [shop, large_part, entry(11, "Shop", 2000)]
  renamed = old_entries.map(it => Entry { ..it, payee: "The Shop" })
  expect outcome(old_entries, renamed) == "10 The Shop 5000"
  expect outcome(old_entries.reversed(), renamed) == "11 The Shop 2000"
}

test "with too many possible parts to search, nothing is assumed" {
  small = List.filled_by(11, i => entry(11, "Shop", i + 1))
  expect outcome([shop], small[1..] + [large_part, small_part])
    == "10 Shop 3000 + 13 Shop online 2000"
  expect outcome([shop], small + [large_part, small_part]) == "ambiguous"
}

// How often a name has each of two words, and each of three numbers.
type Few = Int where 0 <= it <= 2
data DrawnName { words: [Few; 2], numbers: [Few; 3] }

fn DrawnName.text(self, gap: Str) -> Text {
  words = "shop{gap}" + "m{gap}".repeat(@words[0]) + "h{gap}".repeat(@words[1])
  numbers = ["1", "11", "١٢"]
  words + List.filled_by(3, i => "{numbers[i]}{gap}".repeat(@numbers[i])).join("")
}

fn has_all_or_is_within(a: [Few], b: [Few]) -> Bool {
  (every i in 0..a.size { a[i] <= b[i] }) or every i in 0..a.size { b[i] <= a[i] }
}

test "an edit or a split keeps its payee only if one name has all the words, and one the numbers" (
  a: DrawnName,
  b: DrawnName,
) {
  (was, payee) = (entry(10, a.text(" "), 5000), b.text("&").upper_ascii())
  is_kept = has_all_or_is_within(a.words, b.words) and has_all_or_is_within(a.numbers, b.numbers)
  became: List<Entry> = each(
    [entry(11, payee, 5000)],
    [entry(10, payee, 9000)],
    [entry(11, payee, 3000), entry(12, payee, 2000)],
  )
  followed = became.map(it => describe(it)).join(" + ")
  expect outcome([was], became) == if is_kept { followed } else { "missing" }
}
