// Compares the names of merchants, which a receipt, a bank and a bookkeeper each spell their own
// way.
import ./folding

// `words` and `numbers` are sorted, with their repeats, and joined by spaces, since lists of short
// texts would take many times the memory. `letters` is the words run together, as they were
// written. `mask` has a bit for each word, which tells most names apart without comparing any text.
pub type Name { words: Text, numbers: Text, pub readonly letters: Text, mask: u64 }

// Case, accents, strokes and punctuation are dropped, so "JOE'S CAFÉ #12" is "joes cafe", with the
// number 12.
pub fn Name.new(text: Str) -> Name {
  (plain, digits) = folding.for_name(text)
  words = plain.words().list()
  var mask: u64 = 0
  for word in words { mask |= u64(1) << (word.bytes.sum(byte => Int(byte)) % 64) }
  numbers = digits.words().list().sorted().join(" ")
  Name { words: words.sorted().join(" "), numbers, letters: words.join(""), mask }
}

// A name with no words, such as the filling station "76", neither resembles nor respells any other,
// or even itself. So callers also test whether the two texts are equal.

// This is enough for a proposal. It overlooks numbers and repeated words.
pub fn Name.resembles(self, other: Name) -> Bool { @agrees_in_words(other, counts_repeats: false) }

// This moves a link with nobody looking, so "H&M" isn't "M&M", and "Check 102" isn't "Check 101".
pub fn Name.is_respelling_of(self, other: Name) -> Bool {
  @agrees_in_words(other, counts_repeats: true)
    and (has_all(@numbers, other.numbers, counts_repeats: true)
      or has_all(other.numbers, @numbers, counts_repeats: true))
}

// One shared word isn't enough, or "City Bakery" would resemble "City Parking".
fn Name.agrees_in_words(self, other: Name, counts_repeats: Bool) -> Bool {
  if @words.is_empty() or other.words.is_empty() { return false }
  @letters == other.letters
    or ((other.mask & ~@mask) == 0 and has_all(@words, other.words, counts_repeats))
    or ((@mask & ~other.mask) == 0 and has_all(other.words, @words, counts_repeats))
}

// An upload may compare a hundred million pairs. Both lists are sorted, so this takes one pass, and
// stops at the first word that's missing.
fn has_all(words: Str, wanted: Str, counts_repeats: Bool) -> Bool {
  if counts_repeats and wanted.size > words.size { return false }
  var rest = words
  for word in wanted.words() {
    loop {
      (first, after) = rest.cut(' ')
      if first == word {
        if counts_repeats { rest = after else "" }
        break
      }

      if first > word { return false }
      rest = after else return false
    }
  }

  true
}

pub fn Name.distinct_words(self) -> List<Str> {
  var words = @words.words().list()
  words.dedup()
  words
}
