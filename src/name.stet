// Compares the names of merchants, which a receipt, a bank and a bookkeeper each spell their own
// way.
import unicode

// `words` is sorted and has no repeats. `letters` is the words run together, as they were written.
// `mask` has a bit for each word, which tells most names apart without comparing any text.
pub type Name { words: List<Text>, letters: Text, mask: u64 }

// Case, accents, digits and punctuation are dropped, so "JOE'S CAFÉ #12" is "joes cafe".
pub fn Name.new(text: Str) -> Name {
  var plain = ""
  for c in unicode.fold_full(unicode.nfkd(text)).chars {
    if c is '\'' | '’' or is_accent(c) { continue }
    is_in_word = not plain.is_empty() and not plain.ends_with(" ")
    plain.push_char(if unicode.is_letter(c) or (is_in_word and is_mark(c)) { c } else { ' ' })
  }

  var words: List<Text> = plain.words().map(word => Text(word))
  letters = words.join("")
  words.sort()
  words.dedup()
  var mask: u64 = 0
  for word in words { mask |= u64(1) << (word.bytes.sum(byte => Int(byte)) % 64) }
  Name { words, letters, mask }
}

// Many scripts write their vowels as marks on a letter, so a mark is part of its word.
fn is_mark(c: Char) -> Bool { unicode.category(c) is :nonspacing_mark | :spacing_mark }

// These are the marks that people often leave out: those of Latin, Greek and Cyrillic, of Hebrew
// and of Arabic, and those that can't be seen.
fn is_accent(c: Char) -> Bool {
  is_mark(c)
    and (c is '\u{300}'..='\u{36f}' | '\u{590}'..='\u{6ff}' or unicode.is_default_ignorable(c))
}

// One shared word isn't enough, or "City Bakery" would resemble "City Parking".
pub fn Name.resembles(self, other: Name) -> Bool {
  if @words.is_empty() or other.words.is_empty() { return false }
  @letters == other.letters or @has_words_of(other) or other.has_words_of(self)
}

// An upload may compare a hundred million pairs. Both lists are sorted, so this takes one pass, and
// stops at the first word that's missing.
fn Name.has_words_of(self, other: Name) -> Bool {
  if other.words.size > @words.size or (other.mask & ~@mask) != 0 { return false }
  var found: Size = 0
  for word in @words {
    wanted = other.words.get(found) else break
    if word < wanted { continue }
    if word != wanted { return false }
    found += 1
  }

  found == other.words.size
}
