// Compares the names of merchants, which a receipt, a bank and a bookkeeper each spell their own
// way.
import unicode

// `words` is sorted and has no repeats. `letters` is the words run together, as they were written.
pub type Name { words: List<Text>, letters: Text }

// Case, accents, digits and punctuation are dropped, so "JOE'S CAFÉ #12" is "joes cafe".
pub fn Name.new(text: Str) -> Name {
  var plain = ""
  for c in unicode.fold_full(unicode.nfkd(text)).chars {
    if unicode.is_letter(c) {
      plain.push_char(c)
    } else if c is not '\'' | '’' | '\u{300}'..='\u{36f}' {
      plain.push(' ')
    }
  }

  var words: List<Text> = plain.words().map(word => Text(word))
  letters = words.join("")
  words.sort()
  words.dedup()
  Name { words, letters }
}

// One shared word isn't enough, or "City Bakery" would resemble "City Parking".
pub fn Name.resembles(self, other: Name) -> Bool {
  if @words.is_empty() or other.words.is_empty() { return false }
  @letters == other.letters or @has_words_of(other) or other.has_words_of(self)
}

fn Name.has_words_of(self, other: Name) -> Bool { other.words.all(word => @words.has(word)) }
