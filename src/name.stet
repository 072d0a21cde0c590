// Compares the names of merchants, which a receipt, a bank and a bookkeeper each spell their own
// way.
import unicode

// `words` and `numbers` are sorted, with their repeats, and joined by spaces, since lists of short
// texts would take many times the memory. `letters` is the words run together, as they were
// written. `mask` has a bit for each word, which tells most names apart without comparing any text.
pub type Name { words: Text, numbers: Text, letters: Text, mask: u64 }

// Case, accents, strokes and punctuation are dropped, so "JOE'S CAFÉ #12" is "joes cafe", with the
// number 12.
pub fn Name.new(text: Str) -> Name {
  var plain = "", digits = ""
  for folded in unicode.fold_full(unicode.nfkd(without_trademarks(text))).chars {
    c = plain_letter(folded) else folded
    digits.push_char(if unicode.category(c) == :decimal_number { c } else { ' ' })
    if c is '\'' | '’' or is_accent(c) or is_unseen_mark(c) { continue }
    is_in_word = not plain.is_empty() and not plain.ends_with(" ")
    plain.push_char(if unicode.is_letter(c) or (is_in_word and is_mark(c)) { c } else { ' ' })
  }

  words = plain.words().list()
  var mask: u64 = 0
  for word in words { mask |= u64(1) << (word.bytes.sum(byte => Int(byte)) % 64) }
  numbers = digits.words().list().sorted().join(" ")
  Name { words: words.sorted().join(" "), numbers, letters: words.join(""), mask }
}

// NFKD would spell these signs with letters, and join them to the word before. "®" needs no help.
fn without_trademarks(text: Str) -> Text {
  var kept = ""
  for c in text.chars {
    kept.push_char(if c is '™' | '℠' | '🅪' | '🅫' | '🅬' { ' ' } else { c })
  }

  kept
}

// NFKD splits an accent from its letter, but not a stroke. These are in lower case.
table plain_letter(c: Char) -> Char? {
  'ⱥ'                             => 'a'
  'ƀ'                             => 'b'
  'ȼ' or 'ꞓ'                      => 'c'
  'đ' or 'ð' or 'ꟈ'               => 'd'
  'ɇ' or 'ꬳ'                      => 'e'
  'ꞙ'                             => 'f'
  'ǥ' or 'ꞡ'                      => 'g'
  'ħ'                             => 'h'
  'ı' or 'ɨ'                      => 'i'
  'ɉ' or 'ɟ'                      => 'j'
  'ꝁ' or 'ꝃ' or 'ꝅ' or 'ꞣ'        => 'k'
  'ł' or 'ƚ' or 'ⱡ' or 'ꝉ'        => 'l'
  'ꞥ'                             => 'n'
  'ø' or 'ɵ' or 'ꝋ'               => 'o'
  'ᵽ' or 'ꝑ'                      => 'p'
  'ꝗ' or 'ꝙ'                      => 'q'
  'ɍ' or 'ꞧ'                      => 'r'
  'ꞩ' or 'ꟊ' or 'ꟍ' or 'ẜ' or 'ẝ' => 's'
  'ŧ' or 'ⱦ'                      => 't'
  'ʉ' or 'ꞹ'                      => 'u'
  'ꝟ'                             => 'v'
  'ɏ'                             => 'y'
  'ƶ'                             => 'z'
  'ꝥ' or 'ꝧ'                      => 'þ'
  'ƛ'                             => 'λ'
  'ғ'                             => 'г'
  'ҝ' or 'ҟ'                      => 'к'
  'ө'                             => 'о'
  'ұ'                             => 'ү'
  'ӿ'                             => 'х'
  'ҹ'                             => 'ч'
  else                            => none
}

// Many scripts write their vowels as marks on a letter, so a mark is part of its word.
fn is_mark(c: Char) -> Bool { unicode.category(c) is :nonspacing_mark | :spacing_mark }

// These are the marks that people often leave out: those of Latin, Greek and Cyrillic, of Hebrew
// and of Arabic.
pub fn is_accent(c: Char) -> Bool {
  c is '\u{300}'..='\u{36f}' | '\u{590}'..='\u{6ff}' and is_mark(c)
}

fn is_unseen_mark(c: Char) -> Bool { is_mark(c) and unicode.is_default_ignorable(c) }

// A name with no words, such as the filling station "76", neither resembles nor respells any other,
// or even itself. So callers also test whether the two texts are equal.

// This is enough for a proposal. It overlooks numbers and repeated words.
pub fn Name.resembles(self, other: Name) -> Bool { @agrees_in_words(other, counts_repeats: false) }

// This moves a link with nobody looking, so "H&M" isn't "M&M", and "Check 102" isn't "Check 101".
pub fn Name.is_respelling_of(self, other: Name) -> Bool {
  @agrees_in_words(other, counts_repeats: true)
    and (has_all(@numbers, other.numbers, counts_repeats: true)
      or has_all(other.numbers, @numbers, counts_repeats: true))
}

// One shared word isn't enough, or "City Bakery" would resemble "City Parking".
fn Name.agrees_in_words(self, other: Name, counts_repeats: Bool) -> Bool {
  if @words.is_empty() or other.words.is_empty() { return false }
  @letters == other.letters
    or ((other.mask & ~@mask) == 0 and has_all(@words, other.words, counts_repeats))
    or ((@mask & ~other.mask) == 0 and has_all(other.words, @words, counts_repeats))
}

// An upload may compare a hundred million pairs. Both lists are sorted, so this takes one pass, and
// stops at the first word that's missing.
fn has_all(words: Str, wanted: Str, counts_repeats: Bool) -> Bool {
  if counts_repeats and wanted.size > words.size { return false }
  var rest = words
  for word in wanted.words() {
    loop {
      (first, after) = rest.cut(' ')
      if first == word {
        if counts_repeats { rest = after else "" }
        break
      }

      if first > word { return false }
      rest = after else return false
    }
  }

  true
}

// ## Many names at once

// Answers `resembles` for a run of its names. Comparing each pair takes too long when thousands of
// names are alike for many words, so this counts the words that they share.
pub type Directory {
  letters: List<Text> = [],
  word_counts: List<Size> = [],
  names_with: Map<Text, List<Size>> = Map(),  // for each word, in rising order
}

pub fn Directory.new(names: [Name]) -> Directory {
  var directory = Directory {}
  for at, name in names {
    words = name.distinct_words()
    directory.letters.push(name.letters)
    directory.word_counts.push(words.size)
    for word in words { directory.names_with.get_or_insert(word, []).push(at) }
  }

  directory
}

// Returns whether each of the names in `start..end` resembles this one.
pub fn Directory.resembling(self, name: Name, start: Size, end: Size) -> List<Bool> {
  require start <= end <= @letters.size

  words = name.distinct_words()
  var shared = List.filled(end - start, 0)
  for word in words {
    holders = @names_with.get(word) else continue
    for at in holders[holders.partition_point(it => it < start)..] {
      if at >= end { break }
      shared[at - start] += 1
    }
  }

  List.filled_by(shared.size, i => {
    fewer = min(words.size, @word_counts[start + i])
    fewer > 0 and (shared[i] == fewer or @letters[start + i] == name.letters)
  })
}

fn Name.distinct_words(self) -> List<Str> {
  var words = @words.words().list()
  words.dedup()
  words
}
