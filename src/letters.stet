// What counts as an accent, and as a plain letter.
import unicode

// NFKD splits an accent from its letter, but not a stroke. These are in lower case.
pub table plain_letter(c: Char) -> Char? {
  'ⱥ'                             => 'a'
  'ƀ'                             => 'b'
  'ȼ' or 'ꞓ'                      => 'c'
  'đ' or 'ð' or 'ꟈ'               => 'd'
  'ɇ' or 'ꬳ'                      => 'e'
  'ꞙ'                             => 'f'
  'ǥ' or 'ꞡ'                      => 'g'
  'ħ'                             => 'h'
  'ı' or 'ɨ'                      => 'i'
  'ɉ' or 'ɟ'                      => 'j'
  'ꝁ' or 'ꝃ' or 'ꝅ' or 'ꞣ'        => 'k'
  'ł' or 'ƚ' or 'ⱡ' or 'ꝉ'        => 'l'
  'ꞥ'                             => 'n'
  'ø' or 'ɵ' or 'ꝋ'               => 'o'
  'ᵽ' or 'ꝑ'                      => 'p'
  'ꝗ' or 'ꝙ'                      => 'q'
  'ɍ' or 'ꞧ'                      => 'r'
  'ꞩ' or 'ꟊ' or 'ꟍ' or 'ẜ' or 'ẝ' => 's'
  'ŧ' or 'ⱦ'                      => 't'
  'ʉ' or 'ꞹ'                      => 'u'
  'ꝟ'                             => 'v'
  'ɏ'                             => 'y'
  'ƶ'                             => 'z'
  'ꝥ' or 'ꝧ'                      => 'þ'
  'ƛ'                             => 'λ'
  'ғ'                             => 'г'
  'ҝ' or 'ҟ'                      => 'к'
  'ө'                             => 'о'
  'ұ'                             => 'ү'
  'ӿ'                             => 'х'
  'ҹ'                             => 'ч'
  else                            => none
}

// Many scripts write their vowels as marks on a letter, so a mark is part of its word.
pub fn is_mark(c: Char) -> Bool { unicode.category(c) is :nonspacing_mark | :spacing_mark }

// These are the marks that people often leave out: those of Latin, Greek and Cyrillic, of Hebrew
// and of Arabic.
pub fn is_accent(c: Char) -> Bool {
  c is '\u{300}'..='\u{36f}' | '\u{590}'..='\u{6ff}' and is_mark(c)
}

pub fn is_unseen_mark(c: Char) -> Bool { is_mark(c) and unicode.is_default_ignorable(c) }

// Some accents stay apart from their letters even in NFC, as does the dot under a consonant in
// scripts such as Devanagari. A phrase that stops short of one has another letter.
pub fn continues_letter(c: Char) -> Bool {
  is_accent(c) or c is '\u{93c}' | '\u{9bc}' | '\u{a3c}' | '\u{b3c}'
}
