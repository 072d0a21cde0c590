// Finds where two files were joined with no line feed between them.
import unicode
import ./blocks { Block }
import ./problems { Invalid }
import ./syntax { cut_at_gap, date_marks, read_date }

// If a file has no final line feed, the next one's first entry begins inside its last posting.
// Only `journal.read` checks this, since a ledger that was saved may have such a line.
pub fn check_not_joined(block: Block) {
  for line in block.body {
    var rest = line.text.cut(';').0
    while not rest.is_empty() {
      (phrase, after) = cut_at_gap(rest)
      if has_header(phrase) { fail Invalid { line: line.number, problem: :joined_entry } }
      rest = after
    }
  }
}

// A date is followed by one space and a payee, or first by an equals sign and a second date.
fn has_header(phrase: Str) -> Bool {
  (words, last_word) = phrase.trim().cut_last(' ')
  last_word is not none and words.split_in(date_ends).any(word => runs_into_date(word))
}

const date_ends = ascii_set(" =")

// Whether this ends with a date that comes straight after a letter, a digit or a currency sign.
fn runs_into_date(word: Str) -> Bool {
  before_day = word.bytes.find_last_where(byte => date_marks.has(byte)) else return false
  before_month =
    word[..before_day].bytes.find_last_where(byte => date_marks.has(byte)) else return false
  start = before_month - 4
  if word.get(start) is not some('0'..='9') or read_date(word[start..]) is none { return false }

  // The second file may begin with a byte order mark, and a letter may end with an accent.
  last = word[..start].trim_suffix("\u{feff}").char_list().last() else return false
  category = unicode.category(last)
  unicode.is_letter(last)
    or category is :decimal_number | :currency_symbol | :nonspacing_mark | :spacing_mark
}
