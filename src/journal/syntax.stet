// The small pieces that several kinds of line are made of.
import time

const blanks = ascii_set(" \t")

pub fn first_word(text: Str) -> (Str, Str) {
  end = text.find_in(blanks) else text.size
  (text[..end], text[end..].trim())
}

// A tab or two spaces ends an account, so its name may have single spaces. Returns the text before
// the first such gap, and the text after it.
pub fn cut_at_gap(text: Str) -> (Str, Str) {
  for at, byte in text.bytes {
    if byte == '\t' or (byte == ' ' and text.get(at + 1) is some(' ' | '\t')) {
      return (text[..at], text[text.skip(at, blanks)..])
    }
  }

  (text, "")
}

// Clearing an entry or a posting isn't an edit, so its mark is dropped.
pub fn without_status(text: Str) -> Str {
  (text.strip_prefix("*") else text.strip_prefix("!") else text).trim()
}

// Returns the text before `mark`, and adds what's after it to the notes.
pub fn cut_note(text: Str, mark: Str, edit notes: List<Text>) -> Text {
  (before, note) = text.cut_text(mark)
  if note is some(words) and not words.is_blank() { notes.push(tidy(words)) }
  before.trim()
}

pub fn tidy(text: Str) -> Text { text.words().list().join(" ") }
pub const date_marks = ascii_set("-/.")

// A second date may follow an equals sign, and is ignored.
pub fn read_date(dates: Str) -> time.Date? {
  [year, month, day] = dates.cut('=').0.split_in(date_marks).list() else return none
  if year.size != 4 { return none }
  time.Date.of(try year.to_int(), try month.to_int(), try day.to_int())
}
