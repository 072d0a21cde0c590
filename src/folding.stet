// Text is folded in two ways before it's compared, and they differ on purpose.
//
// A name is one merchant as a receipt, a bank and a bookkeeper each spell it. Banks drop accents,
// strokes and punctuation, so `for_name` drops them too. A match also needs a date or an amount.
//
// An exemption's payee is a phrase that the bookkeeper typed, which is looked for anywhere in every
// payee. A wrong match hides spending from the report, so `for_exemption` keeps the accents, the
// punctuation and the digits, and joins only what reads the same.
import unicode
import ./letters { is_accent, is_mark, is_unseen_mark, plain_letter }

// Returns the text's words, in plain lower-case letters, and then its numbers. Each has spaces in
// place of everything else.
pub fn for_name(text: Str) -> (Text, Text) {
  var plain = "", digits = ""
  for folded in unicode.fold_full(unicode.nfkd(without_trademarks(text))).chars {
    c = plain_letter(folded) else folded
    digits.push_char(if unicode.category(c) == :decimal_number { c } else { ' ' })
    if c is '\'' | '’' or is_accent(c) or is_unseen_mark(c) { continue }
    is_in_word = not plain.is_empty() and not plain.ends_with(" ")
    plain.push_char(if unicode.is_letter(c) or (is_in_word and is_mark(c)) { c } else { ' ' })
  }

  (plain, digits)
}

// NFKD would spell these signs with letters, and join them to the word before. "®" needs no help.
fn without_trademarks(text: Str) -> Text {
  var kept = ""
  for c in text.chars {
    kept.push_char(if c is '™' | '℠' | '🅪' | '🅫' | '🅬' { ' ' } else { c })
  }

  kept
}

// Gives the same text for payees that differ only in case, in how their accents are stored, in the
// length of a run of spaces, or in the dot of an i. A space at either end still counts.
pub fn for_exemption(payee: Str) -> Text {
  var text = "", letter: Char? = none  // the last character that wasn't an accent
  for c in unicode.fold_full(unicode.nfd(payee)).chars {
    plain: Char = if c.is_space() { ' ' } else if c == 'ı' { 'i' } else { c }
    if (plain == ' ' and text.ends_with(" ")) or (letter == 'i' and plain == dot_above) { continue }
    if not is_accent(plain) { letter = plain }
    text.push_char(plain)
  }

  unicode.nfc(text)
}

const dot_above: Char = '\u{307}'
