// Reads the indented lines of an entry.
import unicode
import ../ledger { Posting }
import ./blocks { Line }
import ./problems { Invalid }
import ./syntax { cut_at_gap, cut_note, tidy, without_status }

pub data PostingLine { number: Int, posting: Posting, has_balance: Bool, notes: List<Text> }

// A line with only a note belongs to the posting above it, or else to the entry. Virtual postings
// move no money, so they're left out.
pub fn read_postings(body: [Line], edit entry_notes: List<Text>) -> List<PostingLine> {
  var lines = List<PostingLine>()
  for line in body {
    if not line.text.starts_with(";") {
      lines.push(read_posting(line))
    } else {
      edit notes = if lines.is_empty() { entry_notes } else { lines[lines.size - 1].notes }
      _ = cut_note(line.text, ";", edit notes)
    }
  }

  lines.retain(line => line.posting.account.get(0) is not none | some('(' | '['))
  lines
}

// A posting is `[*] ACCOUNT  [AMOUNT] [= BALANCE] [; NOTE]`. The balance is left out of the
// Posting, since it changes when entries are reordered.
pub fn read_posting(line: Line) -> PostingLine {
  var notes = List<Text>()
  text = without_status(cut_note(line.text, ";", edit notes))
  (account, rest) = cut_at_gap(text)
  check_visible(account, line)
  (amount, balance) = rest.cut('=')
  posting = Posting { account, amount: tidy(amount) }
  PostingLine { number: line.number, posting, has_balance: balance is not none, notes }
}

pub fn check_visible(account: Str, line: Line) {
  if account.chars.any(c => is_hidden(c)) {
    fail Invalid { line: line.number, problem: :hidden_character }
  }
}

// Such a character would keep an account from being the one that it looks like. Joiners and
// variation selectors are let through, since Persian and emoji are spelled with them.
pub fn is_hidden(c: Char) -> Bool {
  c is not ' '..='~' | '\u{200c}' | '\u{200d}' | '\u{fe00}'..='\u{fe0f}'
    and (c.is_space() or unicode.is_default_ignorable(c))
}
