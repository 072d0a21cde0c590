// Reads one entry from its block of lines.
import time
import ../declarations { Declarations }
import ../ledger { Entry }
import ../money { Amount }
import ../spelling
import ./blocks { Block, Line }
import ./postings { PostingLine, read_postings }
import ./prices { amount_spent }
import ./problems { Invalid }
import ./syntax { cut_note, first_word, read_date, tidy, without_status }

pub const max_payee_bytes = 1_000

// An entry with its amounts as they were written. It may have spent nothing, or less.
pub data Draft {
  date: time.Date,
  payee: Text,
  notes: List<Text>,
  lines: List<PostingLine>,
  spent: Amount,
}

pub fn read_draft(block: Block, declared: Declarations) -> Draft {
  var notes = List<Text>()
  (date, payee) = read_header(block.header, edit notes)
  lines = read_postings(block.body, edit notes)
  spent = amount_spent(lines, declared) else Amount { currency: "", cents: 0 }
  if spent.cents > 0 and payee.size > max_payee_bytes {
    fail Invalid { line: block.header.number, problem: :long_payee }
  }

  Draft { date, payee, notes, lines, spent }
}

pub fn Draft.spends(self) -> Bool { @spent.cents > 0 }

// Gives each amount its standard spelling.
pub fn Draft.respell(edit self, declared: Declarations) {
  for edit line in @lines {
    line.posting.amount = spelling.standard(line.posting.amount, declared)
  }
}

pub fn Draft.into_entry(take self) -> Entry {
  require @spends()

  // Notes are sorted along with their postings, or swapping two postings would be an edit.
  sorted = @lines.sorted_by(it => (it.posting.account[..], it.posting.amount[..], it.notes[..]))
  postings = sorted.map(it => it.posting)
  @notes += sorted.flat_map(it => it.notes)
  Entry { date: @date, payee: @payee, cents: @spent.cents, postings, notes: @notes }
}

// The header is `DATE[=DATE] [*] [(CODE)] PAYEE [| NOTE] [; NOTE]`.
fn read_header(header: Line, edit notes: List<Text>) -> (time.Date, Text) {
  text = cut_note(header.text, ";", edit notes)
  (dates, rest) = first_word(text)
  date = read_date(dates) else fail Invalid { line: header.number, problem: :bad_date }
  var description = without_status(rest)
  if description.starts_with("(") and description.cut(')') is (code, some(after)) {
    notes.push(tidy("{code})"))
    description = after
  }

  (date, tidy(cut_note(description, "|", edit notes)))
}
