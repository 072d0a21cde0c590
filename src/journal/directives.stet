// Reads what the `account` and `commodity` directives declare.
import ../declarations { Declarations }
import ./blocks { Block, Line }
import ./postings { check_visible, is_hidden, read_posting }
import ./problems { Invalid }
import ./syntax { cut_at_gap, first_word }

pub fn read_directives(directives: [Block]) -> Declarations {
  var declared = Declarations {}
  for Block { header, body } in directives {
    if account_of(header) is some(account)
        and (is_tagged_expense(header) or body.any(line => is_tagged_expense(line))) {
      check_visible(account, header)
      declared.expense_accounts.add(account)
    }

    if argument_of("commodity", header) is some(commodity) {
      formats = body.filter_map(line => argument_of("format", line))
      for sample in [commodity] + formats { declared.add_format(commodity, sample) }
    }
  }

  declared
}

// Returns the argument from `KEYWORD ARGUMENT [; COMMENT]`, or none for any other line.
fn argument_of(keyword: Str, line: Line) -> Text? {
  (word, rest) = first_word(line.text)
  argument = rest.cut(';').0.trim()
  if word == keyword and not argument.is_empty() { argument } else { none }
}

fn account_of(header: Line) -> Text? { cut_at_gap(try argument_of("account", header)).0 }

// A comment may hold any character, so one that can't be seen counts as a space.
fn is_tagged_expense(line: Line) -> Bool {
  var comment = ""
  for c in (line.text.cut(';').1 else "").chars {
    comment.push_char(if is_hidden(c) { ' ' } else { c })
  }

  declarations.has_expense_tag(comment)
}

// Under an account's directive, these send it postings that don't name it.
const redirections = ["alias", "default", "payee"]

// Refuses the lines under a directive that could hide spending.
pub fn check_directive(directive: Block, declared: Declarations) {
  is_expense = account_of(directive.header) is some(account) and declared.is_expense(account)
  for line in directive.body {
    word = first_word(line.text).0
    if word == "format" { continue }  // Its digits may be grouped by no-break spaces.
    if declared.is_expense(read_posting(line).posting.account) {
      fail Invalid { line: line.number, problem: :stray_posting }
    }

    if is_expense and redirections.has(word) {
      fail Invalid { line: line.number, problem: :unknown_directive }
    }
  }
}
