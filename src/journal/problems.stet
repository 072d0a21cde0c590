// Why a journal is refused, and at which line.

pub table Problem   | message: Literal {
  bad_date          | "write the date as year-month-day"
  bad_amount        | "write an amount such as $1,204.50, and a foreign one with its cost after @@"
  decimal_comma     | "this currency has a decimal comma, so write it as 1204.50, with no comma"
  missing_amount    | "only one posting may leave out its amount"
  too_large         | "the entry spends more than 1,000,000,000"
  long_payee        | "the payee is longer than 1,000 bytes"
  second_currency   | "all spending has to be in one currency, so give this one's cost after @@"
  indented_date     | "an entry's date can't be indented"
  joined_entry      | "an entry begins inside this line, so put a line feed before its date"
  carriage_return   | "end each line with a line feed, and not just a carriage return"
  hidden_character  | "the account has a no-break space or another character that can't be seen"
  stray_posting     | "this indented line belongs to no entry"
  unknown_directive | "this is neither an entry, a comment nor a directive that can be skipped"
}

pub data Invalid { line: Int, problem: Problem }
