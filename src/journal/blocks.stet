// Cuts a journal's lines into entries, templates and directives, and drops its comments.
import ./problems { Invalid, Problem }
import ./syntax { first_word, read_date, tidy }

pub data Line { number: Int, text: Str }

// The first line of an entry, a template or a directive, and the indented ones under it.
pub data Block { header: Line, body: List<Line> = [] }
pub data Blocks { entries: List<Block>, templates: List<Block>, directives: List<Block> }

type Place = between | in_entry | in_template | in_directive | in_comment

// Others, such as include, alias and year, change entries in ways that this doesn't follow.
const known_directives = ["account", "commodity", "payee", "tag"]

pub fn blocks_of(text: Str) -> Blocks {
  var entries = List<Block>(), templates = List<Block>(), directives = List<Block>()
  var place = Place.between

  // A list of all the lines could take more memory than a report may use.
  for index, whole in text.trim_prefix("\u{feff}").split('\n') {
    line = Line { number: index + 1, text: whole.trim() }
    if line.text.has('\r') {
      fail Invalid { line: line.number, problem: :carriage_return }
    }

    if place == :in_comment {
      if tidy(line.text).starts_with("end comment") { place = :between }
    } else if line.text.is_empty() {
      place = :between
    } else if not whole[0].is_space() {
      place = place_begun_by(line)
      if place == :in_entry { entries.push(Block { header: line }) }
      if place == :in_template { templates.push(Block { header: line }) }
      if place == :in_directive { directives.push(Block { header: line }) }
    } else if problem_if_indented(line, place) is some(problem) {
      fail Invalid { line: line.number, problem }
    } else if place == :in_entry {
      entries[entries.size - 1].body.push(line)
    } else if place == :in_template {
      templates[templates.size - 1].body.push(line)
    } else if place == :in_directive {
      directives[directives.size - 1].body.push(line)
    }
  }

  Blocks { entries, templates, directives }
}

fn problem_if_indented(line: Line, place: Place) -> Problem? {
  word = first_word(line.text).0
  if read_date(word) is not none { return :indented_date }
  if place == :between and not word.starts_with(";") { :stray_posting } else { none }
}

fn place_begun_by(line: Line) -> Place {
  word = first_word(line.text).0
  match line.text.get(0) {
    some('0'..='9') => :in_entry
    some(';' | '#' | '*' | '%' | '|') => :between
    some('~' | '=') => :in_template  // a budget, or an automated posting
    _ if word == "comment" => :in_comment
    _ if word == "P" or word == "N" => :between  // These take one line, so a posting can't follow.
    _ if known_directives.any(name => name == word) => :in_directive
    _ => fail Invalid { line: line.number, problem: :unknown_directive }
  }
}
