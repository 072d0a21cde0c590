// Finds which of many phrases occur in a text, in one pass (Aho and Corasick's method). Searching
// for each in turn takes ten seconds on a large ledger of repetitive payees, and extra/multi_search
// may need a kilobyte for each byte of the phrases.

// A state stands for the start of one or more phrases, and state 0 for none of them.
pub type Finder {
  edges: Map<(Size, u8), Size> = Map(),
  states: List<Prefix> = [Prefix {}],
  shorter: List<Size?>,  // for each phrase, the next one that it ends with
}

// `fallback` is the longest other state that it ends with, and `phrase` the longest phrase.
data Prefix { fallback: Size = 0, phrase: Size? = none }

// An empty phrase is never found.
pub fn Finder.new(phrases: [Text]) -> Finder {
  var finder = Finder { shorter: List.filled<Size?>(phrases.size, none) }
  var reached = List.filled<Size>(phrases.size, 0)

  // Shorter states come first, since the longer ones fall back on them.
  for depth in 0..(phrases.map(phrase => phrase.size).max() else 0) {
    for at, phrase in phrases {
      state = finder.extend(reached[at], phrase.get(depth) else continue)
      reached[at] = state
      if phrase.size == depth + 1 {
        finder.shorter[at] = replace(edit finder.states[state].phrase, at)
      }
    }
  }

  finder
}

fn Finder.extend(edit self, parent: Size, byte: u8) -> Size {
  if @edges.get((parent, byte)) is some(known) { return known }
  fallback = if parent == 0 { 0 } else { @step(@states[parent].fallback, byte) }
  @states.push(Prefix { fallback, phrase: @states[fallback].phrase })
  @edges[(parent, byte)] = @states.size - 1
  @states.size - 1
}

fn Finder.step(self, start: Size, byte: u8) -> Size {
  var state = start
  loop {
    if @edges.get((state, byte)) is some(next) { return next }
    if state == 0 { return 0 }
    state = @states[state].fallback
  }
}

// Returns whether each phrase occurs, apart from where the next character `continues` its last.
pub fn Finder.find_in(self, text: Str, continues: fn(Char) -> Bool) -> List<Bool> {
  var is_found = List.filled(@shorter.size, false), state: Size = 0
  for offset, byte in text.bytes {
    state = @step(state, byte)
    var phrase = @states[state].phrase
    while phrase is some(at) and not is_found[at] {
      if text.bytes.decode_char(offset + 1) is some((next, _)) and continues(next) { break }
      is_found[at] = true
      phrase = @shorter[at]
    }
  }

  is_found
}
