// Answers `Name.resembles` for many names at once. Comparing each pair takes too long when
// thousands of names are alike for many words, so this counts the words that they share.
import ./name { Name }

pub type Directory {
  letters: List<Text> = [],
  word_counts: List<Size> = [],
  names_with: Map<Text, List<Size>> = Map(),  // for each word, in rising order
}

pub fn Directory.new(names: [Name]) -> Directory {
  var directory = Directory {}
  for at, name in names {
    words = name.distinct_words()
    directory.letters.push(name.letters)
    directory.word_counts.push(words.size)
    for word in words { directory.names_with.get_or_insert(word, []).push(at) }
  }

  directory
}

// Returns whether each of the names in `start..end` resembles this one.
pub fn Directory.resembling(self, name: Name, start: Size, end: Size) -> List<Bool> {
  require start <= end <= @letters.size

  words = name.distinct_words()
  var shared = List.filled(end - start, 0)
  for word in words {
    holders = @names_with.get(word) else continue
    for at in holders[holders.partition_point(it => it < start)..] {
      if at >= end { break }
      shared[at - start] += 1
    }
  }

  List.filled_by(shared.size, i => {
    fewer = min(words.size, @word_counts[start + i])
    fewer > 0 and (shared[i] == fewer or @letters[start + i] == name.letters)
  })
}
