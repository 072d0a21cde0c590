// Some of these run together as another does, and the last two make no word.
const pieces = ["ash", "Elm", "ashelm", "fir", "firs", "12", "#"]

test "a directory finds just the names that resemble another" (
  drawn: List<List<u8>>,
  other: Text,
  cuts: [u8; 2],
) {
  texts = drawn.map(picks => picks.first_items(4).map(at => pieces[at % 7]).join(" "))
  names = (texts + [other]).map(text => Name(text))
  [start, end] = cuts[..].map(cut => cut % (names.size + 1)).sorted() else panic("there are two")
  directory = Directory(names)
  for name in names {
    expect directory.resembling(name, start, end) == names[start..end].map(it => it.resembles(name))
  }
}
