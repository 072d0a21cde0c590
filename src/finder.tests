import random

// With so few letters, phrases often repeat, overlap and end with each other.
fn random_text(longest: Int, edit rng: random.Rng) -> Text {
  List.filled_by(rng.below(longest + 1), _ => ["a", "a", "b", "é"][rng.below(4)]).join("")
}

test "it finds what searching for each phrase would" (seed: u32) {
  var rng = random.new(seed)
  phrases = List.filled_by(rng.below(12), _ => random_text(5, edit rng))
  finder = Finder(phrases)
  for _ in 0..10 {
    text = random_text(16, edit rng)
    expect finder.find_in(text, _ => false)
      == phrases.map(it => not it.is_empty() and text.contains(it))
    expect finder.find_in(text, next => next == 'é') == phrases.map(it => {
      not it.is_empty() and (text.ends_with(it) or text.contains("{it}a") or text.contains("{it}b"))
    })
  }
}
