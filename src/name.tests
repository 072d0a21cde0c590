import text_search
import unicode

fn resemble(a: Str, b: Str) -> Bool { Name(a).resembles(Name(b)) }

test resemble {
  "Joe's Café", "JOES CAFE #12"  => true
  "Amazon", "AMAZON MKTP US*2K4" => true
  "Wal-Mart", "Walmart"          => true
  "Пекарня", "ПЕКАРНЯ 5"         => true
  "أحمد", "احمد"                 => true
  "Cafe ☕️", "Cafe Roma"         => true
  "City Bakery", "City Parking"  => false
  "Shell", "Shelley's"           => false
  "राम", "मोरी"                  => false
  "バス", "パス"                 => false
  "", "Grocer"                   => false
}

test "it doesn't matter which name comes first" (a: Text, b: Text) {
  expect resemble(a, b) == resemble(b, a)
}

// Within a script, no two of these sound alike.
const syllables: List<List<Text>> = [
  ["ka", "ki", "ma"],
  ["क", "का", "कि", "मो"],
  ["க", "கா", "மி"],
  ["กา", "กิ", "มุ"],
  ["ハ", "バ", "パ"],
  ["가", "기", "마"],
]

test "in any script, two words are one merchant's only if they have the same syllables" (
  a: [u8; 2],
  b: [u8; 2],
) {
  script = syllables[each(0..syllables.size)]
  words = [a, b].map(word => word.map(at => script[at % script.size]).join(""))
  (one, other) = (words[0], words[1])
  expect resemble(one, other) == (one == other)
  expect resemble(one, "{other} {one} #12")
}

const vocabulary = ["ash", "Elm", "fir", "firs", "oak", "yew"]

test "names are one merchant's when either has all the words of the other" (
  a: List<u8>,
  b: List<u8>,
) {
  names = [a, b].map(picks => picks.first_items(4).map(at => vocabulary[at % 6]))
  (one, other) = (names[0], names[1])
  is_within = one.all(word => other.has(word)) or other.all(word => one.has(word))
  expect resemble(one.join(" "), other.join(" "))
    == (is_within and not a.is_empty() and not b.is_empty())
}

fn is_respelled(a: Str, b: Str) -> Bool { Name(a).is_respelling_of(Name(b)) }

test is_respelled {
  "Joe's Café", "JOES CAFE #12" => true
  "Wal-Mart 7", "Walmart #7"    => true
  "Wal-Mart 7", "Walmart #8"    => false
  "M&M", "M & M Foods"          => true
  "Shell 57 44", "Shell 5744"   => false
  "Check １０１", "Check 101"   => true
  "Ғалым Өнер", "ГАЛЫМ ОНЕР"    => true
  "Ꞡ Ꝁ Ᵽ", "g k p"              => true
  "Złota", "Ztota"              => false
  "101", "#101"                 => false
}

test "a respelling goes both ways, and would be proposed too" (a: Text, b: Text) {
  other = each(b, "{a} {b}")
  expect is_respelled(a, other) == is_respelled(other, a)
  expect resemble(a, other) or not is_respelled(a, other)
}

// The library's search also takes these for plain letters. They have a hook or a shape of their
// own, and no accent or stroke.
const other_letters = "ĸŋƃƈƌƒƙƞƥƭƴǝȥɋɓɔɖɗəɛɠɣɩɲʃʈʊʋʌʒ"

test "every letter that the library's search finds by a plain one is a respelling of it" {
  var wrong = ""
  for code in 0x80..0x3000 {
    letter = Char.of(u32(code)) else continue
    plain = text_search.fold("{letter}")
    if not unicode.is_letter(letter) or plain.size != 1 or not plain[0].is_letter() { continue }
    if letter is 'Ŀ' | 'ŀ' | 'ŉ' { continue }  // Each of these is a letter and a punctuation mark.
    is_other = other_letters.contains(unicode.fold_full(unicode.nfd("{letter}")).first_chars(1))
    if is_respelled("Shop A{letter}a", "A{plain}a") == is_other { wrong.push_char(letter) }
  }

  expect wrong == ""
}

test "a sign for a trademark changes no name, wherever it stands" (before: Text, after: Text) {
  sign = each("®", "©", "™", "℠", "🅪", "🅫", "🅬")
  expect Name(before + sign + after) == Name("{before} {after}")
}
