fn resemble(a: Str, b: Str) -> Bool { Name(a).resembles(Name(b)) }

test resemble {
  "Joe's Café", "JOES CAFE #12"  => true
  "Amazon", "AMAZON MKTP US*2K4" => true
  "Wal-Mart", "Walmart"          => true
  "Пекарня", "ПЕКАРНЯ 5"         => true
  "City Bakery", "City Parking"  => false
  "Shell", "Shelley's"           => false
  "राम", "मोरी"                  => false
  "バス", "パス"                 => false
  "", "Grocer"                   => false
}

test "it doesn't matter which name comes first" (a: Text, b: Text) {
  expect resemble(a, b) == resemble(b, a)
}
