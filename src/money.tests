test read_amount {
  "$1,204.50"         => Amount { currency: "$", cents: 120_450 }
  "-$4"               => Amount { currency: "$", cents: -400 }
  "$ -4.5"            => Amount { currency: "$", cents: -450 }
  "-0.07 EUR"         => Amount { currency: "EUR", cents: -7 }
  "€.99"              => Amount { currency: "€", cents: 99 }
  "12"                => Amount { currency: "", cents: 1200 }
  "$1,000,000,000"    => Amount { currency: "$", cents: max_cents }
  "$1,000,000,000.01" => none
  "$4.505"            => none
  "4,50 EUR"          => none
  "0,500 EUR"         => none
  "1.204,50 EUR"      => none
  "1.2.3"             => none
  "-$-4"              => none
  "$4 USD"            => none
  "($4 * 2)"          => none
  "$."                => none
  ""                  => none
}

test "an amount reads back to the cent" (cents: Cents) {
  written = "{(cents / 100).with_commas()}.{(cents % 100).zero_pad(2)}"
  expect read_amount("${written}") == Amount { currency: "$", cents }
  expect read_amount("-{written} USD") == Amount { currency: "USD", cents: -cents }
}

test "no text makes the reader panic" (text: Text) { _ = read_amount(text) }
