fn spell(text: Str) -> Text {
  standard(text, Declarations { comma_currencies: Set.of(["TND"]) })
}

// Saved ids are made from these.
test spell {
  ""                                      => ""
  "-$ 01204.5"                            => "$-1204.50"
  ".5€"                                   => "€0.50"
  "7"                                     => "7.00"
  "EUR -2 @@ 2.2 $"                       => "-2.00 EUR @@ $2.20"
  "1.000,125 TND"                         => "1000.125 TND"
  `"CARD 4" 1`                            => `1.00 "CARD 4"`
  `10 VTI {$2} [2026-01-02] (lot 1) @ $3` => `10.00 VTI {$2.00} [2026-01-02] (lot 1) @ $3.00`
  "($4 * 2)"                              => "($4 * 2)"
}

test "a standard spelling reads as the same amount" (text: Text, cents: money.Cents) {
  amount = each(text, "{text}{cents}", "-{cents.with_commas()}.5 {text}")
  if money.read_amount(amount.trim()) is some(read) and read.currency != "TND" {
    expect money.read_amount(spell(amount)) == read
  }
}
