const today = time.Date { year: 2027, month: 1, day: 10 }

fn charge(id: Str, days_later: Int, payee: Str, cents: Int) -> Charge {
  date = today.plus_days(days_later) else panic("that's a date")
  Charge { entry_id: id, date, payee, unsupported_cents: cents }
}

// Describes the proposals for a receipt of 5,000 cents from Shop.
fn proposed(charges: [Charge]) -> List<Text> {
  propose(Purchase { date: today, merchant: "Shop", cents: 5000 }, charges).map(it => {
    "{it.kind.name} {it.links.map(share => "{share.entry_id}={share.cents}").join(" ")}"
  })
}

test "proposals come in order of how convincing they are" {
  charges = [
    charge("tip", 0, "Shop", 5500),
    charge("other", 1, "Garage", 5000),
    charge("late", 9, "SHOP 22", 5000),
    charge("soon", 2, "Shop", 5000),
    charge("unrelated", 0, "Cafe", 400),
  ]
  expect proposed(charges)
    == ["exact soon=5000", "exact late=5000", "same_amount other=5000", "same_merchant tip=5000"]
}

test "one receipt may be paid through several charges of its merchant" {
  charges = [
    charge("a", 6, "Shop", 1000),
    charge("b", 12, "Shop Online", 1500),
    charge("c", 30, "Shop", 2500),
    charge("d", 7, "Shop", 999),
    charge("e", 7, "Cafe", 4000),
  ]
  expect proposed(charges) == ["several_charges a=1000 b=1500 c=2500"]
}

test "charges too far from the date aren't proposed" {
  expect proposed([charge("a", -6, "Shop", 5000), charge("b", 31, "Shop", 5000)]).is_empty()
  expect proposed([charge("a", 6, "Garage", 5000), charge("b", 6, "Shop", 5500)]).is_empty()
  expect proposed([charge("a", -5, "Shop", 5000)]) == ["exact a=5000"]
}

type Small = Int where 1 <= it <= 9

test "a proposal fits both the receipt and its entries" (
  cents: Small,
  drawn: List<(Small, Small, Bool)>,
) {
  charges = List.filled_by(drawn.size, i => {
    (days, amount, is_shop) = drawn[i]
    charge("{i}", days, if is_shop { "Shop" } else { "Cafe" }, amount)
  })

  for it in propose(Purchase { date: today, merchant: "Shop", cents }, charges) {
    total = it.links.sum(share => share.cents)
    expect total == cents or (total < cents and it.kind == :same_merchant)
    expect Set.of(it.links.map(share => share.entry_id)).size == it.links.size
    for share in it.links {
      expect charges.any(
        open => open.entry_id == share.entry_id and share.cents <= open.unsupported_cents
      )
    }
  }
}
