import ./fixtures { day, new_receipt }
import ./link { FormerEntry }

test "of two links that wait for the same entry, one that fits is restored, and only one" {
  var receipt = new_receipt("photo", total_cents: 9)
  entry = FormerEntry { date: day, payee: "Shop", cents: 9, copies: 1 }
  for cents in [3, 2] {
    expect receipt.assign(Share { entry_id: "e", cents })
    receipt.follow(Map.of_pairs([("e", Departure { entry, fate: :unclear(:missing) })]))
  }

  expect receipt.resume("e", copies: 1, room: 1) == 0
  expect receipt.resume("e", copies: 1, room: 2) == 2
  expect receipt.resume("e", copies: 1, room: 7) == 0
  expect receipt.links.map(link => link.is_waiting()) == [true, false]
}
