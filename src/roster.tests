const gardeners: List<Gardener> = [
  Gardener { name: "Ann", user: 1000 },
  Gardener { name: "bob", user: 1001 },
  Gardener { name: "cat", user: 1001 },
]

test "a user gets their own plots, and nobody else's" {
  expect seat_of(gardeners, 1000, none).plot == 0
  expect seat_of(gardeners, 1001, "CAT").plot == 2
  expect seat_of(gardeners, 1001, none) fails :which_one
  expect seat_of(gardeners, 1001, "ann") fails :not_yours
  expect seat_of(gardeners, 0, "ann") fails :not_yours
  expect seat_of(gardeners, 1002, none) fails :not_joined
  expect seat_of(gardeners, 1000, "dan") fails :unknown_name
}

test is_name {
  "Zoë-2"     => true
  ""          => false
  "two words" => false
  "a,b"       => false
  "\u{1b}[2J" => false
}
