test "a fence bed is told of the neighbor on its own side" {
  names: [Text] = ["ann", "bob", "cat"]
  expect neighbor_at(:a2, 0, names) == "cat" and neighbor_at(:c2, 0, names) == "bob"
}
