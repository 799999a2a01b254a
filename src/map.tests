import ./garden { Plant }

test "the map shows what reaches over a fence" {
  var ann = Plot {}, bob = Plot { coins: 1 }
  ann.beds[Int(Spot.c1)].plant = Plant { crop: :beans, age: 3, worth: 6 }
  ann.beds[Int(Spot.c2)].plant = Plant { crop: :pumpkin, age: 4, worth: 12 }
  bob.beds[Int(Spot.a3)] = Bed { plant: Plant { crop: :flowers, age: 2 }, weeds: :sprouting }
  bob.beds[Int(Spot.c1)].weeds = :seeding
  expect draw([ann, bob], ["ann", "bob"], :plain).lines() == [
    "   ann, 10 coins             bob, 1 coin",
    " ╫════a═══════b═══════c════╫════a═══════b═══════c════╫",
    " ╫                 BEANS   ╫                         ╫",
    "1╫                 6       ╫                         ╫",
    " ╫ ....... ░░░░░░░ ....... ╫ ░░░░░░░ ....... vvv.... ╫",
    " ╫                 pumpkin ╫                         ╫",
    "2╫                 12lb ** ╫       *       *         ╫",
    " ╫ ....... ....... ....... ╫ ....... ....... ....... ╫",
    " ╫                         ╫ flowers                 ╫",
    "3╫                      ** ╫ 4wk           *         ╫",
    " ╫ ....... ....... ....... ╫ v...... ....... ....... ╫",
    " ← bob                                           ann →",
    key.trim_end(),
  ]
}

test "any number of plots fit 80 columns, whatever their names" {
  size = each(2..=7)
  drawn = draw(List.filled(size, Plot {}), List.filled(size, "庭".repeat(50)), :plain)
  expect drawn.lines().all(line => unicode.display_width(line) <= 80)
}
