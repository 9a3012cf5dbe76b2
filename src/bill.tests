import ./notes { g4 }

test "an empty glass earns more as the streak grows, up to five times" {
  coupe = Glass.new(:coupe, g4, 0)
  items = [0, 1, 4, 5].map(streak => Item.new(0, coupe, 0, streak))
  expect items.map(item => item.tip) == [15, 30, 75, 75]
  expect total_charges(items) == 16
}

test "a spill is charged for the glass, the drink and the cleaning, and ends the streak" {
  item = Item.new(0, Glass.new(:flute, g4, 2), 0, 3)
  expect item.charge() == 3 + 18 + 60 and item.tip == 0 and item.streak == 0
}
