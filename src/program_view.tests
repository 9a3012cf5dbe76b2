import ./player { Player }

test "the opening screen explains dares" {
  var player = Player.at_opening()
  expect player.screen().contains("A dare. Break just this glass within seven seconds.")
  expect player.screen().contains("Pause, and read this again.")
}

test "the opening screen explains belts, and ends with its own keys in the 24th row" {
  var player = Player.at_opening()
  expect player.squeezed_rows()[21..] == [
    "b Belt a held note at four times ff, for 30% of a breath.",
    "p Pause, and read this again.",
    "Enter begin q quit",
  ]
}
