// Sets the scene for a test, with no screen.
import ./glass { Glass }
import ./intermission { Intermission }
import ./lobby { Lane, Spot, Tick }
import ./notes { a4, d5, f4, f_sharp4 }

// Plays on to that tick. Nothing is drawn, so this is quicker than a Player's `wait`.
pub fn advance_to(edit game: Intermission, tick: Tick) {
  while game.tick < tick { game.advance() }
}

// A glass in this column of the gallery stays in view for any dare.
const near_the_door = 5

// Adds one tray. Its first glass is `column` columns from the lane's door at `tick`, or else now.
pub fn place(
  edit game: Intermission,
  tray: [Glass],
  column: Int = near_the_door,
  lane: Lane = :gallery,
  tick: Tick? = none,
) {
  behind = lane.columns_walked(tick else game.tick) - column
  _ = game.add_tray(Spot { lane, behind }, tray)
}

// A game at that tick, with each of these glasses on a tray of its own in the gallery, and no
// others. She's breathing, her pitch and her aim are C5, and f is set.
pub fn lobby_with(glasses: [Glass], column: Int = near_the_door, tick: Tick = 0) -> Intermission {
  var game = Intermission.without_trays(1)
  advance_to(edit game, tick)
  for glass in glasses { place(edit game, [glass], column) }
  game
}

// The first dare is due in the next tick, which is 125.
pub fn lobby_before_dare(glasses: [Glass]) -> Intermission { lobby_with(glasses, tick: 124) }

// It's tick 125, and the first dare has just been made, if one of these glasses suits.
pub fn lobby_with_dare(glasses: [Glass]) -> Intermission {
  var game = lobby_before_dare(glasses)
  game.advance()
  game
}

// A tray in each lane, with a drink and an empty glass on each.
pub fn two_trays() -> Intermission {
  var game = lobby_with([])
  place(edit game, [Glass.new(:coupe, d5, 0), Glass.new(:coupe, f_sharp4, 1)], column: 30)
  place(edit game, [Glass.new(:goblet, f4, 2), Glass.new(:coupe, a4, 0)], column: 30, lane: :foyer)
  game
}
