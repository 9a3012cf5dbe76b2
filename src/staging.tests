// Sets the scene for a test, with no screen.
import ./intermission { Intermission }
import ./lobby { Tick }

// Plays on to that tick. Nothing is drawn, so this is quicker than a Player's `wait`.
pub fn advance_to(edit game: Intermission, tick: Tick) {
  while game.tick < tick { game.advance() }
}
