// The proof that the band on the scale keeps its promise. The game doesn't run this module.
import ./glass { Risk }
import ./intermission { Intermission, is_drink_in_view }
import ./pitch { Note }

// Reads the band at the note that she's holding, and then plays a tick.
pub fn linger(edit game: Intermission, note: Note) -> Risk {
  require game.voice.aim == note and game.voice.pitch == 100 * note

  claim game.spots == old game.spots

  // A safe note adds nothing to any drink, and a wavy one breaks none.
  claim every id, before in (old game).glassware.glasses {
    after = game.glassware.glasses[id]
    if is_drink_in_view(old game, id) and after.sips_left == before.sips_left {
      match result {
        :still => after.vibration <= before.vibration
        :rings => not after.is_broken()
        :breaks => true
      }
    }
  }

  // A warning is never false: some drink gains vibration, unless it's sipped or carried out.
  claim if result is :breaks and not (old game).is_over() and game.voice.activity is :singing {
    any id, before in (old game).glassware.glasses {
      after = game.glassware.glasses[id]
      is_drink_in_view(old game, id)
        and (after.vibration > before.vibration
          or after.sips_left < before.sips_left
          or not game.is_in_view(id))
    }
  }

  shown = game.risk_at(note)
  game.advance()
  shown
}
