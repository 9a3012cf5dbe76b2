// The band on the scale: how each note is rated, and the proof that the rating keeps its promise.
import ./glass { Risk }
import ./intermission { Intermission }
import ./pitch { Note, pitch_of }
import ./voice { Loudness, Sound }

// The worst that holding this note, as loudly as she's singing now, would do to a full glass.
pub fn risk_at(game: Intermission, note: Note) -> Risk {
  claim every id in 0..game.spots.size { Int(threat(game, id, note)) <= Int(result) }
  claim result is :still or any id in 0..game.spots.size { threat(game, id, note) == result }

  sound = Sound { pitch: pitch_of(note), loudness: game.voice.sung_loudness() }
  full_glasses = game.whole_glasses_in_view().filter(glass => not glass.is_empty())
  full_glasses.map(glass => glass.risk_from(sound)).max_by(risk => Int(risk)) else :still
}

spec fn is_drink_in_view(game: Intermission, id: Size) -> Bool {
  glass = game.glassware.glasses[id]
  game.is_in_view(id) and glass.sips_left > 0 and not glass.is_broken()
}

// What holding this note would do to one glass, worked out apart from `risk_at`.
spec fn threat(game: Intermission, id: Size, note: Note) -> Risk {
  loudness: Loudness = if game.voice.belt_ticks_left > 0 {
    :fortissimo
  } else {
    game.voice.loudness
  }

  sound = Sound { pitch: 100 * note, loudness }
  if is_drink_in_view(game, id) { game.glassware.glasses[id].risk_from(sound) } else { :still }
}

// Reads the band at the note that she's holding, and then plays a tick. The game doesn't run this,
// which is only here for its claims.
pub fn linger(edit game: Intermission, note: Note) -> Risk {
  require game.voice.aim == note and game.voice.pitch == 100 * note

  claim game.spots == old game.spots

  // A safe note adds nothing to any drink, and a wavy one breaks none.
  claim every id, before in (old game).glassware.glasses {
    after = game.glassware.glasses[id]
    if is_drink_in_view(old game, id) and after.sips_left == before.sips_left {
      match result {
        :still => after.vibration <= before.vibration
        :rings => not after.is_broken()
        :breaks => true
      }
    }
  }

  // A warning is never false: some drink gains vibration, unless it's sipped or carried out.
  claim if result is :breaks and not (old game).is_over() and game.voice.activity is :singing {
    any id, before in (old game).glassware.glasses {
      after = game.glassware.glasses[id]
      is_drink_in_view(old game, id)
        and (after.vibration > before.vibration
          or after.sips_left < before.sips_left
          or not game.is_in_view(id))
    }
  }

  shown = risk_at(game, note)
  game.advance()
  shown
}
