// Which glass the admirers dare her to break.
import ./dare { dare_ticks }
import ./intermission { Intermission }
import ./lobby { last_tick }
import ./pitch { pitch_of, semitone }
import ./voice { Loudness, Sound }

const least_distance = 4 * semitone

// Of the glasses that suit, returns the farthest from her pitch, and on a tie the higher.
pub fn choose_glass(game: Intermission) -> Size? {
  require game.tick + dare_ticks <= last_tick

  var suitable = List<Size>()
  for id in 0..game.spots.size {
    if suits(game, id) { suitable.push(id) }
  }

  suitable.max_by(id => (distance_to(game, id), game.glassware.glasses[id].note))
}

fn suits(game: Intermission, id: Size) -> Bool {
  glass = game.glassware.glasses[id]
  glass.is_empty()
    and not glass.is_broken()
    and not game.dares.was_dared(id)
    and game.spots[id].stays_in_view(game.tick, game.tick + dare_ticks)
    and distance_to(game, id) >= least_distance
    and Loudness.all.any(loudness => breaks_alone(game, id, loudness))
}

// In cents, from her pitch.
fn distance_to(game: Intermission, id: Size) -> Int {
  (pitch_of(game.glassware.glasses[id].note) - game.voice.pitch).abs()
}

// Whether holding a glass's note would break it, and no other whole glass in view.
fn breaks_alone(game: Intermission, id: Size, loudness: Loudness) -> Bool {
  sound = Sound { pitch: pitch_of(game.glassware.glasses[id].note), loudness }
  for other, glass in game.glassware.glasses {
    would_break =
      game.is_in_view(other) and not glass.is_broken() and glass.risk_from(sound) is :breaks
    if would_break != (other == id) { return false }
  }

  true
}
