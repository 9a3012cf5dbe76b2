// Which glass the admirers dare her to break.
import ./dare { dare_ticks }
import ./intermission { Intermission }
import ./lobby { last_tick }
import ./pitch { pitch_of, semitone }
import ./voice { Loudness, Sound }

const least_distance = 4 * semitone

// Whether holding this glass's note would break the other, which may be the same glass, now or in
// the next 175 ticks. Both are judged at the notes that they have now.
spec fn would_break(game: Intermission, id: Size, other: Size, loudness: Loudness) -> Bool {
  glass = game.glassware.glasses[other]
  sound = Sound { pitch: 100 * game.glassware.glasses[id].note, loudness }
  not glass.is_broken()
    and glass.risk_from(sound) is :breaks
    and any tick in game.tick..=min(game.tick + 175, last_tick) {
      game.spots[other].is_in_view(tick)
    }
}

spec fn is_lone_victim(game: Intermission, id: Size, loudness: Loudness) -> Bool {
  every other in 0..game.spots.size { would_break(game, id, other, loudness) == (other == id) }
}

// Whether it's an empty glass that stays in view for 175 ticks, and could be broken alone in them.
pub spec fn is_fair_target(game: Intermission, id: Size) -> Bool {
  id < game.spots.size
    and game.tick + 175 <= last_tick
    and game.glassware.glasses[id].sips_left == 0
    and not game.glassware.glasses[id].is_broken()
    and Loudness.all.any(loudness => is_lone_victim(game, id, loudness))
    and every tick in game.tick..=game.tick + 175 { game.spots[id].is_in_view(tick) }
}

// Of the glasses that suit, returns the farthest from her pitch, and on a tie the higher.
pub fn choose_glass(game: Intermission) -> Size? {
  require game.tick + dare_ticks <= last_tick

  claim if result is some(id) { is_fair_target(game, id) and suits(game, id) }

  // Doing as she's told is no trap: the loudness that the dare's line gives breaks nothing else.
  claim if result is some(id) {
    is_lone_victim(game, id, game.glassware.glasses[id].softest_to_break())
  }

  claim every other in 0..game.spots.size {
    if suits(game, other) {
      result is some(id) and distance_to(game, other) <= distance_to(game, id)
    }
  }

  var suitable = List<Size>()
  for id in 0..game.spots.size {
    invariant every other in 0..id {
      if suits(game, other) { suitable.has(other) }
    }

    if suits(game, id) { suitable.push(id) }
  }

  suitable.max_by(id => (distance_to(game, id), game.glassware.glasses[id].note))
}

fn suits(game: Intermission, id: Size) -> Bool {
  require id < game.spots.size, game.tick + dare_ticks <= last_tick

  claim result
    == (is_fair_target(game, id) and not game.dares.was_dared(id) and distance_to(game, id) >= 400)

  glass = game.glassware.glasses[id]
  glass.is_empty()
    and not glass.is_broken()
    and not game.dares.was_dared(id)
    and game.spots[id].stays_in_view(game.tick, game.tick + dare_ticks)
    and distance_to(game, id) >= least_distance
    and Loudness.all.any(loudness => breaks_alone(game, id, loudness))
}

// In cents, from her pitch.
fn distance_to(game: Intermission, id: Size) -> Int {
  (pitch_of(game.glassware.glasses[id].note) - game.voice.pitch).abs()
}

// Whether holding a glass's note would break it, and no other whole glass that's in view at
// any time in a dare that's made now.
fn breaks_alone(game: Intermission, id: Size, loudness: Loudness) -> Bool {
  require game.tick + dare_ticks <= last_tick

  claim result == is_lone_victim(game, id, loudness)

  sound = Sound { pitch: pitch_of(game.glassware.glasses[id].note), loudness }
  for other, glass in game.glassware.glasses {
    is_victim = not glass.is_broken()
      and glass.risk_from(sound) is :breaks
      and game.spots[other].is_ever_in_view(game.tick, game.tick + dare_ticks)
    if is_victim != (other == id) { return false }
  }

  true
}
