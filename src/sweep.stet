// The proof that a sweep spares a still glass. The game doesn't run this module, which plays the
// game's own ticks so that a claim can speak of many of them.
import ./glass { Glass, Kind, has_heard_once, is_retuned_fairly, loudest_drive }
import ./intermission { Intermission }
import ./lobby { last_tick }
import ./pitch { Pitch, pitch_of }
import ./rules { heard_by }
import ./voice { Sound, Voice }

pub table Direction | sign: Int {
  upward            | 1
  downward          | -1
}

// All that can happen in a game: the player works a control, or a tick passes.
pub type Move = steer(i8) | swell | soften | start_or_stop | belt | tick

fn is_heading(voice: Voice, direction: Direction) -> Bool {
  match direction {
    :upward => pitch_of(voice.aim) > voice.pitch
    :downward => pitch_of(voice.aim) < voice.pitch
  }
}

// Plays any moves, from any point in a game, until she would hold a note or turn back.
pub fn sweep(edit game: Intermission, direction: Direction, moves: [Move]) {
  claim game.spots == old game.spots

  // Every glass that was still at the start is whole at the end.
  claim every id, glass in (old game).glassware.glasses {
    if glass.vibration == 0 { not game.glassware.glasses[id].is_broken() }
  }

  for move in moves {
    invariant game.spots == old game.spots
    invariant every id, glass in (old game).glassware.glasses {
      if glass.vibration == 0 {
        can_stand_the_rest(game.glassware.glasses[id], game.voice.pitch, direction)
      }
    }

    match move {
      :steer(semitones) => game.voice.steer(semitones)
      :swell => game.voice.swell()
      :soften => game.voice.soften()
      :start_or_stop => game.voice.start_or_stop()
      :belt => game.voice.belt()
      :tick if game.voice.activity is :singing and not is_heading(game.voice, direction) => return
      :tick => sweep_one_tick(edit game, direction)
    }
  }
}

// The most that she can still add to a glass when she's this many cents past its note. She passes
// each half semitone once, and a glass only takes up those within a whole tone.
spec fn drive_to_come(past: Int) -> Int {
  [-150, -100, -50, 0, 50, 100, 150].sum(cents => if cents > past {
    loudest_drive(cents)
  } else {
    0
  })
}

// A sip can lift a glass ahead of her again, at worst to hear the loudest part of the sweep twice.
spec fn drive_per_sip(kind: Kind) -> Int {
  drive_to_come(-50 * kind.sip_step) - drive_to_come(50 * kind.sip_step)
}

spec fn cents_past(glass: Glass, pitch: Int, direction: Direction) -> Int {
  direction.sign * (pitch - 100 * glass.note)
}

// What a glass would hold after the sweep if it never faded, and every sip came at the worst time.
spec fn worst_case(glass: Glass, pitch: Int, direction: Direction) -> Int {
  glass.vibration
    + drive_to_come(cents_past(glass, pitch, direction))
    + glass.sips_left * drive_per_sip(glass.kind)
}

spec fn can_stand_the_rest(glass: Glass, pitch: Int, direction: Direction) -> Bool {
  worst_case(glass, pitch, direction) <= 100 * glass.kind.limit
}

fn sweep_one_tick(edit game: Intermission, direction: Direction) {
  require game.voice.activity is not :singing or is_heading(game.voice, direction)

  claim game.spots == old game.spots
  claim every id, glass in (old game).glassware.glasses {
    if can_stand_the_rest(glass, old game.voice.pitch, direction) {
      can_stand_the_rest(game.glassware.glasses[id], game.voice.pitch, direction)
    }
  }

  spec before = game
  game.advance()
  prove every id, glass in before.glassware.glasses {
    if before.tick < last_tick and can_stand_the_rest(glass, before.voice.pitch, direction) {
      can_stand_the_rest(game.glassware.glasses[id], game.voice.pitch, direction)
    }
  } by {
    tick_is_allowed_for(
      glass,
      game.glassware.glasses[id],
      before.voice.pitch,
      game.voice.pitch,
      heard_by(before, game, id),
      direction,
    )
  }
}

// The worst case never gets worse, at the tick's sips or when the glass hears her.
proof fn tick_is_allowed_for(
  before: Glass,
  after: Glass,
  from: Pitch,
  to: Pitch,
  sound: Sound?,
  direction: Direction,
) {
  require is_retuned_fairly(before, after), has_heard_once(before, after, sound)
  require from % 50 == 0
  require to == from + 50 * direction.sign or (to == from and sound is none)
  require if sound is some(sung) { sung.pitch == to and not sung.is_belted }

  claim worst_case(after, to, direction) <= worst_case(before, from, direction)

  sips_are_allowed_for(before, after, from, direction)
  hearing_is_allowed_for(before, after, from, to, sound, direction)
}

proof fn sips_are_allowed_for(before: Glass, after: Glass, pitch: Pitch, direction: Direction) {
  require is_retuned_fairly(before, after), pitch % 50 == 0

  claim drive_to_come(cents_past(after, pitch, direction))
      + after.sips_left * drive_per_sip(after.kind)
    <= drive_to_come(cents_past(before, pitch, direction))
      + before.sips_left * drive_per_sip(before.kind)
}

proof fn hearing_is_allowed_for(
  before: Glass,
  after: Glass,
  from: Pitch,
  to: Pitch,
  sound: Sound?,
  direction: Direction,
) {
  require has_heard_once(before, after, sound)
  require from % 50 == 0
  require to == from + 50 * direction.sign or (to == from and sound is none)
  require if sound is some(sung) { sung.pitch == to and not sung.is_belted }

  claim after.vibration + drive_to_come(cents_past(after, to, direction))
    <= before.vibration + drive_to_come(cents_past(after, from, direction))
}
