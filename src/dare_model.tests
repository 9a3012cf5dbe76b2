// A slow and plain version of the dares, from the rules in NOTES.md. It only watches the glasses
// and her pitch, and shares no code with the real dares.
import ./glass { Kind }
import ./intermission { Intermission }

pub type Model {
  dared: List<Int> = [],
  made_at: Int? = none,  // while the last of those is open
  due: Int = 125,
  prize: Int = 40,
  winnings: Int = 0,
}

pub fn Model.new() -> Model { Model {} }

// The softest loudness that breaks a glass from this many semitones away, from 0 for p to 3 for ff.
table loudness_needed(kind: Kind, semitones: Int) -> Int? {
  :flute  | 0 => 0
  :coupe  | 0 => 1
  :goblet | 0 => 2
  :flute  | 1 => 2
  _       | 1 => 3
  _       | _ => none
}

// Whether the glass is in view, now and in each of the next 175 ticks.
fn sightings(game: Intermission, id: Int) -> List<Bool> {
  List.filled_by(176, at => 2 <= game.spots[id].column(game.tick + at) <= 77)
}

// The glasses that she would break by holding this note, now or in the next 175 ticks.
fn victims(game: Intermission, note: Int, loudness: Int) -> List<Int> {
  var found = List<Int>()
  for id, glass in game.glassware.glasses {
    if glass.is_broken() { continue }
    needed = loudness_needed(glass.kind, (glass.note - note).abs()) else continue
    if loudness >= needed and sightings(game, id).has(true) { found.push(id) }
  }

  found
}

fn Model.choose(self, game: Intermission) -> Int? {
  for cents in reverse 400..=2400 by 50 {
    for side in [1, -1] {
      for id, glass in game.glassware.glasses {
        if 100 * glass.note != game.voice.pitch + side * cents { continue }
        if glass.is_broken() or glass.sips_left > 0 or @dared.has(id) { continue }
        if sightings(game, id).has(false) { continue }
        if [0, 1, 2, 3].any(loudness => victims(game, glass.note, loudness) == [id]) { return id }
      }
    }
  }

  none
}

fn Model.end_dare(edit self, tick: Int, is_won: Bool) {
  if is_won { @winnings += @prize }
  @prize = if is_won { min(@prize + 20, 100) } else { 40 }
  @made_at = none
  @due = tick + 75
}

// Catches up with the tick that has just passed, and expects the game's dares to agree.
pub fn Model.follow(edit self, game: Intermission) {
  if @made_at is some(made_at) {
    id = @dared[@dared.size - 1]
    if game.glassware.bill.any(item => item.glass_id != id and item.tick > made_at + 25) {
      @end_dare(game.tick, is_won: false)
    } else if game.glassware.glasses[id].is_broken() {
      @end_dare(game.tick, is_won: true)
    } else if game.tick == made_at + 175 {
      @end_dare(game.tick, is_won: false)
    }
  } else if @due <= game.tick <= 2075 and @choose(game) is some(id) {
    @dared.push(id)
    @made_at = game.tick
  }

  expect game.dares.winnings() == @winnings and game.dares.count_made() == @dared.size
  expect game.dares.open.map(dare => Int(dare.made_at)) == @made_at
  if game.dares.open is some(dare) {
    expect @dared.last() == dare.glass_id and dare.prize == @prize
  }
}
