// Simulated players, who each play whole games in a style of their own.
import ./band { risk_at }
import ./intermission { Intermission }
import ./pitch { Note }

pub type Style =
  | careful  // goes for the nearest empty glass that's in a safe gap
  | daring   // is careful, but goes for a dared glass first, and as softly as it allows
  | greedy   // goes for the nearest empty glass, whatever is beside it
  | brassy   // is greedy, and belts whenever she can
  | siren    // wails up and down the scale without looking

// A person takes about this long to react.
const ticks_per_decision = 10

fn nearest_target(game: Intermission, style: Style) -> Note? {
  targets = game.whole_glasses_in_view().filter(glass => {
    glass.is_empty() and (style is :greedy | :brassy or risk_at(game, glass.note) is not :breaks)
  })

  targets.map(glass => glass.note).min_by(note => (note - game.voice.aim).abs())
}

// Sets her loudness for the open dare, if there is one, and returns the note to go for.
fn take_up_dare(edit game: Intermission) -> Note? {
  dared = game.dared_glass()
  loudness = dared?.softest_to_break() else :fortissimo
  while Int(game.voice.loudness) < Int(loudness) { game.voice.swell() }
  while Int(game.voice.loudness) > Int(loudness) { game.voice.soften() }
  dared?.note else nearest_target(game, :careful)
}

fn decide(edit game: Intermission, style: Style) {
  target: Note? = match style {
    :careful | :greedy | :brassy => nearest_target(game, style)
    :daring => take_up_dare(edit game)
    :siren => (game.tick / ticks_per_decision % 48 - 24).abs()
  }

  if target is some(note) { game.voice.steer(i8(note - game.voice.aim)) }
  is_singing = game.voice.activity is :singing
  wants_to_sing = target is not none and game.voice.breath > if is_singing { 100 } else { 900 }
  if wants_to_sing != is_singing { game.voice.start_or_stop() }
  if style is :brassy and wants_to_sing { game.voice.belt() }
}

// Plays to the bell, and shows `watch` the game after every tick.
pub fn watch_game(seed: u64, style: Style, watch: fn(Intermission)) -> Intermission {
  var game = Intermission.new(seed)
  game.voice.swell()
  while not game.is_over() {
    if game.tick % ticks_per_decision == 0 { decide(edit game, style) }
    game.advance()
    watch(game)
  }

  game
}

pub fn play_game(seed: u64, style: Style) -> Intermission {
  watch_game(seed, style, _ => {})
}
