// Whole games, played in several styles, to check that the game rewards what it's about.
import random
import ./band { risk_at }
import ./bill { Item }
import ./dare_model { Model }
import ./intermission { Intermission }
import ./pitch { Note }
import ./player { Player, down, left, right, up }

type Style =
  | careful  // goes for the nearest empty glass that's in a safe gap
  | daring   // is careful, but goes for a dared glass first, and as softly as it allows
  | greedy   // goes for the nearest empty glass, whatever is beside it
  | brassy   // is greedy, and belts whenever she can
  | siren    // wails up and down the scale without looking

// A person takes about this long to react.
const ticks_per_decision = 10

fn nearest_target(game: Intermission, style: Style) -> Note? {
  targets = game.whole_glasses_in_view().filter(glass => {
    glass.is_empty() and (style is :greedy | :brassy or risk_at(game, glass.note) is not :breaks)
  })

  targets.map(glass => glass.note).min_by(note => (note - game.voice.aim).abs())
}

// Sets her loudness for the open dare, if there is one, and returns the note to go for.
fn take_up_dare(edit game: Intermission) -> Note? {
  dared = game.dares.open.map(dare => game.glassware.glasses[dare.glass_id])
  loudness = dared?.softest_to_break() else :fortissimo
  while Int(game.voice.loudness) < Int(loudness) { game.voice.swell() }
  while Int(game.voice.loudness) > Int(loudness) { game.voice.soften() }
  dared?.note else nearest_target(game, :careful)
}

fn decide(edit game: Intermission, style: Style) {
  target: Note? = match style {
    :careful | :greedy | :brassy => nearest_target(game, style)
    :daring => take_up_dare(edit game)
    :siren => (game.tick / ticks_per_decision % 48 - 24).abs()
  }

  if target is some(note) { game.voice.steer(i8(note - game.voice.aim)) }
  is_singing = game.voice.activity is :singing
  wants_to_sing = target is not none and game.voice.breath > if is_singing { 100 } else { 900 }
  if wants_to_sing != is_singing { game.voice.start_or_stop() }
  if style is :brassy and wants_to_sing { game.voice.belt() }
}

fn play(seed: Int, style: Style) -> List<Item> { play_game(u64(seed), style).glassware.bill }

// Whatever the style, the dares have to agree with the model after every tick.
fn play_game(seed: u64, style: Style) -> Intermission {
  var game = Intermission.new(seed), model = Model.new()
  game.voice.swell()
  while not game.is_over() {
    if game.tick % ticks_per_decision == 0 { decide(edit game, style) }
    game.advance()
    model.follow(game)
  }

  // Whatever the style, each broken glass is on the bill once.
  var broken = List<Int>()
  for id, glass in game.glassware.glasses {
    if glass.vibration > glass.kind.limit * 100 { broken.push(id) }
  }

  expect game.glassware.bill.map(item => Int(item.glass_id)).sorted() == broken
  game
}

fn mean_balance(style: Style) -> Int {
  var total = 0
  for seed in 0..6 { total += bill.balance(play(seed, style)) }
  total / 6
}

test "sparing the full glasses pays more than twice as well as ignoring them" {
  expect mean_balance(:careful) > max(2 * mean_balance(:greedy), 400)
}

test "wailing without looking ends in debt" { expect bill.balance(play(each(0..6), :siren)) < 0 }

test "a careful player has plenty to break, and can avoid every spill" {
  items = play(each(0..6), :careful)
  expect items.size >= 20 and not items.any(item => item.is_spill)
}

// Sums up a game as its breakages, their ticks, their notes, the charges and the streaks.
fn summary(seed: Int, style: Style) -> [Int; 5] {
  items = play(seed, style)
  [
    items.size,
    items.sum(item => item.tick),
    items.sum(item => Int(item.note)),
    bill.total_charges(items),
    items.sum(item => Int(item.streak)),
  ]
}

// These are recorded, from players who ignore the dares. Neither dares nor belts may change them.
test summary {
  1, :careful => [30, 32489, 394, 119, 52]
  1, :greedy  => [41, 45936, 525, 766, 51]
  1, :siren   => [22, 27718, 273, 1060, 10]
  2, :careful => [29, 28878, 275, 122, 43]
  2, :greedy  => [39, 46765, 399, 641, 48]
  2, :siren   => [21, 26449, 221, 938, 13]
}

test "a prize is paid just when the bill shows that she earned it" (seed: u64, style: Style) {
  set_time_limit(120s)
  game = play_game(seed, style)
  items = game.glassware.bill
  var prizes = 0
  for past in game.dares.past {
    dare = past.dare
    is_earned = items.any(item => {
      item.glass_id == dare.glass_id
        and not item.is_spill
        and dare.made_at < item.tick <= dare.made_at + 175
        and items.all(other => other == item or not (dare.made_at + 25 < other.tick <= item.tick))
    })

    expect game.dares.prize_for(dare.glass_id) == if is_earned { dare.prize } else { none }
    if is_earned { prizes += dare.prize }
  }

  expect game.dares.open is none and game.purse() == bill.balance(items) + prizes
}

fn mean_purse(style: Style) -> Int {
  List.filled_by(6, seed => play_game(u64(seed), style).purse()).sum() / 6
}

test "on average it takes a player who goes for the dares to make a success" {
  expect mean_purse(:careful) < 1000 and mean_purse(:daring) >= 1000
}

// Presses keys at random, and sums up every tick's breath, pitch, vibration and purse.
fn mash_keys(seed: Int) -> [Int; 4] {
  keys: [Str; 10] = [" ", "z", "x", left, right, up, up, down, "a", "A"]
  var player = Player.playing(Intermission.new(u64(seed)))
  var rng = random.new(u64(seed)), sums = [0; 4]
  while player.app.scene is :playing {
    if rng.below(8) == 0 { player.press(keys[rng.below(keys.size)]) }
    player.advance()
    game = player.app.game
    sums[0] += game.voice.breath
    sums[1] += game.voice.pitch
    sums[2] += game.glassware.glasses.sum(glass => Int(glass.vibration))
    sums[3] += game.purse()
  }

  sums
}

// These were recorded before there were belts, which mustn't change a game that has none.
test mash_keys {
  1 => [1798801, 3930150, 62115676, -359010]
  2 => [1860714, 2200550, 21480394, -19725]
  3 => [1795365, 2038250, 52391350, -122621]
}

// Sums up which glasses broke and when, in a way that doesn't depend on the bill's order.
fn breakages(seed: Int, style: Style) -> (Int, Int, Int) {
  items = play(seed, style)
  (items.size, items.sum(item => item.tick), items.sum(item => item.glass_id * item.tick))
}

// These are recorded, from players who don't look at the dares or the tips. No change to those may
// change what breaks, or when.
test breakages {
  0, :brassy   => (33, 36835, 1189590)
  171, :brassy => (40, 45082, 1697543)
  928, :brassy => (43, 45861, 1624783)
  0, :siren    => (13, 11750, 366946)
  171, :greedy => (44, 52070, 1885410)
}
