// Whole games, played in several styles, to check that the game rewards what it's about.
import ./bill { Item }
import ./intermission { Intermission }
import ./pitch { Note }

type Style =
  | careful  // goes for the nearest empty glass that's in a safe gap
  | greedy   // goes for the nearest empty glass, whatever is beside it
  | siren    // wails up and down the scale without looking

// A person takes about this long to react.
const ticks_per_decision = 10

fn nearest_target(game: Intermission, style: Style) -> Note? {
  targets = game.whole_glasses_in_view().filter(glass => {
    glass.is_empty() and (style is :greedy or game.risk_at(glass.note) is not :breaks)
  })

  targets.map(glass => glass.note).min_by(note => (note - game.voice.aim).abs())
}

fn decide(edit game: Intermission, style: Style) {
  target: Note? = match style {
    :careful | :greedy => nearest_target(game, style)
    :siren => (game.tick / ticks_per_decision % 48 - 24).abs()
  }

  if target is some(note) { game.voice.steer(i8(note - game.voice.aim)) }
  is_singing = game.voice.activity is :singing
  wants_to_sing = target is not none and game.voice.breath > if is_singing { 100 } else { 900 }
  if wants_to_sing != is_singing { game.voice.start_or_stop() }
}

fn play(seed: Int, style: Style) -> List<Item> {
  var game = Intermission.new(u64(seed))
  game.voice.swell()
  while not game.is_over() {
    if game.tick % ticks_per_decision == 0 { decide(edit game, style) }
    game.advance()
  }

  // Whatever the style, each broken glass is on the bill once.
  var broken = List<Int>()
  for id, glass in game.glassware.glasses {
    if glass.vibration > glass.kind.limit * 100 { broken.push(id) }
  }

  expect game.glassware.bill.map(item => Int(item.glass_id)).sorted() == broken
  game.glassware.bill
}

fn mean_balance(style: Style) -> Int {
  var total = 0
  for seed in 0..6 { total += bill.balance(play(seed, style)) }
  total / 6
}

test "sparing the full glasses pays more than twice as well as ignoring them" {
  expect mean_balance(:careful) > max(2 * mean_balance(:greedy), 400)
}

test "wailing without looking ends in debt" { expect bill.balance(play(each(0..6), :siren)) < 0 }

test "a careful player has plenty to break, and can avoid every spill" {
  items = play(each(0..6), :careful)
  expect items.size >= 20 and not items.any(item => item.is_spill)
}

// Sums up a game as its breakages, their ticks, their notes, the charges and the streaks.
fn summary(seed: Int, style: Style) -> [Int; 5] {
  items = play(seed, style)
  [
    items.size,
    items.sum(item => item.tick),
    items.sum(item => Int(item.note)),
    bill.total_charges(items),
    items.sum(item => Int(item.streak)),
  ]
}

// These were recorded before there were dares, which mustn't change how a seed plays.
test summary {
  1, :careful => [30, 32489, 394, 119, 52]
  1, :greedy  => [41, 45936, 525, 766, 51]
  1, :siren   => [22, 27718, 273, 1060, 10]
  2, :careful => [29, 28878, 275, 122, 43]
  2, :greedy  => [39, 46765, 399, 641, 47]
  2, :siren   => [21, 26449, 221, 938, 13]
}
