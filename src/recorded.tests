// Sums that were recorded from whole games. They don't say that the game is right, only that a seed
// and the same keys play as they did. A failure means that a player would get a different game.
//
// If that wasn't meant, mend the code. Record a table again only when a rule that it depends on has
// changed on purpose: copy in the sums that the failure prints, and say why in the commit.
import random
import ./bill
import ./intermission { Intermission }
import ./player { Player, down, left, right, up }
import ./styles { Style, play_game }

// Sums up which glasses broke and when, in a way that doesn't depend on the bill's order.
fn breakages(seed: u64, style: Style) -> (Int, Int, Int) {
  items = play_game(seed, style).glassware.bill
  (items.size, items.sum(item => item.tick), items.sum(item => item.glass_id * item.tick))
}

// Rule 12. These depend on the trays, the sips, her voice and how glasses ring. The players don't
// look at the dares or the money, so no change to those is a reason to record this table again.
test breakages {
  0, :brassy   => (33, 36835, 1189590)
  171, :brassy => (40, 45082, 1697543)
  928, :brassy => (43, 45861, 1624783)
  0, :siren    => (13, 11750, 366946)
  171, :greedy => (44, 52070, 1885410)
}

// Sums up a game as its breakages, their ticks, their notes, the charges and the streaks.
fn summary(seed: u64, style: Style) -> [Int; 5] {
  items = play_game(seed, style).glassware.bill
  [
    items.size,
    items.sum(item => item.tick),
    items.sum(item => Int(item.note)),
    bill.total_charges(items),
    items.sum(item => Int(item.streak)),
  ]
}

// These also depend on the prices and the streaks. The players ignore the dares and never belt, so
// a change to either of those should leave this table alone.
test summary {
  1, :careful => [30, 32489, 394, 119, 52]
  1, :greedy  => [41, 45936, 525, 766, 51]
  1, :siren   => [22, 27718, 273, 1060, 10]
  2, :careful => [29, 28878, 275, 122, 43]
  2, :greedy  => [39, 46765, 399, 641, 48]
  2, :siren   => [21, 26449, 221, 938, 13]
}

// Presses keys at random, and sums up every tick's breath, pitch, vibration and purse.
fn mash_keys(seed: u64) -> [Int; 4] {
  // `a` and `A` stand for keys that the game doesn't use, which have to do nothing. If `a` gets a
  // use, put other idle keys in their places, since the list's length and order decide each draw.
  keys: [Str; 10] = [" ", "z", "x", left, right, up, up, down, "a", "A"]
  var player = Player.playing(Intermission.new(seed))
  var rng = random.new(seed), sums = [0; 4]
  while player.app.scene is :playing {
    if rng.below(8) == 0 { player.press(keys[rng.below(keys.size)]) }
    player.advance()
    game = player.app.game
    sums[0] += game.voice.breath
    sums[1] += game.voice.pitch
    sums[2] += game.glassware.glasses.sum(glass => Int(glass.vibration))
    sums[3] += game.purse()
  }

  sums
}

// These also depend on what the keys do, and on the tips and the prizes. No key here is `b`, so a
// change to belts should leave this table alone.
test mash_keys {
  1 => [1798801, 3930150, 62115676, -359010]
  2 => [1860714, 2200550, 21480394, -19725]
  3 => [1795365, 2038250, 52391350, -122621]
}
