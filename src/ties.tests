// Glasses that break in the same tick. Her pitch and her aim begin at C5, with f set.
import random
import ./bill { Streak }
import ./glass { Glass, Kind, Sips, ringing_at }
import ./intermission { Intermission }
import ./notes { c5 }
import ./player { Player }
import ./staging { lobby_with }

// Each item of the bill, as its kind, its tip and its charge.
fn Player.items(self) -> List<(Kind, Int, Int)> {
  @app.game.glassware.bill.map(item => (item.kind, item.tip, item.charge()))
}

fn Player.bring_in_either_order(edit self, a: Glass, b: Glass) {
  for glass in each([a, b], [b, a]) { @bring(glass) }
}

test "with seed 171, the empty coupe is billed before the Campari, and she has no streak" {
  var player = Player.playing(Intermission.new(171))
  player.shatter(c5)
  expect player.items() == [(:coupe, 15, 4), (:coupe, 0, 78)]
  expect player.app.game.glassware.streak == 0 and not player.screen().contains("Streak")
}

test "an empty goblet that breaks with a full one gets her streak of four, which then ends" {
  var player = Player.playing(lobby_with(List.filled(4, Glass.new(:flute, c5, 0))))
  player.shatter(c5)
  expect player.app.game.glassware.streak == 4
  player.bring_in_either_order(Glass.new(:goblet, c5, 0), Glass.new(:goblet, c5, 1))
  player.press("b")
  player.wait(ticks: 5)
  expect player.items()[4..] == [(:goblet, 100, 5), (:goblet, 0, 70)]
  expect player.app.game.glassware.streak == 0
}

test "a flute is counted before a goblet that breaks with it" {
  var player = Player.playing(lobby_with([]))
  player.bring_in_either_order(
    ringing_at(Glass.new(:flute, c5, 0), 49),
    ringing_at(Glass.new(:goblet, c5, 0), 89),
  )
  player.press(" ")
  player.wait(ticks: 1)
  expect player.items() == [(:flute, 10, 3), (:goblet, 40, 5)]
  expect player.app.game.glassware.streak == 2
}

// Builds up a streak, and then breaks all of these glasses in one tick.
fn after_tie(streak: Streak, glasses: [Glass]) -> Player {
  var player =
    Player.playing(lobby_with(List.filled(streak, ringing_at(Glass.new(:flute, c5, 0), 50))))
  player.press(" ")
  player.advance()
  for glass in glasses { player.bring(ringing_at(glass, glass.kind.limit)) }
  player.advance()
  expect player.items().size == streak + glasses.size
  player
}

test "wherever tied glasses stand, the empty ones tip thinnest first, and a spill ends the streak" (
  streak: Streak,
  empties: List<Kind>,
  drinks: List<Kind>,
  seed: u64,
) {
  var tips = List<Int>(), count = Int(streak)
  for (kind, tip) in [(Kind.flute, 10), (Kind.coupe, 15), (Kind.goblet, 20)] {
    for _ in 0..empties.count(empty => empty == kind) {
      count = min(count + 1, 5)
      tips.push(tip * count)
    }
  }

  var glasses = empties.map(kind => Glass.new(kind, c5, 0)), rng = random.new(seed)
  glasses.append(drinks.map(kind => Glass.new(kind, c5, 1)))
  rng.shuffle(edit glasses)
  player = after_tie(streak, glasses)
  tied = player.app.game.glassware.bill[streak..]
  expect tied.map(item => item.tip) == tips + List.filled(drinks.size, 0)
  expect player.app.game.glassware.streak == if drinks.is_empty() { count } else { 0 }
  expect tied[empties.size..].map(item => item.glass_id).is_sorted()
}
