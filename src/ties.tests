// Glasses that break in the same tick. Her pitch and her aim begin at C5, with f set.
import ./glass { Glass, Kind, ringing_at }
import ./player { Player }

const c5 = 12

// Each item of the bill, as its kind, its tip and its charge.
fn Player.items(self) -> List<(Kind, Int, Int)> {
  @app.game.glassware.bill.map(item => (item.kind, item.tip, item.charge()))
}

fn Player.bring_in_either_order(edit self, a: Glass, b: Glass) {
  for glass in each([a, b], [b, a]) { @bring(glass) }
}

test "with seed 171, the empty coupe is billed before the Campari, and she has no streak" {
  var player = Player.with_seed(171)
  player.shatter(c5)
  expect player.items() == [(:coupe, 15, 4), (:coupe, 0, 78)]
  expect player.app.game.glassware.streak == 0 and not player.screen().contains("Streak")
}

test "an empty goblet that breaks with a full one gets her streak of four, which then ends" {
  var player = Player.with_glasses(List.filled(4, Glass.new(:flute, c5, 0)))
  player.shatter(c5)
  expect player.app.game.glassware.streak == 4
  player.bring_in_either_order(Glass.new(:goblet, c5, 0), Glass.new(:goblet, c5, 1))
  player.press("b")
  player.wait(200ms)
  expect player.items()[4..] == [(:goblet, 100, 5), (:goblet, 0, 70)]
  expect player.app.game.glassware.streak == 0
}

test "a flute is counted before a goblet that breaks with it" {
  var player = Player.with_glasses([])
  player.bring_in_either_order(
    ringing_at(Glass.new(:flute, c5, 0), 49),
    ringing_at(Glass.new(:goblet, c5, 0), 89),
  )
  player.press(" ")
  player.wait(40ms)
  expect player.items() == [(:flute, 10, 3), (:goblet, 40, 5)]
  expect player.app.game.glassware.streak == 2
}
