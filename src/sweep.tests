// The claim would also hold of a `sweep` that gave up at once, so these check that it plays on.
fn ticks(count: Size) -> List<Move> { List.filled(count, Move.tick) }

test "a fortissimo sweep of the whole scale rings every glass in view, right up to the bell" {
  var game = Intermission.new(u64(each(0..3)))
  (there, back) = each((Direction.upward, Direction.downward), (:downward, :upward))
  sweep(edit game, back, [:steer(i8(12 * back.sign)), :swell, :start_or_stop])
  sweep(edit game, back, ticks(24) + [:start_or_stop])

  start = each(300, 1200, last_tick - 48)
  sweep(edit game, there, ticks(start - 24) + [:steer(i8(24 * there.sign)), :start_or_stop])
  before = game
  expect before.glassware.glasses.all(glass => glass.vibration == 0)

  sweep(edit game, there, ticks(60))
  expect game.tick == start + 48 and game.voice.pitch - before.voice.pitch == 2400 * there.sign
  expect game.glassware.bill.is_empty()
  for id, glass in game.glassware.glasses {
    if before.is_in_view(id) and game.is_in_view(id) { expect glass.vibration > 0 }
  }
}

test "a sweep plays on through a belt" {
  var game = Intermission.new(1)
  sweep(edit game, :upward, [Move.steer(12), :belt] + ticks(30))
  expect game.voice.pitch == 2400 and game.voice.breath == 1000 - 5 * 60 - 19 * 6
}
