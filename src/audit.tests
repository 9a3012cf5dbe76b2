// Checks that the dares, the bill and the prizes keep to the rules in whole games of every style.
import ./dare_model { Model }
import ./intermission { Intermission }
import ./styles { Style, watch_game }

// The dares have to agree with the model after every tick, and the rest is checked at the bell.
fn audit(seed: u64, style: Style) {
  var model = Model.new()
  finished = watch_game(seed, style, game => model.follow(game))
  expect_each_breakage_billed_once(finished)
  expect_prizes_paid_as_earned(finished)
}

fn expect_each_breakage_billed_once(game: Intermission) {
  var broken = List<Int>()
  for id, glass in game.glassware.glasses {
    if glass.vibration > glass.kind.limit * 100 { broken.push(id) }
  }

  expect game.glassware.bill.map(item => Int(item.glass_id)).sorted() == broken
}

// A prize is paid just when the bill shows that she earned it.
fn expect_prizes_paid_as_earned(game: Intermission) {
  items = game.glassware.bill
  var prizes = 0
  for past in game.dares.past {
    dare = past.dare
    is_earned = items.any(item => {
      item.glass_id == dare.glass_id
        and not item.is_spill
        and dare.made_at < item.tick <= dare.made_at + 175
        and items.all(other => other == item or not (dare.made_at + 25 < other.tick <= item.tick))
    })

    expect game.dares.prize_for(dare.glass_id) == if is_earned { dare.prize } else { none }
    if is_earned { prizes += dare.prize }
  }

  expect game.dares.open is none
  expect game.purse() == items.sum(item => item.tip - item.charge()) + prizes
}

test "the games of playtest.tests and recorded.tests keep to the rules" {
  set_time_limit(120s)
  audit(u64(each(0, 1, 2, 3, 4, 5, 171, 928)), each(Style.all))
}

test "a game with any seed keeps to the rules" (seed: u64, style: Style) {
  set_time_limit(120s)
  audit(seed, style)
}
