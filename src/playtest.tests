// Checks the balance: that in whole games, the game rewards what it's about.
import ./intermission { Intermission }
import ./styles { Style, play_game }

const seeds: [u64; 6] = [0, 1, 2, 3, 4, 5]

fn mean_purse(style: Style) -> Int {
  seeds.sum(seed => play_game(seed, style).purse()) / seeds.size
}

fn before_prizes(game: Intermission) -> Int { game.purse() - game.dares.winnings() }

fn mean_before_prizes(style: Style) -> Int {
  seeds.sum(seed => before_prizes(play_game(seed, style))) / seeds.size
}

test "before prizes, sparing the full glasses pays more than twice as well as ignoring them" {
  expect mean_before_prizes(:careful) > max(2 * mean_before_prizes(:greedy), 400)
}

test "before prizes, wailing without looking ends in debt" {
  expect before_prizes(play_game(each(seeds), :siren)) < 0
}

test "a careful player has plenty to break, and can avoid every spill" {
  items = play_game(each(seeds), :careful).glassware.bill
  expect items.size >= 20 and not items.any(item => item.is_spill)
}

test "on average it takes a player who goes for the dares to make a success" {
  expect mean_purse(:careful) < 1000 and mean_purse(:daring) >= 1000
}

// If these change, change them in README.md and in the comment on `review` too.
test "the averages that are quoted elsewhere are true" {
  expect [Style.careful, :greedy].map(style => mean_before_prizes(style)) == [557, 112]
  expect [Style.careful, :greedy, :daring].map(style => mean_purse(style)) == [810, 625, 1184]
}
