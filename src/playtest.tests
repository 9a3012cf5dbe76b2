// Checks the balance: that in whole games, the game rewards what it's about.
import ./bill
import ./styles { Style, play_game }

const seeds: [u64; 6] = [0, 1, 2, 3, 4, 5]

fn mean_balance(style: Style) -> Int {
  seeds.sum(seed => bill.balance(play_game(seed, style).glassware.bill)) / seeds.size
}

fn mean_purse(style: Style) -> Int {
  seeds.sum(seed => play_game(seed, style).purse()) / seeds.size
}

test "sparing the full glasses pays more than twice as well as ignoring them" {
  expect mean_balance(:careful) > max(2 * mean_balance(:greedy), 400)
}

test "wailing without looking ends in debt" {
  expect bill.balance(play_game(each(seeds), :siren).glassware.bill) < 0
}

test "a careful player has plenty to break, and can avoid every spill" {
  items = play_game(each(seeds), :careful).glassware.bill
  expect items.size >= 20 and not items.any(item => item.is_spill)
}

test "on average it takes a player who goes for the dares to make a success" {
  expect mean_purse(:careful) < 1000 and mean_purse(:daring) >= 1000
}
