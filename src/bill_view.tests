// These compare the bill that the player reads with the glasses that broke, and not with its items.
import ./dare { Dares }
import ./glass { Glass }
import ./notes { c4, c5, c6, e4, e5, g_sharp4, g_sharp5 }
import ./player { Player, down, right, squeezed, up }
import ./staging { lobby_with, lobby_with_dare, two_trays }

const page_up = "\x1b[5~"
const page_down = "\x1b[6~"

fn page_of(edit player: Player) -> List<Text> {
  player.squeezed_rows()[4..17].filter(row => not row.is_empty())
}

test "the bill itemizes an empty glass and a spill, and adds them up" {
  var player = Player.playing(two_trays())
  player.press("{right}{right} ")
  player.wait(ticks: 35)
  player.press("zz{right}")
  player.wait(ticks: 60)
  player.press("q")
  lines = player.squeezed_rows()
  expect lines[4] == "1 0:01 D5 Empty coupe 4 · · 15"
  expect lines[5] == "2 0:03 G4 Goblet of claret 5 5 60 ·" and lines[6] == ""
  expect lines[18] == "1 empty, 1 spilled Tips from admirers 15"
  expect lines[19] == "Dares won: 0 of 0, for 0 crowns Less charges 74"
    and lines[20] == "The manager would like a word. Madame owes 59"
}

test "a clean performance ends in profit, with a kind review" {
  var player = Player.playing(two_trays())
  player.press("{right}{right} ")
  player.wait(ticks: 50)
  player.press("q")
  expect player.squeezed_rows()[20] == "A promising little tinkle. Madame takes home 11"
}

// Breaks all of these glasses, which ring at C5, in one breath, and asks for the bill.
fn after_breaking(glasses: [Glass]) -> Player {
  var player = Player.playing(lobby_with(glasses))
  player.press("{up} ")
  player.wait_until(25)
  player.press("q")
  player
}

fn bill_for(kind: Kind, sips: Int) -> Text {
  var player = after_breaking([Glass.new(kind, c5, sips)])
  page_of(edit player).join("\n")
}

test bill_for {
  :flute, 0  => "1 0:00 C5 Empty flute 3 · · 10"
  :flute, 1  => "1 0:00 C5 Flute of champagne 3 9 60 ·"
  :flute, 3  => "1 0:00 C5 Flute of champagne 3 27 60 ·"
  :coupe, 0  => "1 0:00 C5 Empty coupe 4 · · 15"
  :coupe, 1  => "1 0:00 C5 Coupe of Campari 4 7 60 ·"
  :coupe, 3  => "1 0:00 C5 Coupe of Campari 4 21 60 ·"
  :goblet, 0 => "1 0:01 C5 Empty goblet 5 · · 20"
  :goblet, 1 => "1 0:01 C5 Goblet of claret 5 5 60 ·"
  :goblet, 3 => "1 0:01 C5 Goblet of claret 5 15 60 ·"
}

test "the stars on a line of the bill say how many times its tip was multiplied" {
  var player = after_breaking(List.filled(6, Glass.new(:flute, c5, 0)))
  expect page_of(edit player) == [
    "1 0:00 C5 Empty flute 3 · · 10",
    "2 0:00 C5 Empty flute ★★ 3 · · 20",
    "3 0:00 C5 Empty flute ★★★ 3 · · 30",
    "4 0:00 C5 Empty flute ★★★★ 3 · · 40",
    "5 0:00 C5 Empty flute ★★★★★ 3 · · 50",
    "6 0:00 C5 Empty flute ★★★★★ 3 · · 50",
  ]
}

// Returns the numbers of the items that are showing, and checks that the rules count the others.
fn numbers_shown(edit player: Player, total: Int) -> List<Int> {
  numbers =
    page_of(edit player).map(row => row.cut(' ').0.to_int() else panic("each item has a number"))
  expect numbers.size == min(total, 13)

  (above, below) = (numbers[0] - 1, total - numbers[numbers.size - 1])
  rows = player.screen().lines().map(row => squeezed(row.replace("─", "")))
  expect rows[3] == if above == 0 { "" } else { "↑ {above} more" }
  expect rows[17] == if below == 0 { "" } else { "↓ {below} more" }
  numbers
}

test "the arrows and the page keys go through a bill of any length and back, and skip no item" {
  total = each(1, 12, 13, 14, 26, 27, 40)
  (forward, back, step) = each((down, up, 1), (page_down, page_up, 13))
  var player = after_breaking(List.filled(total, Glass.new(:flute, c5, 0))), first = 1
  for (key, change) in [(forward, step), (back, -step)] {
    for _ in 0..=total / step + 1 {
      expect numbers_shown(edit player, total) == List.filled_by(min(total, 13), row => first + row)
      player.press(key)
      first = (first + change).clamp(1, max(total - 12, 1))
    }
  }
}

test "scrolling through a long bill shows each broken glass exactly once" {
  var player = Player.new(), shown = Map<Int, Text>()
  player.wreck_the_lobby()
  for _ in 0..100 {
    for line in player.screen().lines()[4..17] {
      words = line.words().list()
      shown[words[0].to_int() else panic("each item has a number")] = words[2]
    }

    player.press(down)
  }

  broken = player.app.game.glassware.glasses.filter(glass => glass.is_broken())
  expect broken.size > 2 * items_per_page
  expect shown.values().sorted() == broken.map(glass => name_of(glass.note)).sorted()
  expect player.screen().contains("↑ {broken.size - items_per_page} more")
}

test "an empty bill says so, however it's scrolled" {
  var player = after_breaking([])
  player.press(each(up, down, page_up, page_down))
  expect page_of(edit player) == ["Nothing was broken."] and not player.screen().contains("more")
}

table wording(kind: Kind, sips: Int) -> Str {
  :flute  | 0 => "Empty flute"
  :flute  | _ => "Flute of champagne"
  :coupe  | 0 => "Empty coupe"
  :coupe  | _ => "Coupe of Campari"
  :goblet | 0 => "Empty goblet"
  :goblet | _ => "Goblet of claret"
}

test "paging through a whole game's bill lists each breakage in order, and the lines add up" {
  var player = Player.new(), breakages = List<Text>()
  player.press(up)
  while player.app.scene is :playing {
    player.attack_a_glass()
    before = player.app.game.glassware.glasses
    player.advance()
    var broken = List<Glass>()
    for id, glass in player.app.game.glassware.glasses {
      if glass.is_broken() and not before[id].is_broken() { broken.push(glass) }
    }

    empties = broken.filter(glass => glass.is_empty()).sorted_by(glass => glass.kind.limit)
    for glass in empties + broken.filter(glass => not glass.is_empty()) {
      time = clock_text(player.app.game.tick / 25)
      breakages.push("{time} {name_of(glass.note)} {wording(glass.kind, glass.sips_left)}")
    }
  }

  // The last page may overlap the one before it.
  var listed = List<Text>()
  for _ in 0..=breakages.size / 13 {
    for row in page_of(edit player) { listed.push_unique(row) }
    player.press(page_down)
  }

  expect breakages.size > 26 and listed.size == breakages.size
  var charges = 0, tips = 0
  for at, row in listed {
    expect row.starts_with("{at + 1} {breakages[at]} ")
    amounts = row.replace("·", "0")
      .words()
      .list()
      .last_items(4)
      .map(word => word.to_int() else panic("it's an amount"))
    charges += amounts[..3].sum()
    tips += amounts[3]
  }

  empty = breakages.count(breakage => breakage.contains("Empty"))
  rows = player.squeezed_rows()
  expect rows[18] == "{empty} empty, {breakages.size - empty} spilled Tips from admirers {tips}"
  expect rows[19].starts_with("Dares won: {listed.count(row => row.contains("♥"))} of ")
  expect rows[19].ends_with(" crowns Less charges {charges}")
  expect rows[20].ends_with("Madame owes {charges - tips}")
}

test review {
  0    => "Nothing gained. How very dull."
  1    => "A promising little tinkle."
  299  => "A promising little tinkle."
  300  => "The waiters have learned to flinch."
  999  => "The waiters have learned to flinch."
  1000 => "A smashing success!"
  1499 => "A smashing success!"
  1500 => "La Divina! The glazier sends roses."
}

// Spills two flutes, a coupe and this glass in one belt, and returns the last line of the bill.
fn verdict_after_belt(kind: Kind, sips: Int) -> Text {
  flutes = List.filled(2, Glass.new(:flute, c5, 1))
  glasses = flutes + [Glass.new(:coupe, c5, 2), Glass.new(kind, c5, sips)]
  var player = Player.playing(lobby_with(glasses))
  player.press("b")
  player.wait(ticks: 5)
  player.press("q")
  player.squeezed_rows()[20]
}

test verdict_after_belt {
  :coupe, 2  => "The manager would like a word. Madame owes 300"
  :goblet, 3 => "Madame is barred from the building. Madame owes 302"
}

fn foot_of(edit player: Player) -> List<Text> { player.squeezed_rows()[18..=20] }

test "a prize goes into her purse at once, and onto its glass's line, and no streak multiplies it" {
  var player = Player.playing(lobby_with_dare([Glass.new(:flute, c5, 0), Glass.new(:coupe, e4, 0)]))
  player.shatter(c5)
  expect player.screen().lines()[0].contains(" 7 crowns")
  player.shatter(e4)
  expect player.screen().lines()[0].contains(" 73 crowns")
  player.press("q")
  expect page_of(edit player)
    == ["1 0:05 C5 Empty flute 3 · · 10", "2 0:07 E4 Empty coupe ★★ ♥ 4 · · 70"]
  expect foot_of(edit player) == [
    "2 empty, 0 spilled Tips from admirers 80",
    "Dares won: 1 of 1, for 40 crowns Less charges 7",
    "A promising little tinkle. Madame takes home 73",
  ]
}

test "the longest description keeps the columns in line" {
  var player = Player.playing(
    lobby_with_dare(List.filled(4, Glass.new(:flute, c5, 0)) + [Glass.new(:goblet, e4, 0)])
  )
  player.shatter(c5)
  player.shatter(e4)
  player.press("q")
  expect player.screen().lines()[7..=8].map(row => copy row.trim()) == [
    "4  0:05  C5    Empty flute ★★★★             3        ·        ·       40",
    "5  0:07  E4    Empty goblet ★★★★★ ♥         5        ·        ·      140",
  ]
}

test "a dared glass that breaks too late has an ordinary line" {
  var player = Player.playing(lobby_with_dare([Glass.new(:flute, e5, 0)]))
  player.wait_until(278)  // Sliding to the flute and breaking it takes 23 ticks.
  player.shatter(e5)
  player.press("q")
  expect player.app.game.tick == 301 and page_of(edit player) == ["1 0:12 E5 Empty flute 3 · · 10"]
  expect foot_of(edit player)[1] == "Dares won: 0 of 1, for 0 crowns Less charges 3"
}

test "if the dared glass and another break in the same tick, each has an ordinary line" {
  var player = Player.playing(lobby_with_dare([Glass.new(:flute, e5, 0)]))
  player.bring(Glass.new(:flute, e5, 0))
  player.wait_until(177)
  player.shatter(e5)
  player.press("q")
  expect player.app.game.glassware.bill.map(item => item.tick) == [200, 200]
  expect page_of(edit player)
    == ["1 0:08 E5 Empty flute 3 · · 10", "2 0:08 E5 Empty flute ★★ 3 · · 20"]
  expect foot_of(edit player)[1] == "Dares won: 0 of 1, for 0 crowns Less charges 6"
}

test "the foot counts the dares, even one that's still open, and a new game starts them afresh" {
  var player = Player.playing(lobby_with_dare([Glass.new(:flute, c4, 0)]))
  for round, note in [c4, e4, g_sharp4, c5, e5, g_sharp5, c6] {
    if round > 0 { player.bring(Glass.new(:flute, note, 0)) }
    while player.app.game.dares.open is none { player.advance() }
    if round == 5 { player.wait(ticks: 175) }
    player.shatter(note)
    player.press(" ")
  }

  made = each(7, 8)
  if made == 8 { player.bring(Glass.new(:flute, c4, 0)) }
  player.wait(ticks: 75)
  player.press("q")
  expect foot_of(edit player)[1].starts_with("Dares won: 6 of {made}, for 420 crowns ")

  player.press(each("r", "\r"))
  expect player.app.game.dares == Dares.new()
}

test "a bill that's asked for before the first dare counts none" {
  var player = Player.new()
  player.wait(ticks: 50)
  player.press("q")
  expect foot_of(edit player)[1] == "Dares won: 0 of 0, for 0 crowns Less charges 0"
}
