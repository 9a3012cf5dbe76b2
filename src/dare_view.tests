import ./glass { Kind }
import ./notes { a4, c5, d5, e4, e5, g_sharp4, g_sharp5 }
import ./player { Player, watch_two_games }
import ./staging { lobby_with_dare }

fn line_of(edit player: Player) -> Text { player.screen().lines()[14].replace("▀", "").trim() }

fn first_line(kind: Kind, note: Int) -> Text {
  var player = Player.playing(lobby_with_dare([Glass.new(:flute, d5, 0), Glass.new(kind, note, 0)]))
  line_of(edit player)
}

test first_line {
  :goblet, g_sharp5 => "♥ Dare: just the goblet on G#5, at f, for 40 crowns. 7 seconds left"
  :coupe, e4        => "♥ Dare: just the coupe on E4, at mf, for 40 crowns. 7 seconds left"
  :flute, g_sharp4  => "♥ Dare: just the flute on G#4, at p, for 40 crowns. 7 seconds left"
  :flute, a4        => ""
}

test "the seconds are rounded up, and for 50 ticks after the last the line says she was too late" {
  var player = Player.playing(lobby_with_dare([Glass.new(:coupe, e4, 0)])), endings = List<Text>()
  for _ in 125..400 {
    line = line_of(edit player)
    endings.push(line.cut_text("crowns. ").1 else line)
    player.wait(ticks: 1)
  }

  countdown = [7, 6, 5, 4, 3, 2].flat_map(seconds => List.filled(25, "{seconds} seconds left"))
  expect endings[..150] == countdown and endings[150..175].all(text => text == "1 second left")
  expect endings[175..225].all(text => text == "Dare lost: too late.")
  expect endings[225..].all(text => text.is_empty())
}

test "the line says what she won, and the next dare is for more" {
  var player = Player.playing(lobby_with_dare([Glass.new(:coupe, e4, 0), Glass.new(:flute, e5, 0)]))
  player.shatter(e4)
  player.wait(ticks: 49)
  expect line_of(edit player) == "Dare won! The prize is 40 crowns."
  player.wait(ticks: 1)
  expect line_of(edit player) == ""
  player.wait(ticks: 25)
  expect line_of(edit player) == "♥ Dare: just the flute on E5, at p, for 60 crowns. 7 seconds left"
}

test "the remark under a won glass leaves out the prize, and the header has both" {
  var player = Player.playing(lobby_with_dare([Glass.new(:coupe, e4, 0)]))
  player.shatter(e4)
  expect player.squeezed_rows()[6].contains("Brava +11")
  expect line_of(edit player) == "Dare won! The prize is 40 crowns."
  expect player.squeezed_rows()[0].ends_with(" 51 crowns")
}

test "another glass may break in tick 150, but in tick 151 it loses the dare and the hearts go" {
  (tick, hearts) = each((150, 3), (151, 0))
  var player = Player.playing(lobby_with_dare([Glass.new(:coupe, e4, 0), Glass.new(:flute, c5, 0)]))
  player.wait_until(tick - 17)  // The flute takes 17 ticks to break.
  player.shatter(c5)
  expect player.app.game.tick == tick and player.screen().count("♥") == hearts
  expect (line_of(edit player) == "Dare lost: another glass broke.") == (tick == 151)
}

test "a dare's clock stops in a pause and on a small terminal, and she can still win in tick 300" {
  var player = Player.playing(lobby_with_dare([Glass.new(:flute, e5, 0)]))
  player.wait_until(200)
  player.press("p")
  player.wait(ticks: 1500)
  player.press("p")
  player.session.resize((79, 24))
  expect player.screen().contains("needs a terminal")
  player.wait(ticks: 250)
  player.session.resize((80, 24))
  expect line_of(edit player).ends_with("4 seconds left") and player.app.game.tick == 200

  player.wait_until(277)  // Sliding to the flute and breaking it takes 23 ticks.
  player.shatter(e5)
  expect player.app.game.tick == 300 and line_of(edit player).starts_with("Dare won!")
}

test "in whole games, the hearts mark just the dared glass, and the line names it" {
  var dared = Set<Int>()
  watch_two_games((game, picture) => {
    hearts = List.filled_by(24, row => picture.text_around(40, row, 40).count("♥")).sum()
    expect hearts == if game.dares.open is none { 0 } else { 3 }

    dare = game.dares.open else return
    glass = game.dared_glass() else panic("an open dare names a glass")
    spot = game.spots[dare.glass_id]
    expect picture.cell(spot.column(game.tick), if spot.lane is :gallery { 1 } else { 8 }).symbol
      == '♥'
    expect picture.cell(4 + 3 * glass.note, 15).symbol == '♥'
    expect picture.text_around(40, 14, 40).contains(" {glass.kind.name} on {name_of(glass.note)}, ")
    dared.add(dare.made_at)
  })

  expect dared.size >= 8
}
