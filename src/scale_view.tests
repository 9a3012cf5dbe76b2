import ./glass { Kind, Sips, ringing_at }
import ./notes { c4, c5, c6, c_sharp5, d4, d5, d_sharp4, d_sharp5, e4, f4, f_sharp4 }
import ./player { Cell, Picture, Player, down, left, right, up, watch_two_games }
import ./staging { lobby_with, lobby_with_dare, place, two_trays }

fn column_of_note(note: Int) -> Int { 4 + 3 * note }

fn notes_marked(picture: Picture, row: Int, symbol: Char) -> Set<Int> {
  var notes = Set<Int>()
  for note in c4..=c6 {
    if picture.cell(column_of_note(note), row).symbol == symbol { notes.add(note) }
  }

  notes
}

test "the wobble on the scale and in the lobby widens at each quarter of the limit, and fades" {
  (sips, mark, row) = each((0, "Y", 15), (1, "▼", 16))
  var player = Player.playing(lobby_with([Glass.new(each(Kind.all), c5, sips)], column: 30))
  var widths = List<Int>()
  player.press("{up} ")

  // This ends before the first sip.
  for _ in 0..40 {
    picture = player.picture()
    game = player.app.game
    glass = game.glassware.glasses[0]
    width = min(4 * glass.reading() / glass.kind.limit, 3)
    widths.push(width)

    // On a drink's right, the arrow for that sip takes the wobble's place.
    on_scale = picture.text_around(column_of_note(c5), row, 4).trim()
    expect on_scale.starts_with("{"(".repeat(width)}{mark}")
    if sips == 0 { expect on_scale.ends_with("Y{")".repeat(width)}") }

    in_lobby = picture.text_around(game.spots[0].column(game.tick), 2, 6)
    expect in_lobby.count("(") == width and in_lobby.count(")") == width

    if width == 3 and game.voice.activity is :singing { player.press(" ") }
    player.wait(ticks: 1)
  }

  widths.dedup()
  expect widths.first_items(6) == [0, 1, 2, 3, 2, 1]
}

test "the scale marks each glass in view, and the red band widens as she gets louder" {
  var player = Player.playing(two_trays())
  player.press(down)
  lines = player.screen().lines()
  expect lines[15].trim_end() == "                               Y              Y"
  expect lines[16].trim_end() == "                   ▼  ▼"
  expect lines[17].starts_with("   ────────────~~~~~~▓▓▓~~~──────")
  player.press("{up}{up}")
  expect player.screen().lines()[17].starts_with("   ────────────▓▓▓▓▓▓▓▓▓▓▓▓──────")
}

test "the scale marks just the whole glasses in view, and the band shows each note's risk" {
  watch_two_games((game, picture) => {
    var empty = Set<Int>(), full = Set<Int>()
    for id, glass in game.glassware.glasses {
      if glass.is_broken() or not game.is_in_view(id) { continue }
      if glass.sips_left == 0 { empty.add(glass.note) } else { full.add(glass.note) }
    }

    var dared = Set<Int>()
    if game.dared_glass() is some(glass) { dared.add(glass.note) }
    expect notes_marked(picture, 15, '♥') == dared
    expect notes_marked(picture, 15, 'Y') == empty.difference(dared)
    expect notes_marked(picture, 16, '▼') == full
    for note in c4..=c6 {
      (text, style) = match risk_at(game, note) {
        :still => ("───", paint.safe)
        :rings => ("~~~", paint.caution)
        :breaks => ("▓▓▓", paint.danger)
      }

      expect picture.text_around(column_of_note(note), 17, 1) == text
      expect picture.cell(column_of_note(note), 17).color == style.color
    }
  })
}

test "the heart on the scale has its own glass's wobble, even among other glasses" {
  var player = Player.playing(lobby_with_dare([Glass.new(:coupe, e4, 0)])), marks = List<Text>()
  player.bring(Glass.new(:goblet, e4, 0))
  player.press("{up}zz ")
  while player.app.game.dares.open is not none {
    marks.push(player.picture().text_around(column_of_note(e4), 15, 4).trim())
    player.wait(ticks: 1)
  }

  marks.dedup()
  expect marks == ["♥", "(♥)", "((♥))", "(((♥)))"]
}

test "the heart keeps its own wobble when a sip puts a thinner glass on its note" {
  var player = Player.playing(lobby_with_dare([Glass.new(:goblet, d4, 0)]))
  var marks = Map<Int, Text>()
  player.bring(Glass.new(:coupe, c4, 1))
  while player.app.game.glassware.glasses[1].note != d4 { player.advance() }

  // She rings both to 60 or more, and then lets them fade.
  player.press("zz{left}{left} ")
  while player.app.game.dares.open is not none {
    [goblet, coupe] = player.app.game.glassware.glasses else panic("there are two glasses")
    expect goblet.vibration == coupe.vibration
    marks[goblet.reading()] = player.picture().text_around(column_of_note(d4), 15, 4).trim()
    if goblet.reading() >= 60 and player.app.game.voice.activity is :singing { player.press(" ") }
    player.advance()
  }

  expect marks.get(20) == "♥" and marks.get(40) == "(♥)" and marks.get(60) == "((♥))"
}

// A glass whose wobble is this wide, from 0 to 3.
fn shaken(kind: Kind, note: Int, sips: Sips, width: Int) -> Glass {
  ringing_at(Glass.new(kind, note, sips), kind.limit * (25 * width + 15) / 100)
}

test "whatever else is on its note, the heart has just its own wobble, and no other mark changes" {
  width = each(0..=3)
  var player = Player.playing(lobby_with_dare([shaken(each(Kind.all), e4, 0, width)]))
  expect player.screen().lines()[15].trim() == "{"(".repeat(width)}♥{")".repeat(width)}"

  player.bring(shaken(:flute, each(d4, d_sharp4, f4, f_sharp4), 0, each(0, 3)))
  empty_marks = player.screen().lines()[15]
  for other_width in 0..=3 {
    for kind in Kind.all {
      for sips in 0..=1 { player.bring(shaken(kind, e4, sips, other_width)) }
    }

    expect player.screen().lines()[15] == empty_marks
  }
}

test "a drink on the heart's note keeps its own mark and wobble, in the row below" {
  var player = Player.playing(lobby_with_dare([Glass.new(:goblet, e4, 0)]))
  player.bring(shaken(:flute, e4, 1, 2))
  expect player.screen().lines()[15..=16].map(line => copy line.trim()) == ["♥", "((▼))"]
}

test "a neighbor's wider wobble hides neither the heart nor its wobble" {
  var player = Player.playing(lobby_with_dare([Glass.new(:coupe, e4, 0)]))
  player.bring(Glass.new(:flute, f4, 0))
  player.press("{up}zz{right} ")
  player.wait(ticks: 21)
  expect player.picture().text_around(column_of_note(e4), 15, 6) == "     (♥)(Y)))"
}

test "a straw and an arrow warn of a sip, which then moves the glass and the gaps" {
  var player = Player.playing(two_trays())
  player.wait(ticks: 25)
  lines = player.screen().lines()
  expect lines[1].contains("╭──────") and lines[16].contains("▼··▼··»··»")
  expect lines[17].starts_with("   ────────────~~~▓▓▓▓▓▓~~~──────")
  player.wait(ticks: 25)
  expect player.screen().lines()[5].contains("G#4") and not player.screen().contains("»")
  expect player.screen().lines()[17].starts_with("   ──────────────────~~~▓▓▓~~~───")
}

test "each coming sip's arrow points to its new note, even where two arrows overlap" {
  (first, second) = each((c5, c_sharp5), (c_sharp5, c5))
  var player = Player.playing(lobby_with([Glass.new(:coupe, first, 2)]))
  place(edit player.app.game, [Glass.new(:goblet, second, 2)], lane: :foyer)
  player.wait(ticks: 25)
  expect notes_marked(player.picture(), 16, '»') == Set.of([d5, d_sharp5])
  player.wait(ticks: 25)
  expect notes_marked(player.picture(), 16, '▼') == Set.of([d5, d_sharp5])
}

test "a sip's arrow points to where the glass's mark then appears, in that mark's color" {
  sips = each(1..=3)
  var player = Player.playing(lobby_with([Glass.new(each(Kind.all), c5, sips)]))
  player.wait(ticks: 25)
  before = player.picture()
  player.wait(ticks: 25)
  after = player.picture()

  (mark, row) = if sips == 1 { ('Y', 15) } else { ('▼', 16) }
  [note] = notes_marked(after, row, mark).keys() else panic("there's one glass")
  expect notes_marked(before, 16, '»') == Set.of([note])
  expect before.cell(column_of_note(note), 16).color == after.cell(column_of_note(note), row).color
}

test "every coming sip has an arrowhead, unless a drink's mark is there, and nothing else has" {
  watch_two_games((game, picture) => {
    var coming = Set<Int>()
    for tray in game.trays {
      :reaching(id) = tray.guest.habit else continue
      glass = game.glassware.glasses[id]
      if not glass.is_broken() {
        coming.add(glass.note + if glass.kind is :flute { 1 } else { 2 })
      }
    }

    expect notes_marked(picture, 16, '»') == coming.difference(notes_marked(picture, 16, '▼'))
  })
}

test "each note's name is below its place on the scale" {
  var player = Player.new()
  expect player.screen().lines()[18].trim_end()
    == "    C4 C# D  D# E  F  F# G  G# A  A# B  C5 C# D  D# E  F  F# G  G# A  A# B  C6"
}

test "she moves along the scale once she sings" {
  var player = Player.new()
  player.press("x")
  player.wait(ticks: 25)
  expect player.column_of('▲', 19) == 40 and player.column_of('△', 19) == 52
  player.press(" ")
  player.wait(ticks: 25)
  expect player.column_of('▲', 19) == 52 and player.screen().contains("singing")
}

test "the helmet and the meters follow the game" {
  watch_two_games((game, picture) => {
    voice = game.voice
    column = column_of_note(voice.pitch / 100) + if voice.pitch % 100 == 0 { 0 } else { 2 }
    expect picture.cell(column, 19).symbol == '▲'

    meters = picture.text_around(40, 22, 40)
    expect meters.count("■") == (voice.breath + 39) / 40
    expect meters.contains("[{voice.loudness.mark}]")
    expect meters.contains("singing") == (voice.activity is :singing)
  })
}

test "a long note leaves her out of breath" {
  var player = Player.new()
  player.press("{up} ")
  player.wait(ticks: 125)
  expect player.screen().contains("out of breath!")
}

// What's in the row of her face, with the notes that she sings.
fn Player.face(edit self) -> Text { @screen().lines()[20].trim() }

test "the breath meter turns red below a quarter, and she sings on until it's spent" {
  var player = Player.playing(lobby_with([]))
  player.press(" ")
  for (tick, style) in [(125, paint.safe), (126, paint.danger)] {
    player.wait_until(tick)
    expect player.screen().lines()[22].count("■") == 7
    for column in 8..15 {
      expect player.picture().cell(column, 22) == Cell { symbol: '■', color: style.color }
    }
  }

  player.wait_until(166)
  expect player.screen().contains(" singing ")
  player.wait_until(167)
  expect player.screen().contains(" out of breath! ") and player.face() == "(×~×)"
}

test "her face and the notes around it show how loudly she sings" {
  var player = Player.playing(lobby_with([]))
  expect player.face() == "(˘‿˘)"
  player.press("{down}{down} ")
  for expected in ["♪ (˘.˘) ♪", "♪ ♪ (˘o˘) ♪ ♪", "♪ ♪ ♪ (^O^) ♪ ♪ ♪", "♪ ♪ ♪ ♪ (>O<) ♪ ♪ ♪ ♪"] {
    expect player.face() == expected
    player.press(up)
  }
}
