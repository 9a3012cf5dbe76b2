// These read the whole screen as the player gets it, so they also notice if something hides a
// glass.
import ./notes { c5 }
import ./player { Player, left, right, up, watch_two_games }
import ./staging { lobby_with, two_trays }

// As NOTES.md gives them.
table limit_of(kind: Kind) -> Int {
  :flute  => 50
  :coupe  => 70
  :goblet => 90
}

const note_names =
  "C4 C#4 D4 D#4 E4 F4 F#4 G4 G#4 A4 A#4 B4 C5 C#5 D5 D#5 E5 F5 F#5 G5 G#5 A5 A#5 B5 C6"

test "each glass is marked with its note, its vibration and its limit" {
  var player = Player.playing(two_trays())
  lines = player.screen().lines()
  expect lines[0].contains("Bell in 1:30") and lines[0].contains(" 0 crowns")
  expect lines[5].contains("F#4 ══════ D5") and lines[6].contains("0/70       0/70")
}

test "every whole glass in view shows its true note, vibration and limit, and no broken one does" {
  var kinds_near_limit = List<Kind>(), wrecks = 0
  watch_two_games((game, picture) => {
    for id, glass in game.glassware.glasses {
      if not game.is_in_view(id) { continue }
      (center, top) = (game.spots[id].column(game.tick), top_of(game.spots[id].lane))
      mark = picture.text_around(center, top + reading_row, 2)
      note = picture.text_around(center, top + tray_row, 1)
      if glass.vibration > 100 * limit_of(glass.kind) {
        expect not mark.contains("/") and note == "═══"
        wrecks += 1
      } else {
        expect mark.trim() == "{(glass.vibration + 99) / 100}/{limit_of(glass.kind)}"
        expect note_names.words().get(glass.note) == note.trim()
        if glass.vibration > 90 * limit_of(glass.kind) { kinds_near_limit.push_unique(glass.kind) }
      }
    }
  })

  expect kinds_near_limit.size == 3 and wrecks > 0
}

test "a glass's mark climbs to within one tick of its limit, and then it shatters" {
  (kind, last_mark) = each((Kind.flute, "49/50"), (:coupe, "69/70"), (:goblet, "89/90"))
  var player = Player.playing(lobby_with([Glass.new(kind, c5, each(0, 1))], column: 30))
  var marks = List<Text>()
  player.press("{up} ")
  while player.app.game.glassware.bill.is_empty() {
    center = player.app.game.spots[0].column(player.app.game.tick)
    marks.push(player.picture().text_around(center, 6, 2))
    player.wait(ticks: 1)
  }

  expect marks[0] == " 0/{limit_of(kind)}" and marks.is_sorted() and marks.last() == last_mark
  expect player.screen().contains("✶") and not player.screen().contains("/{limit_of(kind)}")
}

test "a glass's wobble widens until it shatters" {
  var player = Player.playing(two_trays()), widths = List<Int>()
  player.press("{right}{right} ")
  while player.app.game.glassware.bill.is_empty() {
    widths.push(player.screen().lines()[2].count(")"))
    player.wait(ticks: 1)
  }

  widths.dedup()
  expect widths == [0, 1, 2, 3]
  expect player.screen().contains("Brava +11") and player.screen().contains("11 crowns")
}

// The colors from 232 up are the terminal's grays.
expect paint.faint.color is :numbered(232..=255)
expect paint.crystal.color is :numbered(0..=231) and paint.danger.color is :numbered(0..=231)
expect paint.crystal.color != paint.danger.color

test "a glass is gray while any of it is in a doorway, and otherwise shows whether it's empty" {
  var doorways = Set<(Int, Bool)>()
  watch_two_games((game, picture) => {
    for id, glass in game.glassware.glasses {
      if glass.is_broken() { continue }
      (center, top) = (game.spots[id].column(game.tick), top_of(game.spots[id].lane))
      is_in_doorway = center < 2 or center > 77
      style = if is_in_doorway {
        paint.faint
      } else if glass.sips_left == 0 {
        paint.crystal
      } else {
        paint.danger
      }

      for row in top + glass_row..=top + tray_row {
        for column in max(center - 2, 0)..=min(center + 2, 79) {
          cell = picture.cell(column, row)

          // Wobbles and trays have their own colors.
          if cell.symbol is ' ' | '(' | ')' | '═' { continue }
          expect cell.color == style.color
          if is_in_doorway { doorways.add((top, center < 2)) }
        }
      }
    }
  })

  expect doorways.size == 4
}

test "a glass's shape shows its kind, and how much drink is left" {
  (kind, bowls) = each(
    (Kind.flute, [" │ │ ", " │▃│ ", " │▆│ ", " │█│ "]),
    (:coupe, [`\   /`, `\▃▃▃/`, `\▆▆▆/`, `\███/`]),
    (:goblet, ["┃   ┃", "┃▃▃▃┃", "┃▆▆▆┃", "┃███┃"]),
  )
  for sips, bowl in bowls {
    var player = Player.playing(lobby_with([Glass.new(kind, c5, sips)], column: 30))
    expect player.picture().text_around(30, 2, 2) == bowl
  }
}

test "a straw bends into just those glasses that are about to be sipped" {
  var lanes = List<Lane>()
  watch_two_games((game, picture) => {
    for id, spot in game.spots {
      if not game.is_in_view(id) { continue }
      above = picture.cell(spot.column(game.tick), top_of(spot.lane) + straw_row).symbol
      has_straw = game.trays.any(tray => tray.guest.habit == :reaching(id))
      expect (above is '╭' | '╮') == has_straw
      if has_straw { lanes.push_unique(spot.lane) }
    }
  })

  expect lanes.size == 2
}

test "a spill shocks the waiter and costs money" {
  var player = Player.playing(two_trays())
  player.press("z{left}{left} ")
  player.wait(ticks: 50)
  expect player.screen().contains("EEK! -71") and player.screen().contains("(O□O)")
  expect player.screen().contains("-71 crowns")
}

// What's in one row of the gallery, at the first glass.
fn Player.at_first_glass(edit self, row: Int) -> Text {
  center = @app.game.spots[0].column(@app.game.tick)
  @picture().text_around(center, top_of(:gallery) + row, 5).trim()
}

test "a breakage gets a remark and two shocked looks for 40 ticks, and then just its remains stay" {
  (sips, remark, remains, drips) =
    each((0, "Brava +7", ".▵▴▵.", ""), (1, "EEK! -72", "▁▂▴▂▁", "╵ ┆ ╵"))
  var player = Player.playing(lobby_with([Glass.new(:flute, c5, sips)], column: 30))
  player.press(" ")
  player.wait_until(16)
  expect player.app.game.glassware.bill.is_empty()
  for tick in 17..=56 {
    player.wait_until(tick)
    expect player.at_first_glass(reading_row) == remark and player.screen().count("(O□O)") == 2
  }

  player.wait_until(57)
  expect player.at_first_glass(reading_row) == drips and not player.screen().contains("(O□O)")
  expect player.at_first_glass(glass_row + 2) == remains
}
