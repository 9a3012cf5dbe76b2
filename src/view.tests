// A Session runs the view with no terminal.

const up = "\x1b[A"
const down = "\x1b[B"
const right = "\x1b[C"
const left = "\x1b[D"
const shift_right = "\x1b[1;2C"

type Player { app: App, session: ui.Session }

fn Player.new() -> Player {
  var player = Player { app: App.new(1), session: ui.Session.new((80, 24)) }
  _ = player.screen()
  player
}

fn Player.screen(edit self) -> Text {
  frame = @session.render((edit provider) => with ui.View = edit provider { show(edit @app) })
  frame.text()
}

fn Player.press(edit self, keys: Str) {
  @session.send_keys(keys)
  _ = @screen()
}

fn Player.wait(edit self, time: Duration) {
  for _ in 0..time.ms() / tick_length.ms() {
    @session.advance(tick_length)
    _ = @screen()
  }
}

// Returns the column of the first `mark` in that row of the screen.
fn Player.column_of(edit self, mark: Char, row: Size) -> Int? {
  @screen().lines()[row].char_list().find(mark)
}

test "the keys steer her aim and her loudness" {
  var player = Player.new()
  player.press("{right}{right}{left}x{shift_right}z{down}{down}{up}")
  expect player.app.game.voice.aim == 17 and player.screen().contains("[mf]")
}

test "she moves along the scale once she sings" {
  var player = Player.new()
  player.press("x")
  player.wait(1s)
  expect player.column_of('▲', 19) == 40 and player.column_of('△', 19) == 52
  player.press(" ")
  player.wait(1s)
  expect player.column_of('▲', 19) == 52 and player.screen().contains("singing")
}

test "a long note leaves her out of breath" {
  var player = Player.new()
  player.press("{up} ")
  player.wait(5s)
  expect player.screen().contains("out of breath!")
}

// With seed 1, the gallery's first tray has an empty coupe at D5 and a full one at F#4.
test "each glass is marked with its note, its vibration and its limit" {
  var player = Player.new()
  lines = player.screen().lines()
  expect lines[0].contains("Bell in 1:30") and lines[0].contains(" 0 crowns")
  expect lines[5].contains("F#4 ══════ D5") and lines[6].contains("0/70       0/70")
}

test "a glass's wobble widens until it shatters" {
  var player = Player.new(), widths = List<Int>()
  player.press("{right}{right} ")
  while player.app.game.glassware.bill.is_empty() {
    widths.push(player.screen().lines()[2].count(")"))
    player.wait(tick_length)
  }

  widths.dedup()
  expect widths == [0, 1, 2, 3]
  expect player.screen().contains("Brava +11") and player.screen().contains("11 crowns")
}

test "a spill shocks the waiter and costs money" {
  var player = Player.new()
  player.press("z{left}{left} ")
  player.wait(2s)
  expect player.screen().contains("EEK! -36") and player.screen().contains("(O□O)")
  expect player.screen().contains("-36 crowns")
}

test "the scale marks each glass in view, and the red band widens as she gets louder" {
  var player = Player.new()
  player.press(down)
  lines = player.screen().lines()
  expect lines[15].trim_end() == "                               Y              Y"
  expect lines[16].trim_end() == "                   ▼  ▼"
  expect lines[17].starts_with("   ────────────~~~~~~▓▓▓~~~──────")
  player.press("{up}{up}")
  expect player.screen().lines()[17].starts_with("   ────────────~~~▓▓▓▓▓▓▓▓▓──────")
}

test "a straw and an arrow warn of a sip, which then moves the glass and the gaps" {
  var player = Player.new()
  player.wait(1s)
  lines = player.screen().lines()
  expect lines[1].contains("╭──────") and lines[16].contains("▼··▼··»··»")
  expect lines[17].starts_with("   ────────────~~~▓▓▓▓▓▓~~~──────")
  player.wait(1s)
  expect player.screen().lines()[5].contains("G#4") and not player.screen().contains("»")
  expect player.screen().lines()[17].starts_with("   ──────────────────~~~▓▓▓~~~───")
}
