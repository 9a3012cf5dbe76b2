// A player at the keyboard, for the tests of each part of the screen. A Session runs the real view
// with no terminal.
import extra/term_ui as ui
import extra/tui { Color, Frame }
import ./app { App }
import ./glass { Glass }
import ./intermission { Intermission }
import ./lobby { Tick, tick_length }
import ./staging { place }
import ./view { show }

pub const up = "\x1b[A"
pub const down = "\x1b[B"
pub const right = "\x1b[C"
pub const left = "\x1b[D"
pub const shift_right = "\x1b[1;2C"
pub const shift_left = "\x1b[1;2D"

pub data Player { app: App, session: ui.Session }

// The program has just been started, with seed 1.
pub fn Player.at_opening(size: (Size, Size) = (80, 24)) -> Player {
  Player { app: App.new(1), session: ui.Session.new(size) }
}

// Begins the game, past the opening screen.
pub fn Player.new() -> Player {
  var player = Player.at_opening()
  player.press("\r")
  player
}

// Takes over this game, such as one from staging.tests.
pub fn Player.playing(take game: Intermission) -> Player {
  var player = Player.new()
  player.app.game = game
  player
}

// Adds a glass on a tray of its own.
pub fn Player.bring(edit self, glass: Glass) { place(edit @app.game, [glass]) }

// Sings this note until something breaks, and doesn't stop for breath afterward.
pub fn Player.shatter(edit self, note: Int) {
  @app.game.voice.steer(i8(note - @app.game.voice.aim))
  if @app.game.voice.activity is :breathing { @app.game.voice.start_or_stop() }
  billed = @app.game.glassware.bill.size
  while @app.game.glassware.bill.size == billed and @app.scene is :playing { @advance() }
}

fn Player.frame(edit self) -> Frame {
  @session.render((edit provider) => with ui.View = edit provider {
    show(edit @app, is_terminal_behind: false)
  })
}

pub fn Player.screen(edit self) -> Text { @frame().text() }

// The screen's rows, with just one space between words.
pub fn Player.squeezed_rows(edit self) -> List<Text> { @screen().lines().map(row => squeezed(row)) }

pub fn squeezed(text: Str) -> Text { text.words().list().join(" ") }

pub data Cell { symbol: Char, color: Color }

// The screen cell by cell, with its colors.
pub type Picture { rows: List<List<Cell>> }

pub fn Player.picture(edit self) -> Picture {
  rows = @frame().runs().map(runs => runs.flat_map(run => {
    run.text.char_list().map(symbol => Cell { symbol, color: run.style.color })
  }))

  Picture { rows }
}

// A cell beyond the edge is blank.
pub fn Picture.cell(self, column: Int, row: Int) -> Cell {
  @rows[row].get(column) else Cell { symbol: ' ', color: :usual }
}

pub fn Picture.text_around(self, center: Int, row: Int, radius: Int) -> Text {
  var text = ""
  for column in center - radius..=center + radius { text.push_char(@cell(column, row).symbol) }
  text
}

pub fn Player.press(edit self, keys: Str) {
  @session.send_keys(keys)
  _ = @screen()
}

// Plays a tick without running the view, which is quicker than `wait`. The session's clock doesn't
// move, so use `wait` where the time of the bell matters.
pub fn Player.advance(edit self) { @app.advance(now: 0s) }

// Runs the view's timer this many times, and draws each frame. The game only moves if it's being
// played. There are 25 ticks in a second.
pub fn Player.wait(edit self, ticks: Int) {
  for _ in 0..ticks {
    @session.advance(tick_length)
    _ = @screen()
  }
}

pub fn Player.wait_until(edit self, tick: Tick) { @wait(ticks: tick - @app.game.tick) }

// Returns the column of the first `mark` in that row of the screen.
pub fn Player.column_of(edit self, mark: Char, row: Size) -> Int? {
  @screen().lines()[row].char_list().find(mark)
}

// Sings at the first whole glass in view, whether it's empty or full.
pub fn Player.attack_a_glass(edit self) {
  if @app.game.whole_glasses_in_view().first() is some(glass) {
    @app.game.voice.steer(i8(glass.note - @app.game.voice.aim))
  }

  if @app.game.voice.activity is :breathing { @app.game.voice.start_or_stop() }
}

pub fn Player.wreck_the_lobby(edit self) {
  @app.game.voice.swell()
  while @app.scene is :playing {
    @attack_a_glass()
    @advance()
  }
}

// Plays a riotous game, and then a silent one in which every glass reaches the far door. Shows
// `check` every seventh frame, which is out of step with all of the animations.
pub fn watch_two_games(check: fn(Intermission, Picture)) {
  for is_riotous in [true, false] {
    var player = Player.new()
    if is_riotous { player.press(up) }
    while player.app.scene is :playing {
      if is_riotous { player.attack_a_glass() }
      if player.app.game.tick % 7 == 0 {
        picture = player.picture()
        check(player.app.game, picture)
      }

      player.advance()
    }
  }
}
