// A player at the keyboard, for the tests of each part of the screen. A Session runs the real view
// with no terminal.
import extra/term_ui as ui
import ./app { App }
import ./glass { Glass }
import ./intermission { Intermission }
import ./lobby { Spot, tick_length }
import ./view { show }

pub const up = "\x1b[A"
pub const down = "\x1b[B"
pub const right = "\x1b[C"
pub const left = "\x1b[D"
pub const shift_right = "\x1b[1;2C"

pub data Player { app: App, session: ui.Session }

// Starts a game with seed 1, past the opening screen.
pub fn Player.new() -> Player {
  var player = Player { app: App.new(1), session: ui.Session.new((80, 24)) }
  player.press("\r")
  player
}

// The gallery has an empty coupe at D5 and a full one at F#4. The foyer has a full goblet at F4 and
// an empty coupe at A4.
pub fn Player.with_two_trays() -> Player {
  var player = Player.new()
  edit game = player.app.game
  game = Intermission.without_trays(1)
  _ = game.add_tray(Spot { lane: :gallery, behind: -30 }, [
    Glass.new(:coupe, 14, 0),
    Glass.new(:coupe, 6, 1),
  ])
  _ = game.add_tray(Spot { lane: :foyer, behind: -30 }, [
    Glass.new(:goblet, 5, 2),
    Glass.new(:coupe, 9, 0),
  ])
  player
}

pub fn Player.screen(edit self) -> Text {
  frame = @session.render((edit provider) => with ui.View = edit provider { show(edit @app) })
  frame.text()
}

pub fn Player.press(edit self, keys: Str) {
  @session.send_keys(keys)
  _ = @screen()
}

pub fn Player.wait(edit self, time: Duration) {
  for _ in 0..time.ms() / tick_length.ms() {
    @session.advance(tick_length)
    _ = @screen()
  }
}

// Returns the column of the first `mark` in that row of the screen.
pub fn Player.column_of(edit self, mark: Char, row: Size) -> Int? {
  @screen().lines()[row].char_list().find(mark)
}

// Sings at the first whole glass in view, whether it's empty or full.
pub fn Player.attack_a_glass(edit self) {
  if @app.game.whole_glasses_in_view().first() is some(glass) {
    @app.game.voice.steer(i8(glass.note - @app.game.voice.aim))
  }

  if @app.game.voice.activity is :breathing { @app.game.voice.start_or_stop() }
}

pub fn Player.wreck_the_lobby(edit self) {
  @app.game.voice.swell()
  while @app.scene is :playing {
    @attack_a_glass()
    @app.advance()
  }
}
