// Tells whether the terminal has taken all that was drawn. The event loop only waits half a second
// for that before it runs timers again, so the game has to ask for itself.
import screen_io { ScreenIo }

pub shared port Drawing = Unfinished { start, finish, is_behind }

pub data Unfinished { draws: Size = 0 }

fn Unfinished.start(edit self) { @draws += 1 }

fn Unfinished.finish(edit self) { @draws -= 1 }

fn Unfinished.is_behind(self) -> Bool { @draws > 0 }

// Passes everything on to the real screen, and keeps `Drawing` up to date.
pub data WatchedScreen {}

pub WatchedScreen is ScreenIo {
  forward size, palette, is_full_screen, hold, release, write, read, wait_for_resize, suspend

  fn draw(self, text: Str) -> ScreenIo.draw {
    Drawing.start()
    outcome = ScreenIo.draw(text)
    Drawing.finish()
    outcome
  }
}
