// soprano
//
// Plays The Soprano's Bad Habit on the terminal.
import cli
import io
import screen_io { ScreenIo }
import terminal
import extra/term_ui as ui
import ./app { App }
import ./drawing { Drawing, Unfinished, WatchedScreen }
import ./view

// Shatter the empty glasses with your voice, and spare the full ones.
data Options {
  seed: u64?,  // play the same trays as any other game with this number
}

Options is cli.Cli { seed as "--seed NUMBER" }

// Short enough for a player to note down.
const random_seeds = 100_000

// How long the program has to finish after a signal such as SIGTERM.
const time_to_stop = 5s

fn run_view(edit app: App) -> ui.Ending {
  options = ui.Options { uses_mouse: false }
  with Drawing = Unfinished {}, ScreenIo = WatchedScreen {} {
    ui.run(edit app, options, (edit draft, edit provider) => with ui.View = edit provider {
      view.show(edit draft, is_terminal_behind: Drawing.is_behind())
    })
  }
}

// Takes over the terminal, runs the view until it ends, and then puts the terminal back.
fn run_on_screen(edit app: App) -> ui.Ending {
  (ending, received) =
    terminal.full_screen(time_to_stop, screen => with ScreenIo = screen.io() { run_view(edit app) })

  // If a signal stopped the program, it exits by that signal once main has returned.
  if received is some(signal) { Signals.exit_with_signal(signal) }
  ending
}

fn main() -> u8 {
  options = cli.read<Options>("soprano") catch e { return cli.report(e) }
  var app = App.new(options.seed else u64(Random.below(random_seeds)))
  ending = run_on_screen(edit app) catch e {
    return io.report(1, "soprano: can't use the terminal: {e}")
  }

  match ending {
    :quit => 0
    :interrupted => 130  // as a shell reports Ctrl-C
  }
}
