// These tests run the real main on a fake terminal. Time is simulated, so waiting takes no time.
import sockets { FakeSignals }
import system { FakeEnv, FakeLog, FakeStdin, FakeStdout }
import tasks
import unix { FakeTerminal }
import extra/tui
import ./player { right, squeezed }

with Env = FakeEnv.new(),
  Log = FakeLog.new(),
  Signals = FakeSignals.new(),
  Stdin = FakeStdin { input: [], stays_open: true },
  Stdout, Console = FakeStdout.new(),
  Terminal = FakeTerminal.new()

test "q asks for the bill and then quits, and the terminal is put back" {
  // If the q were lost, the program would rightly keep running.
  run_as_written()
  Stdin.after(1s, "\r ")
  Stdin.after(2s, "qq")
  expect main() == 0 and Terminal.mode is :normal
  expect Stdout.out.contains("singing")
}

test "Ctrl-C isn't a success" {
  run_as_written()
  Stdin.after(1s, "\x03")
  expect main() == 130
}

test "the terminal is put back after SIGTERM" {
  run_as_written()  // If the signal were lost, the program would rightly keep running.
  Signals.after(1s, :term)
  _ = main()
  expect Terminal.mode is :normal and Signals.exit_signal == :term
}

test "it says so if there's no terminal" {
  Terminal.attached = false
  expect main() == 1 and Log.lines.any(line => line.contains("can't use the terminal"))
}

test "a whole intermission ends with the bill for the seed that was asked for" {
  run_as_written()
  Env.arguments = ["--seed", "1"]
  Stdin.after(1s, "\r{right}{right} ")
  Stdin.after(95s, "q")
  expect main() == 0
  expect Stdout.out.contains("performance no. 1") and Stdout.out.contains("Empty coupe")
}

test "the first example in README.md runs as shown" {
  run_as_written()
  Env.arguments = ["--seed", "1"]
  sings_at = 1s + each(100ms, 5s)
  Stdin.after(1s, "\r")
  Stdin.after(sings_at, "{right}{right} ")
  Stdin.after(sings_at + each(2s, 5s), "q")
  Stdin.after(12s, "q")
  expect main() == 0

  screens = take_screens()
  expect screens.any(screen => screen.contains("Brava +11") and screen.contains(" 11 crowns"))
  bill = screens.last() else panic("nothing was drawn")
  expect squeezed(bill.lines()[4]).ends_with(" D5 Empty coupe 4 · · 15")
  expect bill.lines()[20].trim()
    == "A promising little tinkle.                      Madame takes home       11"
}

test "a q just after the bell doesn't end the program, but a later one or Ctrl-C does" {
  run_as_written()
  set_time_limit(120s)
  (time, key, exit_code) = each((92100ms, "q", 0), (91200ms, "\x03", 130))
  start = Clock.monotonic()

  // The bell rings at 91 seconds.
  Stdin.after(1s, "\r")
  Stdin.after(91100ms, "q")
  Stdin.after(time, key)
  expect main() == exit_code and time <= Clock.monotonic() - start < time + 10ms
}

test "a seed has to be a whole number" {
  Env.arguments = ["--seed", each("-1", "high")]
  expect main() == 2
}

test "the largest seed is followed by 0" {
  run_as_written()
  Env.arguments = ["--seed", "18446744073709551615"]
  for at, key in ["\r", "q", "\r", "q", "q"] { Stdin.after(1s + 100ms * at, key) }
  expect main() == 0
  [first, second] = take_screens().filter(screen => screen.contains("Bill for")) else {
    panic("there are two bills")
  }

  expect first.contains("performance no. 18446744073709551615\n")
  expect second.contains("performance no. 0\n")
}

test "a seed beyond the largest is refused" {
  Env.arguments = ["--seed", "18446744073709551616"]
  expect main() == 2 and Log.lines.any(line => line.contains("--seed is out of range"))
}

// A terminal that takes this long over each frame in turn, and after those takes no time.
shared type SlowOutput { delays: List<Duration> }

fn SlowOutput.next_delay(edit self) -> Duration {
  if @delays.is_empty() { 0s } else { @delays.remove(0) }
}

shared port Delays = SlowOutput { next_delay }

type SlowTerminal {}

SlowTerminal is Stdout {
  forward write, flush

  fn write_unbuffered(self, data: [u8], more_ms: Int) -> Stdout.write_unbuffered {
    if tasks.sleep(Delays.next_delay()) is not :woke { return :canceled }
    Stdout.write_unbuffered(data, more_ms)
  }
}

fn run_slowly(delays: List<Duration>) -> u8 {
  with Delays = SlowOutput { delays }, Stdout = SlowTerminal {} { main() }
}

const end_of_frame = "\x1b[?2026l"

// Plays the output so far on a terminal emulator, and returns each new screen that it showed.
fn take_screens() -> List<Text> {
  var pane = tui.Pane.new(80, 24, 0), screens = List<Text>()
  for piece in Stdout.out.utf8_lossy().split_text(end_of_frame) {
    screens.push(pane.frame(0).text())
    _ = pane.push("{piece}{end_of_frame}".bytes)
  }

  Stdout.out = []
  screens.dedup()
  screens
}

test "a drink that would come into view while the terminal is stalled isn't spilled unseen" {
  run_as_written()
  Env.arguments = ["--seed", "1"]

  // She holds F5. The terminal stalls after a second, and a drink at F5 is due after five.
  Stdin.after(1s, "\rx{right} ")
  Stdin.after(11s, "q")
  Stdin.after(20s, "q")
  expect run_slowly(List.filled(25, 0s) + [10s]) == 0
  bill = take_screens().last() else panic("nothing was drawn")
  expect bill.contains("Nothing was broken.")
}

// Sings at the first glass, and returns what was shown in that long.
fn screens_shown(delays: List<Duration>, time: Duration) -> List<Text> {
  Env.arguments = ["--seed", "1"]
  Stdin.after(1s, "\r{right}{right} ")
  Stdin.after(1s + time, "\x03")
  expect run_slowly(delays) == 130
  take_screens().filter(screen => screen.contains("singing"))
}

table Delay     | time: Duration {
  prompt        | 0s
  within_a_tick | 15ms
  one_tick      | 40ms
  a_few_ticks   | 130ms
  half_a_second | 500ms
  stall         | 3s
}

test "however slow a terminal is, it shows the same screens as a quick one, and misses none" (
  delays: [Delay; 12],
) {
  run_as_written()
  set_time_limit(120s)
  times = delays.map(delay => delay.time)
  quick = screens_shown([], 1s)
  slow = screens_shown(times, 1s + Duration.from_ms(times.sum(time => time.ms())))
  expect slow.first_items(20) == quick[..20]
}
