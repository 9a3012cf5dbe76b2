// The keys, the scenes, the header and the terminal's size. Each other part of the screen is tested
// beside the code that draws it.
import ./notes { c5, e5, f5 }
import ./player { Player, down, left, right, shift_left, shift_right, up, watch_two_games }
import ./staging { advance_to, lobby_with, two_trays }

test "the keys steer her aim and her loudness" {
  var player = Player.new()
  player.press("{right}{right}{left}x{shift_right}z{down}{down}{up}")
  expect player.app.game.voice.aim == f5 and player.screen().contains("[mf]")
}

test "each steering key moves her aim by its own step" {
  (key, step) =
    each((left, -1), (right, 1), ("z", -4), ("x", 4), (shift_left, -4), (shift_right, 4))
  var player = Player.new()
  player.press(key)
  expect player.app.game.voice.aim == c5 + step
}

test "the line of keys names each of them, and fits 80 columns" {
  var player = Player.new()
  expect player.screen().lines()[23].trim_end()
    == " ←→ slide  z x swoop  ↑↓ loudness  Space sing/breathe  b belt  p pause  q bill"
}

test "the header's clock, streak and purse follow the game" {
  watch_two_games((game, picture) => {
    header = picture.text_around(40, 0, 40)
    seconds = 90 - game.tick / 25
    purse = game.glassware.bill.sum(
      item => item.tip - item.for_glass - item.for_drink - item.for_cleaning
    ) + game.dares.past.filter(past => past.outcome is :won).sum(past => Int(past.dare.prize))
    expect header.contains("Bell in {seconds / 60}:{(seconds % 60).zero_pad(2)}")
    expect header.contains(" {purse} crowns") and header.count("★") == game.glassware.streak
  })
}

test "the clock turns red for the last ten seconds" {
  (tick, clock, style) =
    each((1999, "Bell in 0:11", paint.plain), (2000, "Bell in 0:10", paint.danger))
  var player = Player.playing(lobby_with([], tick: tick))
  picture = player.picture()
  expect picture.text_around(36, 0, 6).trim() == clock
  for column in 30..42 { expect picture.cell(column, 0).color == style.color }
}

test "singing keys don't dismiss the bill, r replays the trays, and Enter brings new ones" {
  var player = Player.new()
  opening = player.screen()
  player.press("q zx{left}{right}{up}{down}")
  expect player.screen().contains("Nothing was broken.")
  player.press("r")
  expect player.screen() == opening
  player.press("q\r")
  expect player.app.seed == 2 and player.app.scene is :playing and player.screen() != opening
}

test "a pause stops the game and shows the program" {
  var player = Player.new()
  player.press(" ")
  player.wait(ticks: 25)
  before = player.screen()
  player.press("p{right}")
  player.wait(ticks: 125)
  expect player.screen().contains("Tap to sing")
  player.press("p")
  expect player.screen() == before
}

test "Space begins the game without singing, and Space or Enter ends a pause without a breath" {
  var player = Player.at_opening()
  player.press(" ")
  player.wait(ticks: 1)
  expect player.app.game.tick == 1 and player.screen().contains(" breathing ")
  player.press(" ")
  expect player.screen().contains(" singing ")
  player.press("p")
  player.press(each(" ", "\r"))
  player.wait(ticks: 1)
  expect player.app.game.tick == 2 and player.screen().contains(" singing ")
}

test "q asks for the bill during a pause too" {
  var player = Player.playing(two_trays())
  player.press("{right}{right} ")
  player.wait(ticks: 50)
  player.press("pq")
  expect player.screen().contains("Empty coupe") and not player.session.has_quit()
}

test "the game waits while the terminal is too small" {
  var player = Player.new()
  player.press(" ")
  player.wait(ticks: 25)
  before = player.screen()
  player.session.resize(each((79, 24), (80, 23)))
  player.wait(ticks: 125)
  expect player.screen().contains("needs a terminal of 80x24")
  player.session.resize((80, 24))
  expect player.screen() == before
}

test "a larger terminal shows the same stage, whole and in the middle" {
  var player = Player.new()
  player.wait(ticks: 25)
  stage = player.picture()
  (size, left_margin, top_margin) = each(((81, 25), 0, 0), ((120, 24), 20, 0), ((200, 60), 60, 18))
  player.session.resize(size)
  larger = player.picture()
  for row in 0..24 {
    expect larger.text_around(left_margin + 40, top_margin + row, 40)
      == stage.text_around(40, row, 40)
  }
}

test "q quits from the opening screen, and from a terminal that's too small" {
  var player = Player.at_opening(each((80, 24), (40, 10)))
  player.press(each("q", "Q"))
  expect player.session.has_quit()
}

test "a timer that comes late runs one tick, and doesn't catch up" {
  var player = Player.new()
  player.press("x ")
  for tick in 1..=5 {
    player.session.advance(3s)
    _ = player.screen()
    expect player.app.game.tick == tick and player.app.game.voice.pitch == 1200 + 50 * tick
  }
}

test "any keys can be pressed on a screen of any size" (choices: List<u8>, columns: u8, rows: u8) {
  set_time_limit(120s)
  var player = Player.new()
  for choice in choices {
    events = player.session.active_events()
    player.session.send_event(events[choice % events.size])
    player.wait(ticks: 1)
  }

  player.session.resize((Int(columns), Int(rows)))
  expect player.screen().contains(" q ") or columns < 80 or rows < 2
}

test "every frame of a riotous game can be drawn" {
  set_time_limit(120s)
  var player = Player.new(), frames = 0
  player.app.game.voice.swell()
  while player.app.scene is :playing {
    player.attack_a_glass()
    expect player.screen().contains("Bell in")
    player.advance()
    frames += 1
  }

  expect frames == last_tick and player.screen().contains("Bill for breakages")
}

test "with Caps Lock on she can swoop, belt, pause, ask for the bill, replay and quit" {
  var player = Player.new()
  player.press("X")
  expect player.app.game.voice.aim == e5
  player.press("ZB")
  expect player.app.game.voice.aim == c5 and player.screen().contains("belting!")
  player.press("P")
  expect player.app.scene is :paused
  player.press("P")
  expect player.app.scene is :playing
  player.press(each("Q", "PQ"))
  expect player.screen().contains("Bill for breakages")
  player.press("R")
  expect player.app.scene is :playing and player.app.seed == 1
  player.press("QQ")
  expect player.session.has_quit()
}

test "on every screen, each capital does just what its small letter does" {
  (keys, columns) = each(("", 80), ("\r", 80), ("\rp", 80), ("\rq", 80), ("\r", 79))
  letter = each("abcdefghijklmnopqrstuvwxyz".char_list())
  outcomes = [letter, letter.upper_ascii()].map(key => {
    var player = Player.at_opening()
    player.press(keys)
    player.session.resize((columns, 24))
    player.press("{key}")
    (player.screen(), player.app.scene, player.app.game.voice, player.session.has_quit())
  })

  expect outcomes[0] == outcomes[1]
}

// Plays the last tick through the view, so that the bill has only just appeared.
fn Player.play_to_the_bell(edit self) {
  while @app.game.tick < last_tick - 1 {
    @attack_a_glass()
    @advance()
  }

  @wait(ticks: 1)
  expect @screen().contains("Bill for breakages")
}

fn Player.press_after(edit self, time: Duration, keys: Str) {
  @session.advance(time)
  @press(keys)
}

test "for a second after each game's bell q does nothing, and the bill can be scrolled" {
  var player = Player.new()
  if each(false, true) {
    player.play_to_the_bell()
    player.press_after(2s, "\r")
  }

  player.play_to_the_bell()
  player.press_after(100ms, "q{down}")
  expect not player.session.has_quit() and player.screen().contains("↑ 1 more")
  player.press_after(800ms, "Q")
  expect not player.session.has_quit() and player.screen().contains("↑ 1 more")
  player.press_after(200ms, "q")
  expect player.session.has_quit()
}

test "q quits at once from a bill that she asked for, even just after the last game's bell" {
  var player = Player.new()
  if each(false, true) {
    player.play_to_the_bell()
    player.press(each("r", "\r"))
    expect player.app.scene is :playing
  }

  player.press(each("q", "pq"))
  player.press_after(50ms, "q")
  expect player.session.has_quit()
}

table Step | key: Str | time: Duration | columns: Int? {
  small_q  | "q"      | 0s             | none
  capital  | "Q"      | 0s             | none
  pause    | "p"      | 0s             | none
  scroll   | down     | 0s             | none
  one_tick | ""       | 40ms           | none
  a_while  | ""       | 480ms          | none
  shrink   | ""       | 0s             | 79
  enlarge  | ""       | 0s             | 80
}

test "whatever happens around the bell, q quits from a bill unless it came unasked within a second" (
  steps: [Step; 24],
) {
  set_time_limit(120s)
  var player = Player.playing(lobby_with([])), now = 0s, safe_until = 0s
  advance_to(edit player.app.game, last_tick - 1)
  for step in steps {
    was_bill = player.app.scene is :bill(_)
    is_small = player.screen().contains("needs a terminal")
    if step.columns is some(columns) { player.session.resize((columns, 24)) }
    now += step.time
    player.press_after(step.time, step.key)

    is_q = step is :small_q | :capital
    if player.app.scene is :bill(_) and not was_bill and not is_q { safe_until = now + 1s }
    expect player.session.has_quit() == (is_q and (is_small or (was_bill and now >= safe_until)))
    if player.session.has_quit() { return }
  }
}
