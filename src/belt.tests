// Belts, played at the keyboard. Her pitch and her aim begin at C5, with f set.
import ./glass { Glass, Kind }
import ./notes { c5, e5 }
import ./player { Player, down, up }
import ./staging { lobby_with, lobby_with_dare }

fn Player.breath(self) -> Int { @app.game.voice.breath }

fn Player.readings(self) -> List<Int> { @app.game.glassware.glasses.map(glass => glass.reading()) }

test "a belt breaks a flute, a coupe and a goblet in one streak, and then she sings on at f" {
  var player = Player.playing(lobby_with(Kind.all.map(kind => Glass.new(kind, c5, 0))))
  player.press("b")
  player.wait(ticks: 5)
  expect player.app.game.glassware.bill.map(item => (item.kind, item.tick, item.tip))
    == [(:flute, 3, 10), (:coupe, 4, 30), (:goblet, 5, 60)]
  expect player.breath() == 700
  player.wait(ticks: 1)
  expect player.breath() == 694
}

test "a belt spills a flute a semitone away, shakes a coupe, and spares a goblet a tone away" {
  var player = Player.playing(lobby_with([
    Glass.new(:flute, c5 + 1, 2),
    Glass.new(:coupe, c5 - 1, 3),
    Glass.new(:goblet, c5 + 2, 3),
  ]))
  player.press("b")
  player.wait(ticks: 5)
  expect player.app.game.glassware.bill.map(item => (item.kind, item.tick, item.charge()))
    == [(:flute, 5, 81)]
  expect player.readings()[1..] == [53, 0]
}

test "Space ends a belt, the rest of it costs nothing, and another Space has her singing at f" {
  var player = Player.playing(lobby_with([Glass.new(:goblet, c5, 0)]))
  player.press("b")
  player.wait(ticks: 2)
  expect player.screen().contains("41/90") and player.breath() == 880
  player.press(" ")
  player.wait(ticks: 1)
  expect player.screen().contains("39/90") and player.breath() == 898
  player.press(" ")
  player.wait(ticks: 1)
  expect player.screen().contains("42/90") and player.breath() == 892
}

test "another b doesn't make a belt longer" {
  var player = Player.playing(lobby_with([Glass.new(:goblet, c5, 0)]))
  player.press("b")
  player.wait(ticks: 2)
  player.press("b")
  player.wait(ticks: 4)
  expect player.breath() == 694
}

test "a belt after tick 295 wins the first dare, and one after tick 296 is too late" {
  (tick, news) = each((295, "Dare won!"), (296, "too late"))
  var player = Player.playing(lobby_with_dare([Glass.new(:goblet, e5, 0)]))
  player.press("x ")
  player.wait(ticks: 8)
  player.press(" ")
  player.wait_until(tick)
  expect player.readings() == [0]
  player.press("b")
  expect player.screen().contains("goblet on E5, at f,")
  player.wait(ticks: 5)
  expect player.app.game.glassware.bill.map(item => item.tick) == [tick + 5]
  expect player.screen().contains(news)
}

test "a belt waits in a pause, where b does nothing" {
  var player = Player.new()
  player.press("b")
  player.wait(ticks: 2)
  player.press("pb")
  player.wait(ticks: 25)
  player.press(each("p", " ", "\r"))
  expect player.app.game.voice.belt_ticks_left == 3 and player.breath() == 880
  player.wait(ticks: 4)
  expect player.breath() == 694
}

test "a belt waits while the terminal is too small" {
  var player = Player.new()
  player.press("b")
  player.wait(ticks: 2)
  player.session.resize((79, 24))
  expect player.screen().contains("needs a terminal")
  player.wait(ticks: 25)
  player.session.resize((80, 24))
  expect player.screen().contains("Bell in") and player.app.game.voice.belt_ticks_left == 3
}

test "b does nothing on the bill, and a belt doesn't carry into a new game" {
  var player = Player.new()
  player.press("b")
  player.wait(ticks: 2)
  player.press("pbq")
  bill = player.screen()
  player.press("b")
  expect player.screen() == bill
  player.press(each("r", "\r"))
  player.wait(ticks: 1)
  expect player.app.game.voice.activity is :breathing and player.breath() == 1000
}

test "b does nothing on the opening screen, in a pause or on a terminal that's too small" {
  (keys, columns) = each(("", 80), ("\rp", 80), ("\r", 79))
  var player = Player.at_opening()
  player.press(keys)
  player.session.resize((columns, 24))
  before = player.screen()
  player.press("b")
  expect player.screen() == before
  player.session.resize((80, 24))
  player.press("\r")
  player.wait(ticks: 1)
  expect player.app.game.voice.activity is :breathing and player.breath() == 1000
}

// A plain version of her breath, from the rules in NOTES.md, which shares no code with her voice.
data Lungs {
  breath: Int = 1000,
  setting: Int = 2,  // from 0 for p to 3 for ff
  is_singing: Bool = false,
  is_winded: Bool = false,
  ticks_belted: Int? = none,
}

table Step | key: Str | ticks: Int {
  belt     | "b"      | 0
  space    | " "      | 0
  louder   | up       | 0
  softer   | down     | 0
  swoop    | "x"      | 0
  one_tick | ""       | 1
  a_while  | ""       | 6
}

fn Lungs.press(edit self, step: Step) {
  match step {
    :belt if @breath >= 300 and not @is_winded and @ticks_belted is none => {
      @is_singing = true
      @ticks_belted = 0
    }
    :space if not @is_winded => {
      @is_singing = not @is_singing
      @ticks_belted = none
    }
    :louder => @setting = min(@setting + 1, 3)
    :softer => @setting = max(@setting - 1, 0)
    else => {}
  }
}

fn Lungs.tick(edit self) {
  cost = [3, 4, 6, 9][@setting]
  if @ticks_belted is some(ticks) {
    @breath -= 60
    @ticks_belted = if ticks == 4 { none } else { ticks + 1 }
  } else if @is_singing and @breath >= cost {
    @breath -= cost
  } else {
    @breath = min(@breath + 18, 1000)
    @is_winded = (@is_singing or @is_winded) and @breath < 666
    @is_singing = false
  }
}

test "whatever keys are pressed, her breath follows a plain model" (steps: [Step; 60]) {
  set_time_limit(120s)
  var player = Player.new(), lungs = Lungs {}
  for step in steps {
    if step.ticks == 0 { player.press(step.key) }
    lungs.press(step)
    for _ in 0..step.ticks {
      player.advance()
      lungs.tick()
    }

    voice = player.app.game.voice
    expect voice.breath == lungs.breath and voice.is_belting() == (lungs.ticks_belted is not none)
    expect (voice.activity is :singing) == lungs.is_singing
    expect (voice.activity is :gasping) == lungs.is_winded
  }
}

fn Player.band_at_c5(edit self) -> Char { @picture().cell(40, 17).symbol }

test "in a belt she and the band are drawn as at ff, and the meter shows what's set" {
  var player = Player.playing(lobby_with([Glass.new(:goblet, c5 + 1, 3)]))
  player.press("{down}{down}")
  expect player.band_at_c5() == '~'
  player.press("b")
  expect player.screen().contains("[p]")
  player.press(up)
  for _ in 0..5 {
    expect player.band_at_c5() == '▓' and player.screen().contains("♪ ♪ ♪ ♪ (>O<) ♪ ♪ ♪ ♪")
    expect player.screen().contains(" belting! ") and player.screen().contains("[mf]")
    player.wait(ticks: 1)
  }

  expect player.band_at_c5() == '~' and player.screen().contains(" singing ")
  player.wait(ticks: 1)
  expect player.breath() == 696
}
