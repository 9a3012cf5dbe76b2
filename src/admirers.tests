import ./glass { Glass, Kind }
import ./lobby { Spot }

const e4 = 4
const g4 = 7
const g_sharp4 = 8
const d5 = 14
const g_sharp5 = 20

fn empty(kind: Kind, note: Int) -> Glass { Glass.new(kind, note, 0) }

fn Intermission.wait_until(edit self, tick: Int) {
  while @tick < tick { @advance() }
}

// Puts a glass on a tray of its own, which will be in that column of the gallery at that tick.
fn Intermission.place(edit self, glass: Glass, column: Int, tick: Int) {
  _ = @add_tray(Spot { lane: :gallery, behind: lobby.Lane.gallery.columns_walked(tick) - column }, [
    glass,
  ])
}

// Her pitch is C5, and the glasses come into view just as the first dare is due.
fn game_with(glasses: [Glass]) -> Intermission {
  var game = Intermission.without_trays(1)
  game.wait_until(124)
  for glass in glasses { game.place(glass, 2, 125) }
  game
}

fn dared_note(game: Intermission) -> Int? {
  game.dares.open.map(dare => Int(game.glassware.glasses[dare.glass_id].note))
}

fn first_dare(glasses: [Glass]) -> Int? {
  var game = game_with(glasses)
  game.advance()
  dared_note(game)
}

test first_dare {
  []                                      => none
  [empty(:flute, d5), empty(:coupe, e4), empty(:goblet, g_sharp5)] => g_sharp5
  [empty(:goblet, g_sharp5), empty(:coupe, e4)] => g_sharp5
  [empty(:goblet, 19), empty(:coupe, e4)] => e4
  [empty(:flute, 9), empty(:flute, 15)]   => none
  [empty(:flute, 16)]                     => 16
  [Glass.new(:flute, 0, 1)]               => none
  [empty(:goblet, g4), empty(:flute, g_sharp4)] => g_sharp4
  [empty(:goblet, g4), Glass.new(:flute, g_sharp4, 2)] => none
  [empty(:goblet, g4), Glass.new(:coupe, g_sharp4, 2)] => g4
  [empty(:flute, g4), Glass.new(:coupe, g4, 2)] => g4
  [empty(:coupe, g4), empty(:coupe, g4)]  => none
}

test "a glass isn't dared unless it's in view now, and still will be in the last tick" {
  (column, tick, note) = each((1, 125, e4), (2, 125, g_sharp5), (77, 300, g_sharp5), (78, 300, e4))
  var game = game_with([empty(:flute, d5), empty(:coupe, e4)])
  game.place(empty(:goblet, g_sharp5), column, tick)
  game.advance()
  expect dared_note(game) == note
}

test "a neighbor in a doorway doesn't stop a dare, and the dare stands once it has come in" {
  var game = game_with([empty(:goblet, g4)])
  game.place(Glass.new(:flute, g4, 1), 1, 125)
  game.wait_until(150)
  expect game.is_in_view(1) and game.dares.open?.made_at == 125
}

test "a glass is dared in the very tick that a sip clears its note" {
  var game = game_with([empty(:goblet, g4), Glass.new(:flute, g_sharp4, 2)])
  while game.glassware.glasses[1].note == g_sharp4 {
    expect game.dares.open is none
    game.advance()
  }

  expect dared_note(game) == g4 and game.dares.open?.made_at == game.tick
}

test "the distance is from her pitch, even between two notes, and not from her aim" {
  var game = game_with([empty(:flute, 16)])
  game.voice.steer(-12)
  game.advance()
  expect dared_note(game) == 16

  game = game_with([empty(:flute, 16)])
  game.voice.steer(12)
  game.voice.start_or_stop()
  game.advance()
  expect game.voice.pitch == 1250 and dared_note(game) is none
}

test "a glass is only dared once, even if it's still the farthest" {
  var game = game_with([empty(:coupe, e4), empty(:goblet, g_sharp5)])
  game.wait_until(374)
  expect game.dares.open is none
  game.advance()
  expect dared_note(game) == e4
}

test "a dare can be made at tick 2075 and won as the bell rings, but none at tick 2076" {
  tick = each(2075, 2076)
  var game = Intermission.without_trays(1)
  game.wait_until(tick - 1)
  game.place(empty(:flute, 16), 10, tick)
  game.wait_until(2227)
  game.voice.steer(4)
  game.voice.start_or_stop()
  game.wait_until(2250)
  expect game.glassware.bill.map(item => item.tick) == [2250]
  expect game.dares.winnings() == if tick == 2075 { 40 } else { 0 }
}
