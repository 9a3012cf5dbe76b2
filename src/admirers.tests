import ./glass { Glass, Kind }
import ./lobby { Lane, Spot, Tick }
import ./notes { a4, c4, d5, d_sharp5, e4, e5, g4, g5, g_sharp4, g_sharp5 }
import ./pitch { name_of }
import ./staging { advance_to, lobby_before_dare, lobby_with, lobby_with_dare, place }

fn empty(kind: Kind, note: Int) -> Glass { Glass.new(kind, note, 0) }

fn dared_note(game: Intermission) -> Int? { game.dared_glass().map(glass => Int(glass.note)) }

fn first_dare(glasses: [Glass]) -> Int? { dared_note(lobby_with_dare(glasses)) }

test first_dare {
  []                                      => none
  [empty(:flute, d5), empty(:coupe, e4), empty(:goblet, g_sharp5)] => g_sharp5
  [empty(:goblet, g_sharp5), empty(:coupe, e4)] => g_sharp5
  [empty(:goblet, g5), empty(:coupe, e4)] => e4
  [empty(:flute, a4), empty(:flute, d_sharp5)] => none
  [empty(:flute, e5)]                     => e5
  [Glass.new(:flute, c4, 1)]              => none
  [empty(:goblet, g4), empty(:flute, g_sharp4)] => g_sharp4
  [empty(:goblet, g4), Glass.new(:flute, g_sharp4, 2)] => none
  [empty(:goblet, g4), Glass.new(:coupe, g_sharp4, 2)] => g4
  [empty(:flute, g4), Glass.new(:coupe, g4, 2)] => g4
  [empty(:coupe, g4), empty(:coupe, g4)]  => none
}

test "a glass isn't dared unless it's in view now, and still will be in the last tick" {
  (column, tick, note) = each((1, 125, e4), (2, 125, g_sharp5), (77, 300, g_sharp5), (78, 300, e4))
  var game = lobby_before_dare([empty(:flute, d5), empty(:coupe, e4)])
  place(edit game, [empty(:goblet, g_sharp5)], column, tick: tick)
  game.advance()
  expect dared_note(game) == note
}

test "a neighbor in a doorway stops a dare if it's coming in, and not if it has gone out" {
  (column, is_dared) = each((1, false), (77, false), (78, true))
  var game = lobby_before_dare([empty(:goblet, g4)])
  place(edit game, [Glass.new(:flute, g4, 1)], column, tick: 125)
  game.advance()
  expect dared_note(game) == if is_dared { g4 } else { none }
}

test "a glass is judged at the note that it has now, and the dare stands if a sip then spoils it" {
  var game = lobby_before_dare([empty(:goblet, g4), Glass.new(:coupe, g4 - 2, 2)])
  while game.glassware.glasses[1].note != g4 { game.advance() }
  expect game.dares.open?.made_at == 125
}

test "a glass is dared in the very tick that a sip clears its note" {
  var game = lobby_before_dare([empty(:goblet, g4), Glass.new(:flute, g_sharp4, 2)])
  while game.glassware.glasses[1].note == g_sharp4 {
    expect game.dares.open is none
    game.advance()
  }

  expect dared_note(game) == g4 and game.dares.open?.made_at == game.tick
}

test "the distance is from her pitch, even between two notes, and not from her aim" {
  var game = lobby_before_dare([empty(:flute, e5)])
  game.voice.steer(-12)
  game.advance()
  expect dared_note(game) == e5

  game = lobby_before_dare([empty(:flute, e5)])
  game.voice.steer(12)
  game.voice.start_or_stop()
  game.advance()
  expect game.voice.pitch == 1250 and dared_note(game) is none
}

test "a glass is only dared once, even if it's still the farthest" {
  var game = lobby_before_dare([empty(:coupe, e4), empty(:goblet, g_sharp5)])
  advance_to(edit game, 374)
  expect game.dares.open is none
  game.advance()
  expect dared_note(game) == e4
}

test "a dare can be made at tick 2075 and won as the bell rings, but none at tick 2076" {
  tick = each(2075, 2076)
  var game = lobby_with([empty(:flute, e5)], tick: tick - 1)
  advance_to(edit game, 2227)
  game.voice.steer(4)
  game.voice.start_or_stop()
  advance_to(edit game, 2250)
  expect game.glassware.bill.map(item => item.tick) == [2250]
  expect game.dares.winnings() == if tick == 2075 { 40 } else { 0 }
}

// What she's dared to break at tick 125, as the dare's line gives it.
fn terms_at_125(take game: Intermission) -> Text? {
  var later = game
  advance_to(edit later, 125)
  glass = try later.dared_glass()
  "{glass.kind.name} on {name_of(glass.note)}, at {glass.softest_to_break().mark}"
}

fn first_terms(seed: u64) -> Text? { terms_at_125(Intermission.new(seed)) }

test first_terms {
  0   => "coupe on F#4, at mf"
  928 => "coupe on F5, at mf"
  1   => "coupe on A5, at mf"
}

// Column 2 is the first in view, but a glass only reaches it in a tick when its lane takes a step.
fn comes_in_at(spot: Spot, tick: Tick) -> Bool {
  spot.is_in_view(tick) and not spot.is_in_view(tick - 1)
}

// Neither lane takes a step in tick 300 or 301, so the exact edge is tried with later dares.
test "a glass that comes in by a dare's last tick stops it, and one that comes later doesn't" {
  (due, lane, arrival, is_dared) = each(
    (125, Lane.gallery, 298, false),
    (125, Lane.foyer, 302, true),
    (129, Lane.gallery, 304, false),
    (128, Lane.gallery, 304, true),
    (127, Lane.foyer, 302, false),
    (126, Lane.foyer, 302, true),
  )
  var game = lobby_with([empty(:goblet, c4)], tick: due - 1)
  place(edit game, [empty(:flute, c4)], column: 2, lane: lane, tick: arrival)
  expect comes_in_at(game.spots[1], arrival)
  game.advance()
  expect dared_note(game) == if is_dared { c4 } else { none }
}

// A drink that's a semitone above the empty glass comes in at tick 140.
fn terms_before_drink(empty_kind: Kind, full_kind: Kind) -> Text? {
  var game = lobby_before_dare([empty(empty_kind, c4)])
  place(edit game, [Glass.new(full_kind, c4 + 1, 3)], column: 2, tick: 140)
  expect comes_in_at(game.spots[1], 140)
  terms_at_125(game)
}

test terms_before_drink {
  :flute, :goblet => "flute on C4, at p"
  :goblet, :flute => none
}
