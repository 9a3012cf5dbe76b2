import ./band { risk_at }
import ./notes { c4, c5, c6 }
import ./pitch { Note, pitch_of }
import ./staging { advance_to }

fn Intermission.hold_loudly(edit self, note: Note) {
  @voice.steer(i8(note - @voice.aim))
  @voice.swell()
  @voice.start_or_stop()
}

test "a seed decides the trays" {
  expect Intermission.new(1).glassware.glasses == Intermission.new(1).glassware.glasses
  expect Intermission.new(1).glassware.glasses != Intermission.new(2).glassware.glasses
}

test "a held note shatters a glass that's in view, and nothing that's still to come" (seed: u64) {
  var game = Intermission.new(seed)
  game.hold_loudly(game.glassware.glasses[0].note)
  for _ in 0..75 {
    game.voice.steer(i8(game.glassware.glasses[0].note - game.voice.aim))  // It may be sipped.
    game.advance()
  }

  expect game.glassware.bill.any(item => item.glass_id == 0)
  for id, glass in game.glassware.glasses { expect game.is_in_view(id) or glass.vibration == 0 }
}

test "taking a breath ends the streak" {
  var game = Intermission.new(1)
  target = game.glassware.glasses.first_where(glass => glass.is_empty()) else panic("no target")
  game.hold_loudly(target.note)
  advance_to(edit game, 75)
  expect game.glassware.streak == 1
  game.voice.start_or_stop()
  game.advance()
  expect game.glassware.streak == 0
}

test "every glass comes into view, silence breaks none, and the bell rings at 90 seconds" {
  var game = Intermission.new(u64(each(0..5))), seen = Set<Int>(), ticks = 0
  while not game.is_over() {
    game.advance()
    ticks += 1
    for id in 0..game.spots.size {
      if game.is_in_view(id) { seen.add(id) }
    }
  }

  expect ticks == 2250 and seen.size == game.spots.size and game.glassware.bill.is_empty()
}

test "nothing happens after the bell" {
  var game = Intermission.new(1)
  advance_to(edit game, last_tick)
  game.hold_loudly(c5)
  for _ in 0..100 { game.advance() }
  expect game.voice.breath == 1000 and game.tick == last_tick
}

test "while she keeps to notes that aren't shown as dangerous, nothing spills" (seed: u64) {
  var game = Intermission.new(seed), rng = random.new(seed)
  advance_to(edit game, rng.below(last_tick))
  game.hold_loudly(rng.between(c4, c6))
  for _ in 0..100 {
    spills = game.glassware.bill.count(item => item.is_spill)

    // A glass may come into view or be sipped in this very tick.
    var ahead = copy game
    ahead.tick = min(game.tick + 1, last_tick)
    ahead.let_guests_sip()
    is_safe =
      game.voice.pitch == pitch_of(game.voice.aim) and risk_at(ahead, game.voice.aim) is not :breaks
    game.advance()
    if is_safe {
      expect game.glassware.bill.count(item => item.is_spill) == spills
    }
  }
}

test "guests keep sipping, and a glass's note changes only by rising at a sip" {
  var game = Intermission.new(u64(each(0..5))), sips = 0
  while not game.is_over() {
    before = game.glassware.glasses
    game.advance()
    for id, glass in game.glassware.glasses {
      if glass == before[id] { continue }
      expect glass.note > before[id].note and glass.sips_left == before[id].sips_left - 1
      expect game.is_in_view(id)
      sips += 1
    }
  }

  expect sips >= 20
}

test "in a whole game, every sip comes after a straw has waited 40 ticks in that glass" {
  var game = Intermission.new(u64(each(0..3))), went_in = Map<Int, Int>(), sips = 0
  while not game.is_over() {
    before = game.glassware.glasses
    game.advance()
    for id, glass in game.glassware.glasses {
      if glass.sips_left == before[id].sips_left { continue }
      expect went_in.get(id) == game.tick - 41
      sips += 1
    }

    went_in.retain((id, _) => game.trays.any(tray => tray.guest.habit == :reaching(id)))
    for tray in game.trays {
      if tray.guest.habit is :reaching(id) and not went_in.has(id) { went_in[id] = game.tick }
    }
  }

  expect sips >= 20
}
