// One game: ninety seconds of trays crossing the lobby while the soprano sings.
part trays

import random { Rng }
import ./admirers { choose_glass }
import ./bill { last_turn, turn_of }
import ./catering { load_tray }
import ./dare { Dares }
import ./glass { Glass, Kind, after_hearing, has_heard_once, is_retuned_fairly }
import ./glassware { Glassware }
import ./guest { Guest }
import ./lobby { Lane, Spot, Tick, last_tick }
import ./rules {
  has_faded, has_just_broken, heard_by, is_counted_fairly, is_dared_fairly, is_judged_fairly,
  is_left_alone,
}
import ./voice { Sound, Voice, after_tick, belts_fairly, slides_or_breathes }

pub type Intermission {
  pub voice: Voice,
  pub readonly tick: Tick = 0,
  pub readonly glassware: Glassware,
  pub readonly spots: List<Spot> = [],  // one for each glass, by its id
  pub readonly trays: List<Tray> = [],
  pub readonly dares: Dares = Dares.new(),
  rng: Rng,
}
  claim @spots.size == @glassware.glasses.size

// The same seed always brings the same trays.
pub fn Intermission.new(seed: u64) -> Intermission {
  var game = Intermission.without_trays(seed)
  for lane in Lane.all { game.line_up_trays(lane) }
  game
}

pub fn Intermission.without_trays(seed: u64) -> Intermission {
  Intermission { voice: Voice.new(), glassware: Glassware.new(), rng: random.new(seed) }
}

pub fn Intermission.is_over(self) -> Bool { @tick == last_tick }

pub fn Intermission.purse(self) -> Int { bill.balance(@glassware.bill) + @dares.winnings() }

pub fn Intermission.is_in_view(self, id: Size) -> Bool { @spots[id].is_in_view(@tick) }

pub fn Intermission.whole_glasses_in_view(self) -> List<Glass> {
  claim every id, glass in @glassware.glasses {
    if @is_in_view(id) and not glass.is_broken() { result.has(glass) }
  }

  claim every glass in result {
    not glass.is_broken()
      and any id in 0..@spots.size { @is_in_view(id) and @glassware.glasses[id] == glass }
  }

  var found = List<Glass>()
  for id, glass in @glassware.glasses {
    if @is_in_view(id) and not glass.is_broken() { found.push(glass) }
  }

  found
}

// Lets one tick pass.
pub fn Intermission.advance(edit self) {
  claim @spots == old @spots and @tick == min(old @tick + 1, last_tick)

  // Her voice gets one tick and nothing else, so it never jumps.
  claim if old @tick < last_tick {
    @voice == after_tick(old @voice)
      and slides_or_breathes(old @voice, @voice)
      and belts_fairly(old @voice, @voice, 1)
  } else {
    @voice == old @voice
  }

  // No glass gains vibration unless she pays for it in breath.
  claim every id in 0..@spots.size {
    if @glassware.glasses[id].vibration > (old @glassware).glasses[id].vibration {
      @voice.breath < (old @voice).breath
    }
  }

  // A glass's note changes only at a sip, which raises it.
  claim every id in 0..@spots.size {
    is_retuned_fairly((old @glassware).glasses[id], @glassware.glasses[id])
  }

  // Each glass hears exactly one tick of her voice if it's in view, and of silence if it isn't.
  claim every id in 0..@spots.size {
    if old @tick < last_tick {
      has_heard_once(
        (old @glassware).glasses[id],
        @glassware.glasses[id],
        heard_by(old self, self, id),
      )
    }
  }

  // Nobody sips from a glass that's out of sight.
  claim every id in 0..@spots.size {
    @is_in_view(id) or @glassware.glasses[id].sips_left == (old @glassware).glasses[id].sips_left
  }

  // A broken glass stays as it was, and after the bell so do all the others, and the bill.
  claim every id, glass in (old @glassware).glasses {
    if glass.is_broken() { @glassware.glasses[id] == glass }
  }

  claim if old @tick == last_tick { @glassware == old @glassware }

  // Until the bell, a glass fades whenever she's silent or at least a whole tone from it.
  claim every id in 0..@spots.size {
    if old @tick < last_tick and is_left_alone(@glassware.glasses[id], @voice) {
      has_faded((old @glassware).glasses[id], @glassware.glasses[id])
    }
  }

  // A glass that's out of sight can't break.
  claim every id in 0..@spots.size {
    if not @is_in_view(id) {
      @glassware.glasses[id].is_broken() == (old @glassware).glasses[id].is_broken()
    }
  }

  // Glasses that break together are counted in the order that rule 11 in NOTES.md relies on.
  claim is_counted_fairly(old self, self)

  // Prizes and dares keep to rules 8 and 9 in NOTES.md, until the bell.
  claim if old @tick < last_tick {
    is_judged_fairly(old self, self) and is_dared_fairly(old self, self)
  } else {
    @dares == old @dares
  }

  // Without looking at those: she never loses a prize, and only gets one for a glass that breaks
  // now.
  claim @dares.winnings() >= (old @dares).winnings()
  claim if @dares.winnings() > (old @dares).winnings() {
    (old @dares).open is some(dare) and has_just_broken(old self, self, dare.glass_id)
  }

  if @is_over() { return }
  @tick += 1
  @let_guests_sip()
  sound = @voice.tick()
  if sound is none { @glassware.end_streak() }
  broken = @ring_glasses(sound)
  @dares.judge(@tick, broken)
  if @dares.is_due(@tick) and choose_glass(self) is some(id) { @dares.make(id, @tick) }
}

// Whether a glass is rung before the one with `next_id` is reached in this turn.
spec fn is_earlier(kind: Kind, is_spill: Bool, id: Int, turn: Int, next_id: Int) -> Bool {
  turn_of(kind, is_spill) < turn or (turn_of(kind, is_spill) == turn and id < next_id)
}

// Whether just those earlier glasses have been rung, and the ones that broke were billed in order.
spec fn has_rung(
  before: Intermission,
  after: Intermission,
  sound: Sound?,
  broken: [Size],
  turn: Int,
  next_id: Int,
) -> Bool {
  items = after.glassware.bill
  after.spots.size == before.spots.size
    and items.size >= before.glassware.bill.size
    and is_counted_fairly(before, after)
    and (every id in broken { has_just_broken(before, after, id) })
    and (every at in before.glassware.bill.size..items.size {
      is_earlier(items[at].kind, items[at].is_spill, items[at].glass_id, turn, next_id)
    })
    and every id, glass in before.glassware.glasses {
      (not has_just_broken(before, after, id) or broken.has(id))
        and after.glassware.glasses[id]
          == if is_earlier(glass.kind, glass.sips_left > 0, id, turn, next_id) {
            after_hearing(glass, if before.is_in_view(id) { sound } else { none })
          } else {
            glass
          }
    }
}

// Only a glass that the player can see hears her. Returns the ids of those that this breaks. A
// glass is billed as it breaks, so they're rung in the order in which they have to be counted.
fn Intermission.ring_glasses(edit self, sound: Sound?) -> List<Size> {
  claim @spots == old @spots and @tick == old @tick and @voice == old @voice
  claim every id in 0..@spots.size {
    @glassware.glasses[id]
      == after_hearing((old @glassware).glasses[id], if @is_in_view(id) { sound } else { none })
  }

  claim @dares == old @dares
  claim every id in result { has_just_broken(old self, self, id) }
  claim every id in 0..@spots.size {
    if has_just_broken(old self, self, id) { result.has(id) }
  }

  claim is_counted_fairly(old self, self)

  var broken = List<Size>()
  for turn in 0..last_turn + 1 {
    invariant has_rung(old self, self, sound, broken, turn, 0)

    for id, spot in @spots {
      invariant has_rung(old self, self, sound, broken, turn, id)

      glass = @glassware.glasses[id]
      if turn_of(glass.kind, is_spill: not glass.is_empty()) != turn { continue }
      @glassware.ring(id, if spot.is_in_view(@tick) { sound } else { none }, @tick)
      if not glass.is_broken() and @glassware.glasses[id].is_broken() { broken.push(id) }
    }
  }

  broken
}

// Guests only sip from glasses in view, so the player sees every sip.
fn Intermission.let_guests_sip(edit self) {
  claim @spots == old @spots
    and @tick == old @tick
    and @voice == old @voice
    and @dares == old @dares
    and @glassware.bill == old @glassware.bill
  claim every id in 0..@spots.size {
    is_retuned_fairly((old @glassware).glasses[id], @glassware.glasses[id])
      and @glassware.glasses[id].vibration == (old @glassware).glasses[id].vibration
  }

  claim every id, glass in (old @glassware).glasses {
    if glass.is_broken() or not @is_in_view(id) { @glassware.glasses[id] == glass }
  }

  for edit tray in @trays {
    var drinks = List<Size>()
    for id in tray.first_glass..tray.end_glass {
      invariant every drink in drinks { drink < @spots.size and @is_in_view(drink) }

      glass = @glassware.glasses[id]
      if @spots[id].is_in_view(@tick) and not glass.is_empty() and not glass.is_broken() {
        drinks.push(id)
      }
    }

    if tray.guest.tick(edit @rng, drinks) is some(id) { @glassware.sip(id) }
  }
}
