// One tick of the game: the guests sip, she sings, the glasses ring, and the dare is judged.
part of intermission

// Lets one tick pass.
pub fn Intermission.advance(edit self) {
  claim @spots == old @spots and @tick == min(old @tick + 1, last_tick)

  // Her voice gets one tick and nothing else, so it never jumps.
  claim if old @tick < last_tick {
    @voice == after_tick(old @voice)
      and slides_or_breathes(old @voice, @voice)
      and belts_fairly(old @voice, @voice, 1)
  } else {
    @voice == old @voice
  }

  // No glass gains vibration unless she pays for it in breath.
  claim every id in 0..@spots.size {
    if @glassware.glasses[id].vibration > (old @glassware).glasses[id].vibration {
      @voice.breath < (old @voice).breath
    }
  }

  // A glass's note changes only at a sip, which raises it.
  claim every id in 0..@spots.size {
    is_retuned_fairly((old @glassware).glasses[id], @glassware.glasses[id])
  }

  // Each glass hears exactly one tick of her voice if it's in view, and of silence if it isn't.
  claim every id in 0..@spots.size {
    if old @tick < last_tick {
      has_heard_once(
        (old @glassware).glasses[id],
        @glassware.glasses[id],
        heard_by(old self, self, id),
      )
    }
  }

  // Nobody sips from a glass that's out of sight.
  claim every id in 0..@spots.size {
    @is_in_view(id) or @glassware.glasses[id].sips_left == (old @glassware).glasses[id].sips_left
  }

  // A broken glass stays as it was, and after the bell so do all the others, and the bill.
  claim every id, glass in (old @glassware).glasses {
    if glass.is_broken() { @glassware.glasses[id] == glass }
  }

  claim if old @tick == last_tick { @glassware == old @glassware }

  // Until the bell, a glass fades whenever she's silent or at least a whole tone from it.
  claim every id in 0..@spots.size {
    if old @tick < last_tick and is_left_alone(@glassware.glasses[id], @voice) {
      has_faded((old @glassware).glasses[id], @glassware.glasses[id])
    }
  }

  // A glass that's out of sight can't break.
  claim every id in 0..@spots.size {
    if not @is_in_view(id) {
      @glassware.glasses[id].is_broken() == (old @glassware).glasses[id].is_broken()
    }
  }

  // Glasses that break together are counted in the order that rule 11 in NOTES.md relies on.
  claim is_counted_fairly(old self, self)

  // Prizes and dares keep to rules 8 and 9 in NOTES.md, until the bell.
  claim if old @tick < last_tick {
    is_judged_fairly(old self, self) and is_dared_fairly(old self, self)
  } else {
    @dares == old @dares
  }

  // Without looking at those: she never loses a prize, and only gets one for a glass that breaks
  // now.
  claim @dares.winnings() >= (old @dares).winnings()
  claim if @dares.winnings() > (old @dares).winnings() {
    (old @dares).open is some(dare) and has_just_broken(old self, self, dare.glass_id)
  }

  if @is_over() { return }
  @tick += 1
  @let_guests_sip()
  sound = @voice.tick()
  if sound is none { @glassware.end_streak() }
  broken = @ring_glasses(sound)
  @dares.judge(@tick, broken)
  if @dares.is_due(@tick) and choose_glass(self) is some(id) { @dares.make(id, @tick) }
}

// Guests only sip from glasses in view, so the player sees every sip.
fn Intermission.let_guests_sip(edit self) {
  claim @spots == old @spots
    and @tick == old @tick
    and @voice == old @voice
    and @dares == old @dares
    and @glassware.bill == old @glassware.bill
  claim every id in 0..@spots.size {
    is_retuned_fairly((old @glassware).glasses[id], @glassware.glasses[id])
      and @glassware.glasses[id].vibration == (old @glassware).glasses[id].vibration
  }

  claim every id, glass in (old @glassware).glasses {
    if glass.is_broken() or not @is_in_view(id) { @glassware.glasses[id] == glass }
  }

  for edit tray in @trays {
    var drinks = List<Size>()
    for id in tray.first_glass..tray.end_glass {
      invariant every drink in drinks { drink < @spots.size and @is_in_view(drink) }

      glass = @glassware.glasses[id]
      if @spots[id].is_in_view(@tick) and not glass.is_empty() and not glass.is_broken() {
        drinks.push(id)
      }
    }

    if tray.guest.tick(edit @rng, drinks) is some(id) { @glassware.sip(id) }
  }
}

// A glass is billed as it breaks, so the order in which glasses are rung is the order in which
// they're counted (rule 11). A tick goes over all of the trays once for each turn, from 0 to
// `last_turn`, and each glass is rung in its own turn.
const last_turn = 3

table turn_of(kind: Kind, is_spill: Bool) -> Int {
  :flute  | false => 0
  :coupe  | false => 1
  :goblet | false => 2
  _       | true  => last_turn
}

// Only a glass that the player can see hears her. Returns the ids of those that this breaks.
fn Intermission.ring_glasses(edit self, sound: Sound?) -> List<Size> {
  claim @spots == old @spots and @tick == old @tick and @voice == old @voice
  claim every id in 0..@spots.size {
    @glassware.glasses[id]
      == after_hearing((old @glassware).glasses[id], if @is_in_view(id) { sound } else { none })
  }

  claim @dares == old @dares
  claim every id in result { has_just_broken(old self, self, id) }
  claim every id in 0..@spots.size {
    if has_just_broken(old self, self, id) { result.has(id) }
  }

  claim is_counted_fairly(old self, self)

  var broken = List<Size>()
  for turn in 0..last_turn + 1 {
    invariant has_rung(old self, self, sound, broken, turn, 0)

    for id, spot in @spots {
      invariant has_rung(old self, self, sound, broken, turn, id)

      glass = @glassware.glasses[id]
      if turn_of(glass.kind, is_spill: not glass.is_empty()) != turn { continue }
      @glassware.ring(id, if spot.is_in_view(@tick) { sound } else { none }, @tick)
      if not glass.is_broken() and @glassware.glasses[id].is_broken() { broken.push(id) }
    }
  }

  broken
}

// Whether a glass has been rung by the time that this turn reaches the one with `next_id`.
spec fn is_earlier(kind: Kind, is_spill: Bool, id: Int, turn: Int, next_id: Int) -> Bool {
  turn_of(kind, is_spill) < turn or (turn_of(kind, is_spill) == turn and id < next_id)
}

// The invariant of `ring_glasses`: just those earlier glasses have been rung, and the ones that
// broke were billed in order.
spec fn has_rung(
  before: Intermission,
  after: Intermission,
  sound: Sound?,
  broken: [Size],
  turn: Int,
  next_id: Int,
) -> Bool {
  items = after.glassware.bill
  after.spots.size == before.spots.size
    and items.size >= before.glassware.bill.size
    and is_counted_fairly(before, after)
    and (every id in broken { has_just_broken(before, after, id) })
    and (every at in before.glassware.bill.size..items.size {
      is_earlier(items[at].kind, items[at].is_spill, items[at].glass_id, turn, next_id)
    })
    and every id, glass in before.glassware.glasses {
      (not has_just_broken(before, after, id) or broken.has(id))
        and after.glassware.glasses[id]
          == if is_earlier(glass.kind, glass.sips_left > 0, id, turn, next_id) {
            after_hearing(glass, if before.is_in_view(id) { sound } else { none })
          } else {
            glass
          }
    }
}
