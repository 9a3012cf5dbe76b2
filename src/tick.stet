// One tick of the game: the guests sip, she sings, the glasses ring, and the dare is judged.
part of intermission

// Lets one tick pass. The claims follow the rules in NOTES.md, and rules.stet spells them out. Rule
// 4 is claimed in glassware.stet and rule 5 in sweep.stet, and rule 12 is only tested.
pub fn Intermission.advance(edit self) {
  // The clock moves on until the bell, and after that nothing changes.
  claim @spots == old @spots and @tick == min(old @tick + 1, last_tick)
  claim if old @tick == last_tick {
    @voice == old @voice and @glassware == old @glassware and @dares == old @dares
  }

  // Rule 1: only what a glass hears can break it, and then it stays broken.
  claim if old @tick < last_tick { rules.is_rung_fairly(old self, self) }
  claim rules.keeps_broken_glasses(old self, self)

  // Rule 2: vibration fades.
  claim if old @tick < last_tick { rules.fades_fairly(old self, self) }

  // Rule 3: a sip raises a glass.
  claim rules.is_sipped_fairly(old self, self)

  // Rule 6: her voice gets one tick and nothing else, so it never jumps, and it costs breath.
  claim if old @tick < last_tick {
    @voice == after_tick(old @voice) and slides_or_breathes(old @voice, @voice)
  }

  claim rules.is_paid_in_breath(old self, self)

  // Rule 7: nothing happens out of sight.
  claim rules.spares_unseen_glasses(old self, self)

  // Rule 8: a prize is paid just when it's earned.
  claim if old @tick < last_tick { rules.is_judged_fairly(old self, self) }

  // Rule 9: a dare is for a glass that could be broken alone.
  claim if old @tick < last_tick { rules.is_dared_fairly(old self, self) }

  // Rule 10: a belt counts down, and is paid for.
  claim if old @tick < last_tick { belts_fairly(old @voice, @voice, 1) }

  // Rule 11: glasses that break together are counted in order.
  claim rules.is_counted_fairly(old self, self)

  if @is_over() { return }
  @tick += 1
  @let_guests_sip()
  sound = @voice.tick()
  if sound is none { @glassware.end_streak() }
  broken = @ring_glasses(sound)
  @dares.judge(@tick, broken)
  if @dares.is_due(@tick) and choose_glass(self) is some(id) { @dares.make(id, @tick) }
}

// Guests only sip from glasses in view, so the player sees every sip.
fn Intermission.let_guests_sip(edit self) {
  claim @spots == old @spots
    and @tick == old @tick
    and @voice == old @voice
    and @dares == old @dares
    and @glassware.bill == old @glassware.bill
  claim every id in 0..@spots.size {
    is_retuned_fairly((old @glassware).glasses[id], @glassware.glasses[id])
      and @glassware.glasses[id].vibration == (old @glassware).glasses[id].vibration
  }

  claim every id, glass in (old @glassware).glasses {
    if glass.is_broken() or not @is_in_view(id) { @glassware.glasses[id] == glass }
  }

  for edit tray in @trays {
    var drinks = List<Size>()
    for id in tray.first_glass..tray.end_glass {
      invariant every drink in drinks { drink < @spots.size and @is_in_view(drink) }

      glass = @glassware.glasses[id]
      if @spots[id].is_in_view(@tick) and not glass.is_empty() and not glass.is_broken() {
        drinks.push(id)
      }
    }

    if tray.guest.tick(edit @rng, drinks) is some(id) { @glassware.sip(id) }
  }
}

// A glass is billed as it breaks, so the order in which glasses are rung is the order in which
// they're counted (rule 11). A tick goes over all of the trays once for each turn, from 0 to
// `last_turn`, and each glass is rung in its own turn.
const last_turn = 3

table turn_of(kind: Kind, is_spill: Bool) -> Int {
  :flute  | false => 0
  :coupe  | false => 1
  :goblet | false => 2
  _       | true  => last_turn
}

// Only a glass that the player can see hears her. Returns the ids of those that this breaks.
fn Intermission.ring_glasses(edit self, sound: Sound?) -> List<Size> {
  claim @spots == old @spots and @tick == old @tick and @voice == old @voice
  claim every id in 0..@spots.size {
    @glassware.glasses[id]
      == after_hearing((old @glassware).glasses[id], if @is_in_view(id) { sound } else { none })
  }

  claim @dares == old @dares
  claim every id in result { rules.has_just_broken(old self, self, id) }
  claim every id in 0..@spots.size {
    if rules.has_just_broken(old self, self, id) { result.has(id) }
  }

  claim rules.is_counted_fairly(old self, self)

  var broken = List<Size>()
  for turn in 0..last_turn + 1 {
    invariant has_rung(old self, self, sound, broken, turn, 0)

    for id, spot in @spots {
      invariant has_rung(old self, self, sound, broken, turn, id)

      glass = @glassware.glasses[id]
      if turn_of(glass.kind, is_spill: not glass.is_empty()) != turn { continue }
      @glassware.ring(id, if spot.is_in_view(@tick) { sound } else { none }, @tick)
      if not glass.is_broken() and @glassware.glasses[id].is_broken() { broken.push(id) }
    }
  }

  broken
}

// Whether a glass has been rung by the time that this turn reaches the one with `next_id`.
spec fn is_earlier(kind: Kind, is_spill: Bool, id: Int, turn: Int, next_id: Int) -> Bool {
  turn_of(kind, is_spill) < turn or (turn_of(kind, is_spill) == turn and id < next_id)
}

// The invariant of `ring_glasses`: just those earlier glasses have been rung, and the ones that
// broke were billed in order.
spec fn has_rung(
  before: Intermission,
  after: Intermission,
  sound: Sound?,
  broken: [Size],
  turn: Int,
  next_id: Int,
) -> Bool {
  items = after.glassware.bill
  after.spots.size == before.spots.size
    and items.size >= before.glassware.bill.size
    and rules.is_counted_fairly(before, after)
    and (every id in broken { rules.has_just_broken(before, after, id) })
    and (every at in before.glassware.bill.size..items.size {
      is_earlier(items[at].kind, items[at].is_spill, items[at].glass_id, turn, next_id)
    })
    and every id, glass in before.glassware.glasses {
      (not rules.has_just_broken(before, after, id) or broken.has(id))
        and after.glassware.glasses[id]
          == if is_earlier(glass.kind, glass.sips_left > 0, id, turn, next_id) {
            after_hearing(glass, if before.is_in_view(id) { sound } else { none })
          } else {
            glass
          }
    }
}
