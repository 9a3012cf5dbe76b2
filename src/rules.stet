// What the rules in NOTES.md ask of one tick, as specs over the game before it and after it.
// `Intermission.advance` claims them. The game never runs these, and they have their own numbers so
// that a slip in the code can't change them too.
import ./admirers { is_fair_target }
import ./bill { Item }
import ./glass { Glass, has_heard_once, is_retuned_fairly }
import ./intermission { Intermission }
import ./voice { Sound, Voice, belts_fairly, slides_or_breathes, sound_of }

// Rule 1: each glass hears exactly one tick of her voice if it's in view, and of silence if it
// isn't.
pub spec fn is_rung_fairly(before: Intermission, after: Intermission) -> Bool {
  every id, glass in before.glassware.glasses {
    has_heard_once(glass, after.glassware.glasses[id], heard_by(before, after, id))
  }
}

pub spec fn heard_by(before: Intermission, after: Intermission, id: Size) -> Sound? {
  if after.is_in_view(id) { sound_of(before.voice, after.voice) } else { none }
}

// Rule 1: a broken glass stays as it was.
pub spec fn keeps_broken_glasses(before: Intermission, after: Intermission) -> Bool {
  every id, glass in before.glassware.glasses {
    if glass.is_broken() { after.glassware.glasses[id] == glass }
  }
}

// Rule 2: a glass fades whenever she's silent or at least a whole tone from it.
pub spec fn fades_fairly(before: Intermission, after: Intermission) -> Bool {
  every id, glass in before.glassware.glasses {
    if is_left_alone(after.glassware.glasses[id], after.voice) {
      has_faded(glass, after.glassware.glasses[id])
    }
  }
}

spec fn is_left_alone(glass: Glass, voice: Voice) -> Bool {
  voice.activity is not :singing or (voice.pitch - 100 * glass.note).abs() >= 200
}

spec fn has_faded(before: Glass, after: Glass) -> Bool {
  before.is_broken() or after.vibration < before.vibration or after.vibration == 0
}

// Rule 3: a glass's note changes only at a sip, which raises it.
pub spec fn is_sipped_fairly(before: Intermission, after: Intermission) -> Bool {
  every id, glass in before.glassware.glasses {
    is_retuned_fairly(glass, after.glassware.glasses[id])
  }
}

// Rule 6: no glass gains vibration unless she pays for it in breath.
pub spec fn is_paid_in_breath(before: Intermission, after: Intermission) -> Bool {
  every id, glass in before.glassware.glasses {
    if after.glassware.glasses[id].vibration > glass.vibration {
      after.voice.breath < before.voice.breath
    }
  }
}

// Rule 7: a glass that's out of sight can't break or be sipped.
pub spec fn spares_unseen_glasses(before: Intermission, after: Intermission) -> Bool {
  every id, glass in before.glassware.glasses {
    if not after.is_in_view(id) {
      after.glassware.glasses[id].is_broken() == glass.is_broken()
        and after.glassware.glasses[id].sips_left == glass.sips_left
    }
  }
}

// Rule 8: she's paid just if the dared glass broke, and no other did after the first second. The
// dare stays open just if neither happened and there's time left, and otherwise no dare is open.
pub spec fn is_judged_fairly(before: Intermission, after: Intermission) -> Bool {
  paid = after.dares.winnings() - before.dares.winnings()
  dare = before.dares.open else return paid == 0
  is_hit = has_just_broken(before, after, dare.glass_id)
  is_spoiled = after.tick > dare.made_at + 25 and any id in 0..before.spots.size {
    id != dare.glass_id and has_just_broken(before, after, id)
  }

  paid == (if is_hit and not is_spoiled { dare.prize } else { 0 })
    and if is_hit or is_spoiled or after.tick >= dare.made_at + 175 {
      after.dares.open is none
    } else {
      after.dares.open == dare
    }
}

pub spec fn has_just_broken(before: Intermission, after: Intermission, id: Int) -> Bool {
  0 <= id < before.spots.size
    and after.glassware.glasses[id].is_broken()
    and not before.glassware.glasses[id].is_broken()
}

// Rule 9: a new dare is for a fair target, and has all of its time to come.
pub spec fn is_dared_fairly(before: Intermission, after: Intermission) -> Bool {
  if before.dares.open is none and after.dares.open is some(dare) {
    dare.made_at == after.tick and is_fair_target(after, dare.glass_id)
  } else {
    true
  }
}

// Rule 11: the glasses that break together are billed in order, and a spill leaves no streak.
pub spec fn is_counted_fairly(before: Intermission, after: Intermission) -> Bool {
  items = after.glassware.bill
  every at in before.glassware.bill.size..items.size {
    (not items[at].is_spill or after.glassware.streak == 0)
      and every later in at + 1..items.size { comes_before(items[at], items[later]) }
  }
}

// Empty glasses come first, the thinnest first, and then spills. Otherwise the trays decide.
spec fn comes_before(first: Item, second: Item) -> Bool {
  if first.is_spill != second.is_spill {
    second.is_spill
  } else if first.is_spill or first.kind == second.kind {
    first.glass_id < second.glass_id
  } else {
    first.kind is :flute or second.kind is :goblet
  }
}

// Whether nothing has happened but that the player worked her controls, and at most one tick
// passed. The view claims this of every key and timer.
pub spec fn follows_fairly(before: Intermission, after: Intermission) -> Bool {
  after.spots == before.spots
    and belts_fairly(before.voice, after.voice, after.tick - before.tick)
    and if after.tick == before.tick {
      after.glassware == before.glassware
        and after.dares == before.dares
        and after.voice.pitch == before.voice.pitch
        and after.voice.breath == before.voice.breath
    } else {
      after.tick == before.tick + 1
        and slides_or_breathes(before.voice, after.voice)
        and is_judged_fairly(before, after)
        and is_dared_fairly(before, after)
        and is_sipped_fairly(before, after)
        and is_rung_fairly(before, after)
    }
}
