// What the rules in NOTES.md ask of one tick, as specs over the game before it and after it.
// `Intermission.advance` claims them. The game never runs these, and they have their own numbers so
// that a slip in the code can't change them too.
import ./admirers { is_fair_target }
import ./bill { Item }
import ./glass { Glass, has_heard_once, is_retuned_fairly }
import ./intermission { Intermission }
import ./voice { Sound, Voice, belts_fairly, slides_or_breathes, sound_of }

pub spec fn heard_by(before: Intermission, after: Intermission, id: Size) -> Sound? {
  if after.is_in_view(id) { sound_of(before.voice, after.voice) } else { none }
}

pub spec fn is_left_alone(glass: Glass, voice: Voice) -> Bool {
  voice.activity is not :singing or (voice.pitch - 100 * glass.note).abs() >= 200
}

pub spec fn has_faded(before: Glass, after: Glass) -> Bool {
  before.is_broken() or after.vibration < before.vibration or after.vibration == 0
}

pub spec fn has_just_broken(before: Intermission, after: Intermission, id: Int) -> Bool {
  0 <= id < before.spots.size
    and after.glassware.glasses[id].is_broken()
    and not before.glassware.glasses[id].is_broken()
}

// Whether one tick settled the open dare as the glasses say it should. She's paid just if its glass
// broke and no other did after the first second. It stays open just if neither happened and there's
// time left, and otherwise no dare is open.
pub spec fn is_judged_fairly(before: Intermission, after: Intermission) -> Bool {
  paid = after.dares.winnings() - before.dares.winnings()
  dare = before.dares.open else return paid == 0
  is_hit = has_just_broken(before, after, dare.glass_id)
  is_spoiled = after.tick > dare.made_at + 25 and any id in 0..before.spots.size {
    id != dare.glass_id and has_just_broken(before, after, id)
  }

  paid == (if is_hit and not is_spoiled { dare.prize } else { 0 })
    and if is_hit or is_spoiled or after.tick >= dare.made_at + 175 {
      after.dares.open is none
    } else {
      after.dares.open == dare
    }
}

// Whether any dare that one tick made is for a fair target, and has all of its time to come.
pub spec fn is_dared_fairly(before: Intermission, after: Intermission) -> Bool {
  if before.dares.open is none and after.dares.open is some(dare) {
    dare.made_at == after.tick and is_fair_target(after, dare.glass_id)
  } else {
    true
  }
}

// Empty glasses come first, the thinnest first, and then spills. Otherwise the trays decide.
spec fn comes_before(first: Item, second: Item) -> Bool {
  if first.is_spill != second.is_spill {
    second.is_spill
  } else if first.is_spill or first.kind == second.kind {
    first.glass_id < second.glass_id
  } else {
    first.kind is :flute or second.kind is :goblet
  }
}

// Whether the glasses that broke in one tick were billed in order, and a spill left no streak.
pub spec fn is_counted_fairly(before: Intermission, after: Intermission) -> Bool {
  items = after.glassware.bill
  every at in before.glassware.bill.size..items.size {
    (not items[at].is_spill or after.glassware.streak == 0)
      and every later in at + 1..items.size { comes_before(items[at], items[later]) }
  }
}

// Whether nothing has happened but that the player worked her controls, and at most one tick
// passed.
pub spec fn follows_fairly(before: Intermission, after: Intermission) -> Bool {
  after.spots == before.spots
    and belts_fairly(before.voice, after.voice, after.tick - before.tick)
    and if after.tick == before.tick {
      after.glassware == before.glassware
        and after.dares == before.dares
        and after.voice.pitch == before.voice.pitch
        and after.voice.breath == before.voice.breath
    } else {
      after.tick == before.tick + 1
        and slides_or_breathes(before.voice, after.voice)
        and is_judged_fairly(before, after)
        and is_dared_fairly(before, after)
        and every id, glass in before.glassware.glasses {
          is_retuned_fairly(glass, after.glassware.glasses[id])
            and has_heard_once(glass, after.glassware.glasses[id], heard_by(before, after, id))
        }
    }
}
