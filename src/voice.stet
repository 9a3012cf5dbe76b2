// The soprano: her pitch, her loudness and her breath. Rates are for one tick of the game.
must not panic

import ./pitch { Note, Pitch, pitch_of, top_note }

pub const full_breath = 1000
const breath_per_inhale = 18
const breath_to_recover = full_breath * 2 / 3  // She needs this much to sing again after a gasp.
const slide_speed = 50                         // in cents
const belt_ticks = 5
const belt_breath_cost = 60

pub type Breath = Int where 0 <= it <= full_breath
pub type BeltTicks = Int where 0 <= it <= belt_ticks

pub table Loudness | mark: Str | breath_cost: u8 {
  piano            | "p"       | 3
  mezzo_forte      | "mf"      | 4
  forte            | "f"       | 6
  fortissimo       | "ff"      | 9
}

// A belted sound is a note that she holds in a belt.
pub data Sound { pitch: Pitch, loudness: Loudness, is_belted: Bool = false }

// She gasps when she has sung herself out of breath, and can't sing until she has recovered.
pub type Activity = singing | breathing | gasping

pub type Voice {
  pub readonly pitch: Pitch = pitch_of(12),
  pub readonly aim: Note = 12,  // the note that she's sliding to
  pub readonly loudness: Loudness = :forte,
  pub readonly breath: Breath = full_breath,
  pub readonly activity: Activity = :breathing,
  pub readonly belt_ticks_left: BeltTicks = 0,
}
  // She's on a note or halfway between two, so every step of a slide is a full one.
  claim @pitch % 50 == 0

  // In a belt she's singing, and has the breath for all of the ticks that are left.
  claim if @belt_ticks_left > 0 { @activity is :singing and @breath >= 60 * @belt_ticks_left }

  // Nothing else starts a belt, or makes one longer.
  claim every method except [belt] { @belt_ticks_left <= old @belt_ticks_left }

  // Only time moves her pitch or her breath.
  claim every method except [tick] { @pitch == old @pitch and @breath == old @breath }

pub fn Voice.new() -> Voice { Voice {} }

// Moves her aim up or down, as far as her range goes.
pub fn Voice.steer(edit self, semitones: i8) { @aim = (@aim + semitones).clamp(0, top_note) }

pub fn Voice.swell(edit self) {
  @loudness = Loudness.all.get(Int(@loudness) + 1) else @loudness
}

pub fn Voice.soften(edit self) {
  @loudness = Loudness.all.get(Int(@loudness) - 1) else @loudness
}

pub fn Voice.start_or_stop(edit self) {
  @belt_ticks_left = 0
  @activity = match @activity {
    :singing => :breathing
    :breathing => :singing
    :gasping => :gasping
  }
}

pub fn Voice.is_belting(self) -> Bool { @belt_ticks_left > 0 }

// Starts a belt, if she has the breath for all of it.
pub fn Voice.belt(edit self) {
  claim if old @belt_ticks_left == 0 and old @activity is not :gasping and old @breath >= 300 {
    self == Voice { ..old self, activity: :singing, belt_ticks_left: 5 }
  } else {
    self == old self
  }

  if @is_belting() or @activity is :gasping or @breath < belt_ticks * belt_breath_cost { return }
  @activity = :singing
  @belt_ticks_left = belt_ticks
}

// A belt overrides the loudness that's set.
pub fn Voice.sung_loudness(self) -> Loudness {
  if @is_belting() { :fortissimo } else { @loudness }
}

// In one tick she either spends breath and slides by at most half a semitone, or keeps her pitch in
// silence and gets back at most a fiftieth of her breath.
pub spec fn slides_or_breathes(before: Voice, after: Voice) -> Bool {
  if after.activity is :singing {
    (after.pitch - before.pitch).abs() <= 50 and after.breath < before.breath
  } else {
    after.pitch == before.pitch and 0 <= after.breath - before.breath <= full_breath / 50
  }
}

// Whether her controls and then this many ticks, 0 or 1, kept to rule 10 in NOTES.md. A belt counts
// down at 60 a tick unless she stops for breath, a new one has 5 ticks, and nothing else costs
// more than ff.
pub spec fn belts_fairly(before: Voice, after: Voice, ticks: Int) -> Bool {
  paid = before.breath - after.breath
  if before.belt_ticks_left > 0 {
    (after.belt_ticks_left == before.belt_ticks_left - ticks and paid == 60 * ticks)
      or (after.activity is :breathing and paid <= 0)
  } else if after.belt_ticks_left > 0 {
    after.belt_ticks_left == 5 - ticks and paid == 60 * ticks
  } else {
    paid <= 9 * ticks
  }
}

// Lets one tick pass, and returns what she sang in it.
pub fn Voice.tick(edit self) -> Sound? {
  // She slides by at most half a semitone, and she can't get past a note in silence.
  claim (@pitch - old @pitch).abs() <= 50
  claim if result is none { @pitch == old @pitch }

  // She's heard whenever she's singing and has the breath, and that always uses some of it.
  claim (result is not none)
    == (old @activity is :singing and old @breath >= old @loudness.breath_cost)
  claim if result is some(sound) { sound.pitch == @pitch and @breath < old @breath }

  // Each tick of a belt is counted and paid for, and is belted just if she holds her note. Any
  // other is sung and paid for at the loudness that's set.
  claim if old @belt_ticks_left > 0 {
    @belt_ticks_left == old @belt_ticks_left - 1
      and @breath == old @breath - 60
      and result == Sound { pitch: @pitch, loudness: :fortissimo, is_belted: @pitch == old @pitch }
  } else if result is some(sound) {
    sound.loudness == @loudness
      and not sound.is_belted
      and @breath == old @breath - @loudness.breath_cost
  }

  cost: Breath = if @is_belting() { belt_breath_cost } else { @loudness.breath_cost }
  if @activity is :singing and @breath < cost { @activity = :gasping }
  if @activity is not :singing {
    @breath = min(@breath + breath_per_inhale, full_breath)
    if @activity is :gasping and @breath >= breath_to_recover { @activity = :breathing }
    return none
  }

  slide = (pitch_of(@aim) - @pitch).clamp(-slide_speed, slide_speed)
  @pitch += slide

  // A slide isn't belted, or a sweep could break a still glass.
  is_belted = @is_belting() and slide == 0
  sound = Sound { pitch: @pitch, loudness: @sung_loudness(), is_belted }
  if @is_belting() { @belt_ticks_left -= 1 }
  @breath -= cost
  sound
}

pub spec fn after_tick(voice: Voice) -> Voice {
  var later = voice
  _ = later.tick()
  later
}

// What she sang in the tick between these two. It only counts as a belt if she paid for one.
pub spec fn sound_of(before: Voice, after: Voice) -> Sound? {
  if after.activity is not :singing {
    none
  } else if before.breath - after.breath == 60 {
    Sound { pitch: after.pitch, loudness: :fortissimo, is_belted: after.pitch == before.pitch }
  } else {
    Sound { pitch: after.pitch, loudness: after.loudness }
  }
}
