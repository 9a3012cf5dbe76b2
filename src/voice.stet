// The soprano: her pitch, her loudness and her breath. Rates are for one tick of the game.
must not panic

import ./pitch { Note, Pitch, pitch_of, top_note }

pub const full_breath = 1000
const breath_per_inhale = 18
const breath_to_recover = full_breath * 2 / 3  // She needs this much to sing again after a gasp.
const slide_speed = 50                         // in cents

pub type Breath = Int where 0 <= it <= full_breath

pub table Loudness | mark: Str | breath_cost: u8 {
  piano            | "p"       | 3
  mezzo_forte      | "mf"      | 4
  forte            | "f"       | 6
  fortissimo       | "ff"      | 9
}

pub data Sound { pitch: Pitch, loudness: Loudness }

// She gasps when she has sung herself out of breath, and can't sing until she has recovered.
pub type Activity = singing | breathing | gasping

pub type Voice {
  pub readonly pitch: Pitch = pitch_of(12),
  pub readonly aim: Note = 12,  // the note that she's sliding to
  pub readonly loudness: Loudness = :forte,
  pub readonly breath: Breath = full_breath,
  pub readonly activity: Activity = :breathing,
}
  // She's on a note or halfway between two, so every step of a slide is a full one.
  claim @pitch % 50 == 0

  // Only time moves her pitch or her breath.
  claim every method except [tick] { @pitch == old @pitch and @breath == old @breath }

pub fn Voice.new() -> Voice { Voice {} }

// Moves her aim up or down, as far as her range goes.
pub fn Voice.steer(edit self, semitones: i8) { @aim = (@aim + semitones).clamp(0, top_note) }

pub fn Voice.swell(edit self) {
  @loudness = Loudness.all.get(Int(@loudness) + 1) else @loudness
}

pub fn Voice.soften(edit self) {
  @loudness = Loudness.all.get(Int(@loudness) - 1) else @loudness
}

pub fn Voice.start_or_stop(edit self) {
  @activity = match @activity {
    :singing => :breathing
    :breathing => :singing
    :gasping => :gasping
  }
}

// In one tick she either spends breath and slides by at most half a semitone, or keeps her pitch in
// silence and gets back at most a fiftieth of her breath.
pub spec fn slides_or_breathes(before: Voice, after: Voice) -> Bool {
  if after.activity is :singing {
    (after.pitch - before.pitch).abs() <= 50 and after.breath < before.breath
  } else {
    after.pitch == before.pitch and 0 <= after.breath - before.breath <= full_breath / 50
  }
}

// Lets one tick pass, and returns what she sang in it.
pub fn Voice.tick(edit self) -> Sound? {
  // She slides by at most half a semitone, and she can't get past a note in silence.
  claim (@pitch - old @pitch).abs() <= 50
  claim if result is none { @pitch == old @pitch }

  // She's heard whenever she's singing and has the breath, and that always uses some of it.
  claim (result is not none)
    == (old @activity is :singing and old @breath >= old @loudness.breath_cost)
  claim if result is some(sound) {
    sound.pitch == @pitch and sound.loudness == @loudness and @breath < old @breath
  }

  if @activity is :singing and @breath < @loudness.breath_cost { @activity = :gasping }
  if @activity is not :singing {
    @breath = min(@breath + breath_per_inhale, full_breath)
    if @activity is :gasping and @breath >= breath_to_recover { @activity = :breathing }
    return none
  }

  @breath -= @loudness.breath_cost
  @pitch += (pitch_of(@aim) - @pitch).clamp(-slide_speed, slide_speed)
  Sound { pitch: @pitch, loudness: @loudness }
}

pub spec fn after_tick(voice: Voice) -> Voice {
  var later = voice
  _ = later.tick()
  later
}

// What she sang in the tick that has just passed.
pub spec fn sound_of(voice: Voice) -> Sound? {
  if voice.activity is :singing {
    Sound { pitch: voice.pitch, loudness: voice.loudness }
  } else {
    none
  }
}
