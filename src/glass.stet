// One glass: how it rings, breaks and is retuned. Rates are for one tick of the game.
must not panic

import ./pitch { Note, Pitch, pitch_of, semitone, top_note }
import ./voice { Loudness, Sound }

// Vibration is stored in hundredths of the marks that a limit is given in.
pub const mark = 100
const fade_percent = 3
const belt_factor = 4

// A sip raises a glass by `sip_step` semitones.
pub table Kind | limit: Marks | sip_step: Note {
  flute        | 50           | 1
  coupe        | 70           | 2
  goblet       | 90           | 2
}

pub type Marks = Int where 0 <= it <= 100
pub type Sips = Int where 0 <= it <= 3

// The tick that breaks a glass can take it well past its limit.
type Vibration = Int where 0 <= it <= 120 * mark

pub type Glass {
  pub readonly kind: Kind,
  pub readonly note: Note,
  pub readonly sips_left: Sips,
  pub readonly vibration: Vibration = 0,
} where note + sips_left * kind.sip_step <= top_note  // She can reach it even after the last sip.

// Returns the highest note that a glass can have while it holds that much.
pub fn highest_note(kind: Kind, sips: Sips) -> Note { top_note - sips * kind.sip_step }

pub fn Glass.new(kind: Kind, note: Note, sips: Sips) -> Glass {
  require note <= highest_note(kind, sips)

  Glass { kind, note, sips_left: sips }
}

pub fn Glass.is_empty(self) -> Bool { @sips_left == 0 }

// A broken glass keeps the vibration that broke it, so there's no flag that could disagree.
pub fn Glass.is_broken(self) -> Bool {
  claim result == (@vibration > 100 * @kind.limit)

  @vibration > @kind.limit * mark
}

// Rounds up, so that the number on the screen passes the limit just when the glass breaks.
pub fn Glass.reading(self) -> Int {
  claim (result > @kind.limit) == @is_broken()

  @vibration.ceil_div(mark)
}

// The vibration that she adds to a glass when she's exactly on its note.
table power(loudness: Loudness) -> Vibration {
  :piano       => 180
  :mezzo_forte => 270
  :forte       => 375
  :fortissimo  => 510
}

// The percentage of that power that a glass takes up when she's this many cents off its note.
table resonance(cents: Int) -> Int {
  0..=24    => 100
  25..=74   => 80
  75..=124  => 55
  125..=174 => 12
  else      => 0
}

fn Glass.cents_from(self, pitch: Pitch) -> Int { (pitch - pitch_of(@note)).abs() }

fn Glass.drive(self, sound: Sound) -> Vibration {
  factor = if sound.is_belted { belt_factor } else { 1 }
  factor * power(sound.loudness) * resonance(@cents_from(sound.pitch)) / 100
}

// The most that one tick of a slide adds to a glass when she's this many cents off its note.
pub spec fn loudest_drive(cents: Int) -> Int { power(:fortissimo) * resonance(cents.abs()) / 100 }

fn fade(vibration: Vibration) -> Vibration { (vibration * fade_percent).ceil_div(100) }

spec fn is_away(sound: Sound?, note: Note) -> Bool {
  if sound is some(sung) { (sung.pitch - note * semitone).abs() >= 2 * semitone } else { true }
}

// Lets one tick pass, in which the glass hears this sound, or silence.
pub fn Glass.hear(edit self, sound: Sound?) {
  claim @kind == old @kind and @note == old @note and @sips_left == old @sips_left

  // A broken glass stays as it was.
  claim if (old self).is_broken() { self == old self }

  // Vibration fades, all the way to nothing, once she's silent or a whole tone away.
  claim if not (old self).is_broken() and is_away(sound, @note) {
    @vibration < old @vibration or @vibration == 0
  }

  if @is_broken() { return }
  added = if sound is some(sung) { @drive(sung) } else { 0 }
  @vibration = @vibration - fade(@vibration) + added
}

// What holding a sound would do to a glass, from least to worst.
pub type Risk = still | rings | breaks

// A glass breaks in the end if a sound adds more than it loses when it's at its limit.
pub fn Glass.risk_from(self, sound: Sound) -> Risk {
  added = @drive(sound)
  if added == 0 { :still } else if added <= fade(@kind.limit * mark) { :rings } else { :breaks }
}

// The softest that she can break it by holding its note. Fortissimo breaks any glass.
pub fn Glass.softest_to_break(self) -> Loudness {
  claim every loudness: Loudness {
    (@risk_from(Sound { pitch: 100 * @note, loudness }) is :breaks)
      == (Int(loudness) >= Int(result))
  }

  Loudness.all.first_where(
    loudness => @risk_from(Sound { pitch: pitch_of(@note), loudness }) is :breaks
  ) else :fortissimo
}

pub spec fn after_hearing(glass: Glass, sound: Sound?) -> Glass {
  var heard = glass
  heard.hear(sound)
  heard
}

// Whether a glass's vibration is just what one tick of this sound leaves, at its present note.
pub spec fn has_heard_once(before: Glass, after: Glass, sound: Sound?) -> Bool {
  after == after_hearing(Glass { ..after, vibration: before.vibration }, sound)
}

// The risk doesn't depend on the vibration, so what holds for one tick holds for a long note.
pub proof fn risk_is_honest(glass: Glass, sound: Sound) {
  require not glass.is_broken()

  claim after_hearing(glass, sound).risk_from(sound) == glass.risk_from(sound)
  claim if glass.risk_from(sound) is :breaks {
    after_hearing(glass, sound).vibration > glass.vibration
  } else {
    not after_hearing(glass, sound).is_broken()
  }
}

pub fn Glass.note_after_sip(self) -> Note {
  require not @is_empty()

  @note + @kind.sip_step
}

// A guest takes a sip, if there's one to be had.
pub fn Glass.sip(edit self) {
  claim @kind == old @kind and @vibration == old @vibration
  claim if old @sips_left > 0 and not (old self).is_broken() {
    @sips_left == old @sips_left - 1 and @note > old @note
  } else {
    self == old self
  }

  if @is_empty() or @is_broken() { return }
  self = Glass { ..self, note: @note_after_sip(), sips_left: @sips_left - 1 }
}

pub spec fn after_sip(glass: Glass) -> Glass {
  var sipped = glass
  sipped.sip()
  sipped
}

// Whether it's the same glass, and its note has changed only by rising a step at each sip.
pub spec fn is_retuned_fairly(before: Glass, after: Glass) -> Bool {
  sips = before.sips_left - after.sips_left
  step = if before.kind is :flute { 1 } else { 2 }
  after.kind == before.kind and sips >= 0 and after.note == before.note + sips * step
}
