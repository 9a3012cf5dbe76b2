import ./notes { a_sharp5, b5, c4, c5, c6, c_sharp4, f_sharp5, g_sharp5 }
import ./voice { Voice }

// The same glass, with a vibration of exactly this many marks.
pub fn ringing_at(glass: Glass, marks: Marks) -> Glass {
  Glass { ..glass, vibration: marks * mark }
}

// Returns how many ticks a still glass stands a held note, or none if it outlasts any breath.
fn ticks_to_break(kind: Kind, loudness: Loudness, semitones_off: Int) -> Int? {
  var glass = Glass.new(kind, c5, 0)
  for tick in 1..=1000 {
    glass.hear(Sound { pitch: pitch_of(c5 + semitones_off), loudness })
    if glass.is_broken() { return tick }
  }

  none
}

test "louder is quicker, and a thick glass needs a loud voice" {
  expect Loudness.all.map(loudness => ticks_to_break(:flute, loudness, 0)) == [60, 27, 17, 12]
  expect Loudness.all.map(loudness => ticks_to_break(:coupe, loudness, 0)) == [none, 50, 28, 18]
  expect Loudness.all.map(loudness => ticks_to_break(:goblet, loudness, 0)) == [none, none, 42, 25]
}

test "a loud note also breaks a thin glass a semitone off, and a softer one spares it" {
  off = each(-1, 1)
  expect ticks_to_break(:flute, :fortissimo, off) == 26
  expect ticks_to_break(:flute, :mezzo_forte, off) is none
  expect ticks_to_break(:flute, :fortissimo, 2 * off) is none
}

test "a glass that's exactly at its limit is whole" {
  expect not Glass { kind: :flute, note: c4, sips_left: 0, vibration: 5000 }.is_broken()
  expect Glass { kind: :flute, note: c4, sips_left: 0, vibration: 5001 }.is_broken()
}

test "a glass on the brink is still within nine seconds of silence" {
  var glass = Glass { kind: :goblet, note: c4, sips_left: 0, vibration: 9000 }
  for _ in 0..25 { glass.hear(none) }
  expect glass.reading() == 42
  for _ in 25..225 { glass.hear(none) }
  expect glass.vibration == 0
}

test "a sweep across the whole scale takes no still glass even halfway to its limit" {
  var glass = Glass.new(each(Kind.all), each(c_sharp4..=b5), 0)
  var voice = Voice.new()
  semitones = i8(each(-24, 24))
  voice.steer(-semitones)
  voice.start_or_stop()
  while voice.pitch != pitch_of(voice.aim) { _ = voice.tick() }

  for _ in Loudness.all { voice.soften() }
  for _ in 0..each(0..Loudness.all.size) { voice.swell() }
  voice.steer(semitones)
  while voice.pitch != pitch_of(voice.aim) {
    glass.hear(voice.tick() else panic("she has the breath for a sweep"))
    expect glass.reading() < glass.kind.limit / 2
  }
}

test "each sip raises the note, until the glass is empty" {
  var glass = Glass.new(:coupe, f_sharp5, 3)
  for note in [g_sharp5, a_sharp5, c6, c6] {
    glass.sip()
    expect glass.note == note
  }

  expect glass.is_empty()
}

// Returns a still glass's vibration after one tick of a belted note.
fn belted_vibration(semitones_off: Int) -> Int {
  var glass = Glass.new(:flute, c5, 0)
  glass.hear(Sound { pitch: pitch_of(c5 + semitones_off), loudness: :fortissimo, is_belted: true })
  glass.vibration
}

expect [-2, -1, 0, 1, 2].map(off => belted_vibration(off)) == [0, 1122, 4 * 510, 1122, 0]

test "a belt can break a goblet that's already at its limit" {
  var glass = Glass { kind: :goblet, note: c4, sips_left: 0, vibration: 9000 }
  glass.hear(Sound { pitch: pitch_of(c4), loudness: :fortissimo, is_belted: true })
  expect glass.reading() == 108
}

test "a belt at any point of a sweep takes no still glass even halfway to its limit" {
  var glass = Glass.new(each(Kind.all), f_sharp5, 0), voice = Voice.new()
  voice.steer(12)
  voice.start_or_stop()
  belt_at = each(0..20)
  for tick in 0..24 {
    if tick == belt_at { voice.belt() }
    glass.hear(voice.tick() else panic("she has the breath for a sweep"))
    expect glass.reading() < glass.kind.limit / 2
  }
}
