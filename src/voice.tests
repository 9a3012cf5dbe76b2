// Returns how many ticks a full breath lasts.
fn longest_phrase(loudness: Loudness) -> Int {
  var voice = Voice { loudness, activity: :singing }, ticks = 0
  while voice.tick() is not none { ticks += 1 }
  ticks
}

expect Loudness.all.map(loudness => longest_phrase(loudness)) == [333, 250, 166, 111]

test "she slides to her aim through every pitch on the way, and stays there" {
  var voice = Voice.new()
  voice.steer(-2)
  voice.start_or_stop()
  for pitch in [1150, 1100, 1050, 1000, 1000] { expect voice.tick()?.pitch == pitch }
}

test "she can aim while she breathes, but begins where she left off" {
  var voice = Voice.new()
  voice.steer(7)
  for _ in 0..50 { expect voice.tick() is none }
  voice.start_or_stop()
  expect voice.tick() == Sound { pitch: 1250, loudness: :forte }
}

test "her aim and her loudness stop at their ends" {
  var voice = Voice.new()
  voice.steer(100)
  for _ in 0..5 { voice.swell() }
  expect voice.aim == top_note and voice.loudness is :fortissimo
  voice.steer(-100)
  for _ in 0..5 { voice.soften() }
  expect voice.aim == 0 and voice.loudness is :piano
}

test "after she runs out of breath, she can't sing until she has recovered" {
  var voice = Voice { breath: 5, activity: :singing }, silent_ticks = 0
  while voice.tick() is none {
    silent_ticks += 1
    voice.start_or_stop()
  }

  expect silent_ticks == 37
}
