import ./notes { c4 }

// Returns how many ticks a full breath lasts.
fn longest_phrase(loudness: Loudness) -> Int {
  var voice = Voice { loudness, activity: :singing }, ticks = 0
  while voice.tick() is not none { ticks += 1 }
  ticks
}

expect Loudness.all.map(loudness => longest_phrase(loudness)) == [333, 250, 166, 111]

test "she slides to her aim through every pitch on the way, and stays there" {
  var voice = Voice.new()
  voice.steer(-2)
  voice.start_or_stop()
  for pitch in [1150, 1100, 1050, 1000, 1000] { expect voice.tick()?.pitch == pitch }
}

test "she can aim while she breathes, but begins where she left off" {
  var voice = Voice.new()
  voice.steer(7)
  for _ in 0..50 { expect voice.tick() is none }
  voice.start_or_stop()
  expect voice.tick() == Sound { pitch: 1250, loudness: :forte }
}

test "her aim and her loudness stop at their ends" {
  var voice = Voice.new()
  voice.steer(100)
  for _ in 0..5 { voice.swell() }
  expect voice.aim == top_note and voice.loudness is :fortissimo
  voice.steer(-100)
  for _ in 0..5 { voice.soften() }
  expect voice.aim == c4 and voice.loudness is :piano
}

test "after she runs out of breath, she can't sing until she has recovered" {
  var voice = Voice { breath: 5, activity: :singing }, silent_ticks = 0
  while voice.tick() is none {
    silent_ticks += 1
    voice.start_or_stop()
  }

  expect silent_ticks == 37
}

test "a belt is five ticks at 6% each, whatever is set, and then she sings on as set" {
  loudness = each(Loudness.all)
  var voice = Voice { loudness, activity: each(Activity.breathing, :singing) }
  voice.belt()
  for breath in [940, 880, 820, 760, 700] {
    expect voice.tick() == Sound { pitch: 1200, loudness: :fortissimo, is_belted: true }
    expect voice.breath == breath
  }

  expect voice.tick() == Sound { pitch: 1200, loudness }
  expect voice.breath == 700 - Int(loudness.breath_cost)
}

test "in a belt she slides at ff and at the usual speed, and pays as much as for a held note" {
  var voice = Voice { loudness: :piano }
  voice.steer(1)
  voice.belt()
  for (pitch, is_belted) in [(1250, false), (1300, false), (1300, true)] {
    expect voice.tick() == Sound { pitch, loudness: :fortissimo, is_belted }
  }

  expect voice.breath == 820
}

test "with exactly 30% of her breath she belts for five ticks, and is out of breath in the sixth" {
  var voice = Voice { breath: 300, activity: each(Activity.breathing, :singing) }
  voice.belt()
  for _ in 0..5 { expect voice.tick()?.is_belted == true }
  expect voice.breath == 0 and voice.activity is :singing
  expect voice.tick() is none and voice.activity is :gasping
}

test "she can't belt with 29.9% of her breath, or when she's out of breath with half of it back" {
  (breath, activity) = each((299, Activity.breathing), (299, :singing), (500, :gasping))
  var voice = Voice { breath, activity }
  voice.belt()
  expect voice == Voice { breath, activity }
}
