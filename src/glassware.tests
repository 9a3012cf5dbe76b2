import ./pitch { Note, pitch_of }

fn glassware_of(glasses: [Glass]) -> Glassware {
  var glassware = Glassware.new()
  for glass in glasses { _ = glassware.add(glass) }
  glassware
}

// Holds a note fortissimo for two seconds.
fn Glassware.hold_loudly(edit self, note: Note) {
  for tick in 0..50 {
    for id in 0..@glasses.size {
      @ring(id, Sound { pitch: pitch_of(note), loudness: :fortissimo }, tick)
    }
  }
}

test "a glass is billed once, however long she goes on at it" {
  var glassware = glassware_of([Glass.new(:flute, 3, 0), Glass.new(:goblet, 9, 0)])
  glassware.hold_loudly(9)
  glassware.hold_loudly(9)
  expect glassware.bill.map(item => (item.glass_id, item.tick)) == [(1, 24)]
}

test "twin glasses that break in the same tick are both billed" {
  var glassware = glassware_of([Glass.new(:flute, 3, 0), Glass.new(:flute, 3, 0)])
  glassware.hold_loudly(3)
  expect glassware.bill.map(item => (item.glass_id, item.tick)) == [(0, 11), (1, 11)]
}

test "a streak ends with a spill or a breath" {
  var glassware = glassware_of([0, 4, 8, 12, 16].map(note => Glass.new(:flute, note, note / 8 % 2)))
  for note in [0, 4, 8, 16] { glassware.hold_loudly(note) }
  glassware.end_streak()
  glassware.sip(3)
  glassware.hold_loudly(13)
  expect glassware.bill.map(item => item.tip) == [10, 20, 0, 10, 10]
}

test "nobody can empty a glass after it has spilled" {
  var glassware = glassware_of([Glass.new(:coupe, 5, 1)])
  glassware.hold_loudly(5)
  glassware.sip(0)
  expect glassware.glasses[0].sips_left == 1 and glassware.bill[0].is_spill
}
