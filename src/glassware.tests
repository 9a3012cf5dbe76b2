import ./notes { a4, c4, c5, c_sharp5, d_sharp4, e4, e5, f4, g_sharp4 }
import ./pitch { Note, pitch_of }

fn glassware_of(glasses: [Glass]) -> Glassware {
  var glassware = Glassware.new()
  for glass in glasses { _ = glassware.add(glass) }
  glassware
}

// Holds a note fortissimo for two seconds.
fn Glassware.hold_loudly(edit self, note: Note) {
  for tick in 0..50 {
    for id in 0..@glasses.size {
      @ring(id, Sound { pitch: pitch_of(note), loudness: :fortissimo }, tick)
    }
  }
}

test "a glass is billed once, however long she goes on at it" {
  var glassware = glassware_of([Glass.new(:flute, d_sharp4, 0), Glass.new(:goblet, a4, 0)])
  glassware.hold_loudly(a4)
  glassware.hold_loudly(a4)
  expect glassware.bill.map(item => (item.glass_id, item.tick)) == [(1, 24)]
}

test "twin glasses that break in the same tick are both billed" {
  var glassware = glassware_of([Glass.new(:flute, d_sharp4, 0), Glass.new(:flute, d_sharp4, 0)])
  glassware.hold_loudly(d_sharp4)
  expect glassware.bill.map(item => (item.glass_id, item.tick)) == [(0, 11), (1, 11)]
}

test "a streak ends with a spill or a breath" {
  var glassware = glassware_of([
    Glass.new(:flute, c4, 0),
    Glass.new(:flute, e4, 0),
    Glass.new(:flute, g_sharp4, 1),
    Glass.new(:flute, c5, 1),
    Glass.new(:flute, e5, 0),
  ])
  for note in [c4, e4, g_sharp4, e5] { glassware.hold_loudly(note) }
  glassware.end_streak()
  glassware.sip(3)
  glassware.hold_loudly(c_sharp5)
  expect glassware.bill.map(item => item.tip) == [10, 20, 0, 10, 10]
}

test "nobody can empty a glass after it has spilled" {
  var glassware = glassware_of([Glass.new(:coupe, f4, 1)])
  glassware.hold_loudly(f4)
  glassware.sip(0)
  expect glassware.glasses[0].sips_left == 1 and glassware.bill[0].is_spill
}
