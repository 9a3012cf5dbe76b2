// Decides what goes on each tray. The first trays are easy, and the later ones are fuller, with
// drinks tuned close to the empty glasses.
import random { Rng }
import ./glass { Glass, Kind, highest_note }
import ./pitch { Note }

// How far through the intermission a tray comes.
pub type Percent = Int where 0 <= it <= 100

table Course | empty_glasses: Int | full_glasses: Int | fewest_sips: Int | nearest: Int
    | farthest: Int {
  opening | 1 | 1 | 1 | 4 | 9
  light   | 2 | 1 | 2 | 1 | 4
  heavy   | 1 | 2 | 2 | 1 | 4
  crowded | 2 | 2 | 2 | 1 | 4
}

table courses(progress: Percent) -> [Course; 2] {
  0..=14  => [:opening, :opening]
  15..=39 => [:light, :heavy]
  40..=64 => [:heavy, :heavy]
  else    => [:heavy, :crowded]
}

// No two of a tray's glasses start on the same note. Each full glass is between the course's
// `nearest` and `farthest` semitones from an empty one, and no nearer to another.
pub fn load_tray(edit rng: Rng, progress: Percent) -> List<Glass> {
  course = pick(edit rng, courses(progress))
  var glasses = List<Glass>()
  for _ in 0..course.empty_glasses {
    kind = pick(edit rng, Kind.all)
    notes = free_notes(glasses, highest_note(kind, 0))
    glasses.push(Glass.new(kind, pick(edit rng, notes), 0))
  }

  for _ in 0..course.full_glasses {
    full = pour(edit rng, glasses, course)
    glasses.push(full)
  }

  rng.shuffle(edit glasses)
  glasses
}

// Picks from all the full glasses that would suit this tray.
fn pour(edit rng: Rng, tray: [Glass], course: Course) -> Glass {
  var choices = List<Glass>()
  for kind in Kind.all {
    for sips in course.fewest_sips..=3 {
      for note in free_notes(tray, highest_note(kind, sips)) {
        if course.nearest <= distance_to_empty(tray, note) <= course.farthest {
          choices.push(Glass.new(kind, note, sips))
        }
      }
    }
  }

  pick(edit rng, choices)
}

fn distance_to_empty(tray: [Glass], note: Note) -> Int {
  distances = tray.filter(glass => glass.is_empty()).map(glass => (glass.note - note).abs())
  distances.min() else panic("the empty glasses are put on a tray first")
}

fn free_notes(tray: [Glass], highest: Note) -> List<Note> {
  var notes = List<Note>()
  for note in 0..=highest {
    if not tray.any(glass => glass.note == note) { notes.push(note) }
  }

  notes
}

fn pick<T: Copy>(edit rng: Rng, choices: [T]) -> T {
  rng.choice(choices) else panic("every course leaves something to choose from")
}

test "a tray has something to break and something to spare, on different notes" (
  seed: u64,
  progress: Percent,
) {
  var rng = random.new(seed)
  tray = load_tray(edit rng, progress)
  expect tray.any(glass => glass.is_empty()) and tray.any(glass => not glass.is_empty())
  expect Set.of(tray.map(glass => glass.note)).size == tray.size
}

test "there's a drink to pour wherever the empty glasses are" {
  course = each(Course.all)
  var rng = random.new(0)
  for low in 0..=24 {
    for high in low..=if course.empty_glasses == 1 { low } else { 24 } {
      var tray: List<Glass> = [Glass.new(:flute, low, 0), Glass.new(:flute, high, 0)]
      for _ in 0..course.full_glasses {
        full = pour(edit rng, tray, course)
        expect course.nearest <= distance_to_empty(tray, full.note) <= course.farthest
        tray.push(full)
      }
    }
  }
}
