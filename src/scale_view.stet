// The bottom of the screen: the scale, the soprano who slides along it, and her meters.
import extra/tui { Frame }
import ./band { risk_at }
import ./glass { Glass, Risk }
import ./intermission { Intermission }
import ./lobby_view { wobble }
import ./paint { bold, put_centered }
import ./pitch { Pitch, letter_of, name_of, pitch_of, semitone, top_note }
import ./voice { Activity, Loudness, Voice, full_breath }

const empty_row = 15
const full_row = 16
const gaps_row = 17
const names_row = 18
const soprano_row = 19
const meters_row = 22

const first_column = 4
const columns_per_note = 3
const breath_cells = 25

fn column_of(pitch: Pitch) -> Int {
  first_column + (pitch * columns_per_note + semitone / 2) / semitone
}

pub fn draw_scale(edit frame: Frame, game: Intermission) {
  draw_glass_marks(edit frame, game)
  draw_gaps(edit frame, game)
  draw_note_names(edit frame, game.voice)
  draw_soprano(edit frame, game.voice)
  draw_meters(edit frame, game.voice)
}

// How one glass is shown on the scale.
data Mark { glass: Glass, symbol: Str, style: tui.Style }

// Marks each glass above its note, so that the player needn't look away from the scale. Each layer
// hides the one before it: first the wobbles, then the sips' arrows, and then the marks themselves.
fn draw_glass_marks(edit frame: Frame, game: Intermission) {
  marks = marks_from_back_to_front(game)
  for mark in marks { draw_wobble(edit frame, mark.glass) }
  draw_coming_sips(edit frame, game)
  for mark in marks {
    frame.put(column_of(pitch_of(mark.glass.note)), row_of(mark.glass), mark.symbol, mark.style)
  }
}

// Where wobbles overlap, the later one shows. So the widest come last, since they're the nearest to
// breaking. The heart comes after them all, and takes the place of every empty glass on its note,
// so that no other glass's wobble can be taken for its own.
fn marks_from_back_to_front(game: Intermission) -> List<Mark> {
  glasses = game.whole_glasses_in_view().sorted_by(glass => wobble(glass))
  var marks = glasses.map(glass => usual_mark(glass))
  if game.dared_glass() is some(dared) {
    marks.retain(mark => not (mark.glass.is_empty() and mark.glass.note == dared.note))
    marks.push(Mark { glass: dared, symbol: "♥", style: bold(paint.rose) })
  }

  marks
}

fn usual_mark(glass: Glass) -> Mark {
  Mark {
    glass,
    symbol: if glass.is_empty() { "Y" } else { "▼" },
    style: bold(paint.of_glass(glass)),
  }
}

fn draw_wobble(edit frame: Frame, glass: Glass) {
  width = wobble(glass)
  waves = "{"(".repeat(width)} {")".repeat(width)}"
  column = column_of(pitch_of(glass.note))
  put_centered(edit frame, column, row_of(glass), waves, paint.of_wobble(width))
}

// Points from each glass that has a straw in it to the note that the sip will raise it to. The
// arrowheads are drawn last, so that no other arrow's dots hide one.
fn draw_coming_sips(edit frame: Frame, game: Intermission) {
  var heads = List<(Int, tui.Style)>()
  for tray in game.trays {
    :reaching(id) = tray.guest.habit else continue
    glass = game.glassware.glasses[id]
    if glass.is_broken() { continue }

    from = column_of(pitch_of(glass.note)) + 1
    to = column_of(pitch_of(glass.note_after_sip()))
    style = if glass.sips_left == 1 { paint.crystal } else { paint.danger }
    frame.put(from, full_row, "·".repeat(to - from), style)
    heads.push((to, style))
  }

  for (column, style) in heads { frame.put(column, full_row, "»", style) }
}

fn row_of(glass: Glass) -> Int {
  if glass.is_empty() { empty_row } else { full_row }
}

table stripe(risk: Risk) -> (Str, tui.Style) {
  :still  => ("───", paint.safe)
  :rings  => ("~~~", paint.caution)
  :breaks => ("▓▓▓", paint.danger)
}

fn draw_gaps(edit frame: Frame, game: Intermission) {
  for note in 0..=top_note {
    (text, style) = stripe(risk_at(game, note))
    put_centered(edit frame, column_of(pitch_of(note)), gaps_row, text, style)
  }
}

fn draw_note_names(edit frame: Frame, voice: Voice) {
  for note in 0..=top_note {
    letter = letter_of(note)
    name = if letter == "C" { name_of(note) } else { copy letter }
    style = if note == voice.aim {
      tui.Style { ..bold(paint.gold), reverse: true }
    } else if letter.ends_with("#") {
      paint.faint
    } else {
      paint.plain
    }

    frame.put(column_of(pitch_of(note)), names_row, name, style)
  }
}

table face(activity: Activity, loudness: Loudness) -> Str {
  :breathing | _            => "(˘‿˘)"
  :gasping   | _            => "(×~×)"
  :singing   | :piano       => "(˘.˘)"
  :singing   | :mezzo_forte => "(˘o˘)"
  :singing   | :forte       => "(^O^)"
  :singing   | :fortissimo  => "(>O<)"
}

// The spike of her helmet points at her pitch.
fn draw_soprano(edit frame: Frame, voice: Voice) {
  center = column_of(voice.pitch)
  frame.put(column_of(pitch_of(voice.aim)), soprano_row, "△", paint.gold)
  put_centered(edit frame, center, soprano_row, "╰─▲─╯", bold(paint.gold))
  put_centered(
    edit frame,
    center,
    soprano_row + 1,
    face(voice.activity, voice.sung_loudness()),
    paint.skin,
  )
  put_centered(edit frame, center, soprano_row + 2, "▟█████▙", paint.gown)
  if voice.activity is not :singing { return }

  for wave in 0..=Int(voice.sung_loudness()) {
    frame.put(center - 4 - 2 * wave, soprano_row + 1, "♪", paint.gold)
    frame.put(center + 4 + 2 * wave, soprano_row + 1, "♪", paint.gold)
  }
}

table status(activity: Activity, is_belting: Bool) -> Str {
  :singing   | true  => "belting!"
  :singing   | false => "singing"
  :breathing | _     => "breathing"
  :gasping   | _     => "out of breath!"
}

fn draw_meters(edit frame: Frame, voice: Voice) {
  filled = (voice.breath * breath_cells).ceil_div(full_breath)
  is_short = voice.activity is :gasping or voice.breath < full_breath / 4
  style = if is_short { paint.danger } else { paint.safe }
  frame.put(1, meters_row, "Breath ", paint.plain)
  frame.append("■".repeat(filled), style)
  frame.append("·".repeat(breath_cells - filled), paint.faint)
  frame.append(" {status(voice.activity, voice.is_belting())}", style)

  frame.put(56, meters_row, "Loudness ", paint.plain)
  for loudness in Loudness.all {
    if loudness == voice.loudness {
      frame.append("[{loudness.mark}]", bold(paint.gold))
    } else {
      frame.append(" {loudness.mark} ", paint.faint)
    }
  }
}
