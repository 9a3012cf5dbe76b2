// The printed program, which explains the game before it starts and while it's paused.
import extra/tui { Frame, Style }
import ./paint { bold, put_centered, stage_columns }

const margin = 8

pub fn draw_program(edit frame: Frame) {
  center = stage_columns / 2
  put_centered(edit frame, center, 0, "╰─▲─╯", bold(paint.gold))
  put_centered(edit frame, center, 1, "♪ ♪ ♪       ♪ ♪ ♪", paint.gold)
  put_centered(edit frame, center, 1, "(>O<)", paint.skin)
  put_centered(edit frame, center, 2, "▟█████▙", paint.gown)
  for side in [-14, 14] {
    put_centered(edit frame, center + side, 1, "(((Y)))", paint.crystal)
  }

  put_centered(edit frame, center, 4, "THE SOPRANO'S BAD HABIT", bold(paint.gown))
  put_centered(
    edit frame,
    center,
    5,
    "Ninety seconds of intermission, and so much crystal.",
    paint.faint,
  )

  for row, (sign, style, meaning) in legend {
    frame.put(margin, 7 + row, sign, bold(style))
    frame.put(margin + 9, 7 + row, meaning, paint.plain)
  }
}

const legend: [(Str, Style, Str); 16] = [
  ("   Y", paint.crystal, "An empty glass. Hold its note to shatter it for a tip."),
  ("   ▼", paint.danger, "A full glass. Slide past quickly, or pay for the spill."),
  ("   ▼··»", paint.danger, "A guest is about to sip, which raises the glass's note."),
  (" ─~▓~─", paint.caution, "Safe gaps are smooth. Linger on ▓ and a drink goes."),
  (" 42/70", paint.gold, "A glass breaks when its vibration passes its limit."),
  ("  ★★★", paint.gold, "Each glass in one breath multiplies the next tip."),
  ("   ♥", paint.rose, "A dare. Break just this glass within seven seconds."),
  ("", paint.plain, "It pays 40 crowns, and up to 100 for wins in a row."),
  ("", paint.plain, ""),
  (" Space", paint.plain, "Tap to sing, and tap again to breathe."),
  ("  ← →", paint.plain, "Slide a semitone. She can't leap, or move in silence."),
  ("  z x", paint.plain, "Swoop four semitones, to clear a note in one go."),
  ("  ↑ ↓", paint.plain, "Louder is quicker, but takes more breath and shakes"),
  ("", paint.plain, "the neighbors. Goblets need at least f."),
  ("   b", paint.plain, "Belt a held note at four times ff, for 30% of a breath."),
  ("   p", paint.plain, "Pause, and read this again."),
]
