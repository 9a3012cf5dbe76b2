// The colors of the opera house, and helpers for drawing in them. The house brings its own dark
// background, so it looks the same on a light terminal.
import extra/tui { Frame, Style }
import ./glass { Glass }

pub const stage_columns = 80
pub const stage_rows = 24

const backdrop: tui.Color = :numbered(233)

fn ink(color: u8) -> Style { Style { color: :numbered(color), background: backdrop } }

pub const plain = ink(252)
pub const faint = ink(243)
pub const gold = ink(220)
pub const gown = ink(171)
pub const skin = ink(223)
pub const safe = ink(78)
pub const caution = ink(214)
pub const danger = ink(203)
pub const rose = ink(213)
pub const crystal = ink(123)
pub const jacket = ink(60)
pub const tailcoat = ink(137)
pub const silk = ink(140)
pub const uniform = ink(66)
pub const carpet = ink(52)

pub fn of_glass(glass: Glass) -> Style {
  if glass.is_empty() { crystal } else { danger }
}

pub fn of_wobble(width: Int) -> Style { [faint, plain, gold, bold(caution)][width] }

pub fn bold(style: Style) -> Style { Style { ..style, bold: true } }

pub fn fill_row(edit frame: Frame, row: Int, text: Str, style: Style) {
  frame.put(0, row, text.repeat(frame.columns), style)
}

pub fn clear(edit frame: Frame) {
  for row in 0..frame.rows { fill_row(edit frame, row, " ", plain) }
}

pub fn put_centered(edit frame: Frame, center: Int, row: Int, text: Str, style: Style) {
  frame.put(center - text.char_count() / 2, row, text, style)
}
