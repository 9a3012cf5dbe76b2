// What the screen shows, and what each key does.
import extra/term_ui as ui
import extra/tui { Frame }
import ./app { App }
import ./paint { stage_columns, stage_rows }
import ./scale_view { draw_scale }
import ./voice { Voice }

const tick = 40ms
const swoop = 4  // in semitones

// This runs again after every key or timer, so it changes the state only inside a handler.
pub fn show(edit app: App) {
  steer(edit app.voice)
  if ui.every("tick", tick) { _ = app.voice.tick() }
  if ui.is_pressed(:char('q')) { ui.quit() }

  on_stage((edit stage) => {
    draw_scale(edit stage, app.voice)
    draw_keys(edit stage, [
      ("←→", "slide"),
      ("z x", "swoop"),
      ("↑↓", "loudness"),
      ("Space", "sing/breathe"),
      ("q", "quit"),
    ])
  })
}

fn steer(edit voice: Voice) {
  if ui.is_pressed(:left) { voice.steer(-1) }
  if ui.is_pressed(:right) { voice.steer(1) }
  if ui.is_pressed(:char('z')) or ui.is_pressed(:left, mods: :shift) { voice.steer(-swoop) }
  if ui.is_pressed(:char('x')) or ui.is_pressed(:right, mods: :shift) { voice.steer(swoop) }
  if ui.is_pressed(:up) { voice.swell() }
  if ui.is_pressed(:down) { voice.soften() }
  if ui.is_pressed(:char(' ')) { voice.start_or_stop() }
}

// Draws on a stage of a fixed size, in the middle of the terminal.
fn on_stage(draw: fn(edit Frame)) {
  ui.canvas((edit frame) => {
    var stage = Frame.new((stage_columns, stage_rows))
    paint.clear(edit stage)
    draw(edit stage)
    paint.clear(edit frame)
    left = max(frame.columns - stage_columns, 0) / 2
    top = max(frame.rows - stage_rows, 0) / 2
    frame.put_frame(left, top, stage)
  })
}

fn draw_keys(edit stage: Frame, keys: [(Str, Str)]) {
  stage.put(0, stage_rows - 1, " ", paint.plain)
  for (key, action) in keys {
    stage.append(key, paint.bold(paint.plain))
    stage.append(" {action}   ", paint.faint)
  }
}
