// What the screen shows, and what each key does.
import extra/term_ui as ui
import extra/tui { Frame }
import ./app { App }
import ./bill_view { draw_bill, items_per_page }
import ./dare_view { draw_dare }
import ./intermission { Intermission }
import ./lobby { clock_text, last_tick, tick_length, ticks_per_second }
import ./lobby_view { draw_lobby }
import ./paint { stage_columns, stage_rows }
import ./program_view { draw_program }
import ./rules { follows_fairly }
import ./scale_view { draw_scale }
import ./voice { Voice }

const swoop = 4  // in semitones

// This runs again after every key or timer, so it changes the state only inside a handler.
pub fn show(edit app: App, is_terminal_behind: Bool) {
  // No key or timer gets around the rules, and a game only moves while the lobby is the scene.
  claim match old app.scene {
    :playing => follows_fairly(old app.game, app.game)
    :bill(_) if app.scene is :playing => identical(app.game, Intermission.new(app.seed))
    :opening | :paused | :bill(_) => identical(app.game, old app.game)
  }

  // Only `b` or `B` starts a belt.
  claim before Voice.belt(_) {
    ui.is_pressed(:char('b')) returned true or ui.is_pressed(:char('B')) returned true
  }

  // No time passes until the terminal has taken the last frame.
  claim if is_terminal_behind and old app.scene is :playing { app.game.tick == old app.game.tick }

  ui.with_size((columns, rows) => {
    if columns < stage_columns or rows < stage_rows { return ask_for_room(columns, rows) }
    match app.scene {
      :opening => show_opening(edit app)
      :playing => play(edit app, is_terminal_behind)
      :paused => show_pause(edit app)
      :bill(first_item) => show_bill(edit app, first_item)
    }
  })
}

// The game waits meanwhile, so that no glass breaks out of sight.
fn ask_for_room(columns: Size, rows: Size) {
  ui.text(
    "Madame needs a terminal of {stage_columns}x{stage_rows}, and this one is {columns}x{rows}."
  )
  ui.text("Enlarge it, or press q to quit.")
  if is_letter_pressed('q') { ui.quit() }
}

fn show_opening(edit app: App) {
  on_stage((edit stage) => {
    draw_program(edit stage)
    draw_keys(edit stage, [("Enter", "begin"), ("q", "quit")])
  })

  if ui.is_pressed(:enter) or ui.is_pressed(:char(' ')) { app.play() }
  if is_letter_pressed('q') { ui.quit() }
}

fn show_pause(edit app: App) {
  on_stage((edit stage) => {
    draw_program(edit stage)
    draw_keys(edit stage, [("p", "carry on"), ("q", "ask for the bill")])
  })

  if is_letter_pressed('p') or ui.is_pressed(:enter) or ui.is_pressed(:char(' ')) { app.play() }
  if is_letter_pressed('q') { app.ask_for_bill() }
}

fn play(edit app: App, is_terminal_behind: Bool) {
  on_stage((edit stage) => {
    draw_header(edit stage, app.game)
    draw_lobby(edit stage, app.game)
    draw_dare(edit stage, app.game)
    draw_scale(edit stage, app.game)
    draw_keys(
      edit stage,
      [
        ("←→", "slide"),
        ("z x", "swoop"),
        ("↑↓", "loudness"),
        ("Space", "sing/breathe"),
        ("b", "belt"),
        ("p", "pause"),
        ("q", "bill"),
      ],
      gap: 2,
    )
  })

  steer(edit app.game.voice)
  if ui.every("tick", tick_length) and not is_terminal_behind { app.advance(ui.elapsed()) }
  if is_letter_pressed('p') { app.pause() }
  if is_letter_pressed('q') { app.ask_for_bill() }
}

// No key that's used for singing leaves the bill, since the bell may ring in the middle of a
// phrase. Nor does a `q` that was meant to ask for the bill, but came just after the bell.
fn show_bill(edit app: App, first_item: Size) {
  on_stage((edit stage) => {
    draw_bill(edit stage, app.game, first_item, app.seed)
    draw_keys(edit stage, [
      ("↑↓", "scroll"),
      ("Enter", "next performance"),
      ("r", "the same trays again"),
      ("q", "quit"),
    ])
  })

  if ui.is_pressed(:up) { app.scroll_bill(-1, items_per_page) }
  if ui.is_pressed(:down) { app.scroll_bill(1, items_per_page) }
  if ui.is_pressed(:page_up) { app.scroll_bill(-items_per_page, items_per_page) }
  if ui.is_pressed(:page_down) { app.scroll_bill(items_per_page, items_per_page) }
  if ui.is_pressed(:enter) { app.play_next() }
  if is_letter_pressed('r') { app.replay() }
  if is_letter_pressed('q') and not app.has_bell_just_rung(ui.elapsed()) { ui.quit() }
}

fn steer(edit voice: Voice) {
  if ui.is_pressed(:left) { voice.steer(-1) }
  if ui.is_pressed(:right) { voice.steer(1) }
  if is_letter_pressed('z') or ui.is_pressed(:left, mods: :shift) { voice.steer(-swoop) }
  if is_letter_pressed('x') or ui.is_pressed(:right, mods: :shift) { voice.steer(swoop) }
  if ui.is_pressed(:up) { voice.swell() }
  if ui.is_pressed(:down) { voice.soften() }
  if is_letter_pressed('b') { voice.belt() }
  if ui.is_pressed(:char(' ')) { voice.start_or_stop() }
}

// Takes a small letter, and accepts its capital too, since Caps Lock may be on.
fn is_letter_pressed(letter: Char) -> Bool {
  ui.is_pressed(:char(letter)) or ui.is_pressed(:char(letter.upper_ascii()))
}

// Draws on a stage of a fixed size, in the middle of the terminal.
fn on_stage(draw: fn(edit Frame)) {
  ui.canvas((edit frame) => {
    var stage = Frame.new((stage_columns, stage_rows))
    paint.clear(edit stage)
    draw(edit stage)
    paint.clear(edit frame)
    left = max(frame.columns - stage_columns, 0) / 2
    top = max(frame.rows - stage_rows, 0) / 2
    frame.put_frame(left, top, stage)
  })
}

fn draw_header(edit stage: Frame, game: Intermission) {
  stage.put(1, 0, "The Soprano's Bad Habit", paint.bold(paint.gown))

  seconds = (last_tick - game.tick).ceil_div(ticks_per_second)
  clock_style = if seconds <= 10 { paint.bold(paint.danger) } else { paint.plain }
  stage.put(30, 0, "Bell in {clock_text(seconds)}", clock_style)

  streak = game.glassware.streak
  if streak > 0 { stage.put(47, 0, "Streak {"★".repeat(streak)}", paint.gold) }

  purse = game.purse()
  purse_text = "{purse} crowns"
  purse_style = if purse < 0 { paint.danger } else { paint.gold }
  stage.put(stage_columns - 1 - purse_text.size, 0, purse_text, paint.bold(purse_style))
}

fn draw_keys(edit stage: Frame, keys: [(Str, Str)], gap: Size = 3) {
  stage.put(0, stage_rows - 1, " ", paint.plain)
  for (key, action) in keys {
    stage.append(key, paint.bold(paint.plain))
    stage.append(" {action}{" ".repeat(gap)}", paint.faint)
  }
}
