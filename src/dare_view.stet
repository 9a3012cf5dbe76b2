// The line between the lobby and the scale, which gives the open dare or says how the last one
// ended.
import extra/tui { Frame, Style }
import ./dare { Dare, PastDare }
import ./glass { Glass }
import ./intermission { Intermission }
import ./lobby { Tick, ticks_per_second }
import ./paint { bold, put_centered, stage_columns }
import ./pitch { name_of }

const dare_row = 14  // on the foyer's carpet, where it hides no glass
const ticks_of_news = 50

pub fn draw_dare(edit frame: Frame, game: Intermission) {
  if game.dares.open is some(dare) and game.dared_glass() is some(glass) {
    draw_line(edit frame, terms(dare, glass, game.tick), paint.rose)
  } else if game.dares.past.last() is some(past) and game.tick - past.ended_at < ticks_of_news {
    draw_line(edit frame, news(past), if past.outcome is :won { paint.gold } else { paint.caution })
  }
}

fn draw_line(edit frame: Frame, text: Str, style: Style) {
  put_centered(edit frame, stage_columns / 2, dare_row, "  {text}  ", bold(style))
}

fn terms(dare: Dare, glass: Glass, tick: Tick) -> Text {
  target = "{glass.kind.name} on {name_of(glass.note)}, at {glass.softest_to_break().mark}"
  seconds = (dare.deadline() - tick).ceil_div(ticks_per_second).with_noun("second", "seconds")
  "♥ Dare: just the {target}, for {dare.prize} crowns. {seconds} left"
}

fn news(past: PastDare) -> Text {
  match past.outcome {
    :won => "Dare won! The prize is {past.dare.prize} crowns."
    :too_late => "Dare lost: too late."
    :another_glass => "Dare lost: another glass broke."
  }
}
