// The top of the screen: the two lanes, with their waiters, guests, trays and glasses.
import extra/tui { Frame, Style }
import ./bill { Item }
import ./glass { Glass, Kind, Sips }
import ./guest { Guest, warning_ticks }
import ./intermission { Intermission, Tray }
import ./lobby { Lane, Tick }
import ./paint { bold, put_centered }
import ./pitch { name_of }

// Rows, counted from the top of a lane.
const straw_row = 0
const glass_row = 1
const tray_row = 4
const reading_row = 5
const floor_row = 6

const ticks_per_burst_frame = 4
const ticks_of_shock = 40  // how long a breakage is remarked on

table top_of(lane: Lane) -> Int {
  :gallery => 1
  :foyer   => 8
}

table outline(kind: Kind) -> [Str; 3] {
  :flute  => [" │ │ ", " ╰┬╯ ", "  ┴  "]
  :coupe  => [`\   /`, ` \_/ `, "  ┴  "]
  :goblet => ["┃   ┃", "┗━┳━┛", " ━┻━ "]
}

table dregs(kind: Kind) -> Str {
  :flute  => "█"
  :coupe  => "█"
  :goblet => "▀█▀"
}

table drink_level(sips: Sips) -> Str {
  0 => " "
  1 => "▃"
  2 => "▆"
  3 => "█"
}

const burst: [[Str; 3]; 3] = [
  [`\ │ /`, "─ ✶ ─", `/ ┴ \`],
  ["*   '   *", `·  \ /  ·`, ",  ┴  ,"],
  ["·         ·", "'       '", ". , ┴ , ."],
]

pub fn draw_lobby(edit frame: Frame, game: Intermission) {
  for lane in Lane.all {
    paint.fill_row(edit frame, top_of(lane) + floor_row, "▀", paint.carpet)
  }

  for tray in game.trays { draw_tray(edit frame, game, tray) }

  // The heart comes last, since a straw may pass over its glass.
  if game.dares.open is some(dare) {
    spot = game.spots[dare.glass_id]
    frame.put(spot.column(game.tick), top_of(spot.lane) + straw_row, "♥", bold(paint.rose))
  }
}

fn draw_tray(edit frame: Frame, game: Intermission, tray: Tray) {
  top = top_of(tray.waiter.lane)
  hand = tray.waiter.column(game.tick)
  rim = game.spots[tray.first_glass].column(game.tick) + 4 * tray.waiter.lane.forward()
  frame.put(min(hand, rim), top + tray_row, "═".repeat((hand - rim).abs() + 1), paint.faint)

  // The people come first, so that they never hide a wobble.
  is_shocked = game.glassware.bill.any(item => {
    tray.first_glass <= item.glass_id < tray.end_glass and game.tick - item.tick < ticks_of_shock
  })

  draw_waiter(edit frame, hand, top, is_shocked)
  draw_guest(edit frame, game, tray, is_shocked)

  for id in tray.first_glass..tray.end_glass {
    center = game.spots[id].column(game.tick)
    if game.glassware.bill.first_where(item => item.glass_id == id) is some(item) {
      draw_wreck(edit frame, center, top, item, game.tick - item.tick)
    } else {
      glass = game.glassware.glasses[id]
      style = if game.is_in_view(id) { paint.of_glass(glass) } else { paint.faint }
      draw_glass(edit frame, center, top, glass, style, game.tick)
    }
  }
}

// How wide a glass's wobble is drawn, from 0 to 3.
pub fn wobble(glass: Glass) -> Int {
  match glass.reading() * 100 / glass.kind.limit {
    0..=24 => 0
    25..=49 => 1
    50..=74 => 2
    else => 3
  }
}

fn draw_glass(edit frame: Frame, center: Int, top: Int, glass: Glass, style: Style, tick: Int) {
  width = wobble(glass)
  shape = outline(glass.kind)
  radius = shape[0].trim().char_count() / 2

  // The bowl sways on its stem, and faster as the glass nears its limit.
  bowl = center + if width == 0 { 0 } else { [0, 1, 0, -1][tick / (4 - width) % 4] }
  put_centered(edit frame, bowl, top + glass_row, shape[0], style)
  put_centered(edit frame, center, top + glass_row + 1, shape[1], style)
  put_centered(edit frame, center, top + glass_row + 2, shape[2], style)
  if not glass.is_empty() {
    drink = drink_level(glass.sips_left).repeat(2 * radius - 1)
    put_centered(edit frame, bowl, top + glass_row, drink, style)
    put_centered(edit frame, center, top + glass_row + 1, dregs(glass.kind), style)
  }

  alarm = paint.of_wobble(width)
  for row, middle in [bowl, center] {
    waves = max(width - row, 0)
    frame.put(middle - radius - waves, top + glass_row + row, "(".repeat(waves), alarm)
    frame.put(middle + radius + 1, top + glass_row + row, ")".repeat(waves), alarm)
  }

  put_centered(edit frame, center, top + tray_row, " {name_of(glass.note)} ", bold(style))
  reading = "{glass.reading()}".pad_start(2)
  put_centered(edit frame, center, top + reading_row, "{reading}/{glass.kind.limit}", alarm)
}

fn draw_wreck(edit frame: Frame, center: Int, top: Int, item: Item, age: Int) {
  style = if item.is_spill { paint.danger } else { paint.crystal }
  if burst.get(age / ticks_per_burst_frame) is some(shards) {
    for row, line in shards {
      put_centered(edit frame, center, top + glass_row + row, line, bold(style))
    }
  } else {
    remains = if item.is_spill { "▁▂▴▂▁" } else { ".▵▴▵." }
    put_centered(edit frame, center, top + glass_row + 2, remains, paint.faint)
  }

  if item.is_spill {
    put_centered(edit frame, center, top + reading_row, "╵ ┆ ╵", style)
  }

  if age >= ticks_of_shock { return }

  remark = if item.is_spill { "EEK! -{item.charge()}" } else { "Brava +{item.tip - item.charge()}" }
  remark_style = if item.is_spill { paint.danger } else { paint.gold }
  put_centered(edit frame, center, top + reading_row, remark, bold(remark_style))
}

fn draw_waiter(edit frame: Frame, center: Int, top: Int, is_shocked: Bool) {
  put_centered(edit frame, center, top + 1, "▄▄▄", paint.faint)
  put_centered(edit frame, center, top + 2, if is_shocked { "(O□O)" } else { "(-_-)" }, paint.skin)
  put_centered(edit frame, center, top + 3, "▟   ▙", paint.jacket)
  put_centered(edit frame, center, top + 3, "▶•◀", paint.plain)
  put_centered(edit frame, center, top + 4, "▐███▌", paint.jacket)
  put_centered(edit frame, center, top + 5, legs(center), paint.faint)
}

table Costume | hat: Str | chest: Str | waist: Str | style: Style {
  baron       | "▄███▄"  | "▟█▼█▙"    | "▐███▌"    | paint.tailcoat
  duchess     | "@@@@@"  | "▝°°°▘"    | "▟███▙"    | paint.silk
  general     | "▄▟█▙▄"  | "▟█*█▙"    | "▐███▌"    | paint.uniform
}

fn draw_guest(edit frame: Frame, game: Intermission, tray: Tray, is_shocked: Bool) {
  guest = tray.guest
  (center, top) = (guest.spot.column(game.tick), top_of(guest.spot.lane))
  costume = Costume.all[tray.first_glass % Costume.all.size]
  face = if is_shocked { "(O□O)" } else if guest.habit is :pausing { "(°‿°)" } else { "(˘o˘)" }
  put_centered(edit frame, center, top + 1, costume.hat, costume.style)
  put_centered(edit frame, center, top + 2, face, paint.skin)
  put_centered(edit frame, center, top + 3, costume.chest, costume.style)
  put_centered(edit frame, center, top + 4, costume.waist, costume.style)
  put_centered(edit frame, center, top + 5, legs(center), paint.faint)
  if guest.habit is :reaching(id) {
    draw_straw(edit frame, guest, game.spots[id].column(game.tick), game.tick)
  }
}

// The straw arches over the tray, and the drink creeps along it until the sip is taken.
fn draw_straw(edit frame: Frame, guest: Guest, glass_column: Int, tick: Tick) {
  top = top_of(guest.spot.lane)
  forward = guest.spot.lane.forward()
  mouth = guest.spot.column(tick) - 3 * forward
  length = (mouth - glass_column).abs()
  drawn_up = length * (warning_ticks - guest.ticks_left) / warning_ticks
  for step in 0..=length {
    column = glass_column + step * forward
    piece = if column == min(mouth, glass_column) {
      "╭"
    } else if column == max(mouth, glass_column) {
      "╮"
    } else {
      "─"
    }

    frame.put(
      column,
      top + straw_row,
      piece,
      if step <= drawn_up { paint.danger } else { paint.plain },
    )
  }

  frame.put(mouth, top + 1, "│", paint.plain)
  frame.put(mouth, top + 2, if forward > 0 { "╰" } else { "╯" }, paint.plain)
}

fn legs(column: Int) -> Str {
  if column % 2 == 0 { `/ \` } else { "│ │" }
}
