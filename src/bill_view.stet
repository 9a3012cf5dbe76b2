// The itemized bill that ends an intermission.
import extra/tui { Frame, Style }
import ./bill { Item }
import ./glass { Kind }
import ./intermission { Intermission }
import ./lobby { clock_text, ticks_per_second }
import ./paint { bold, put_centered, stage_columns }
import ./pitch { name_of }

pub const items_per_page = 13

const margin = 3
const paper_columns = stage_columns - 2 * margin
const first_item_row = 4
const totals_row = first_item_row + items_per_page

table description(kind: Kind, is_spill: Bool) -> Str {
  :flute  | false => "Empty flute"
  :coupe  | false => "Empty coupe"
  :goblet | false => "Empty goblet"
  :flute  | true  => "Flute of champagne"
  :coupe  | true  => "Coupe of Campari"
  :goblet | true  => "Goblet of claret"
}

// In the playtests, a careful player takes home 810 crowns on average if she ignores the dares, and
// 1184 if she goes for them.
fn review(purse: Int) -> Str {
  match purse {
    _ if purse < -300 => "Madame is barred from the building."
    _ if purse < 0 => "The manager would like a word."
    0 => "Nothing gained. How very dull."
    1..=299 => "A promising little tinkle."
    300..=999 => "The waiters have learned to flinch."
    1000..=1499 => "A smashing success!"
    else => "La Divina! The glazier sends roses."
  }
}

// `first_item` is how far the list is scrolled.
pub fn draw_bill(edit frame: Frame, game: Intermission, first_item: Size, seed: u64) {
  put_centered(edit frame, stage_columns / 2, 0, "THE GRAND OPERA HOUSE", bold(paint.gold))
  subtitle = "Bill for breakages at performance no. {seed}"
  put_centered(edit frame, stage_columns / 2, 1, subtitle, paint.faint)
  heading = line("No.", "Time", "Note", "Item", ["Glass", "Drink", "Cleaning", "Tips"])
  frame.put(margin, first_item_row - 2, heading, bold(paint.plain))

  items = game.glassware.bill
  page = items[first_item..].first_items(items_per_page)
  for row, item in page {
    style = if item.is_spill { paint.danger } else { paint.crystal }
    text = item_line(game, first_item + row + 1, item)
    frame.put(margin, first_item_row + row, text, style)
  }

  if items.is_empty() {
    put_centered(
      edit frame,
      stage_columns / 2,
      first_item_row + 5,
      "Nothing was broken.",
      paint.plain,
    )
  }

  draw_rule(edit frame, first_item_row - 1, "↑", first_item)
  draw_rule(edit frame, totals_row, "↓", items.size - first_item - page.size)
  draw_totals(edit frame, game)
}

fn line(number: Str, time: Str, note: Str, item: Str, amounts: [Text; 4]) -> Text {
  columns = amounts.map(amount => amount.pad_start(9)).join("")
  "{number.pad_start(3)}  {time}  {note.pad_end(4)}  {item.pad_end(21)}{columns}"
}

fn item_line(game: Intermission, number: Int, item: Item) -> Text {
  var name: Text = description(item.kind, item.is_spill)
  if item.streak > 1 { name.add(" {"★".repeat(item.streak)}") }
  if game.dares.prize_for(item.glass_id) is not none { name.add(" ♥") }
  line("{number}", clock_text(item.tick / ticks_per_second), name_of(item.note), name, [
    amount(item.for_glass),
    amount(item.for_drink),
    amount(item.for_cleaning),
    amount(game.earned_by(item)),
  ])
}

fn amount(crowns: Int) -> Text {
  if crowns == 0 { "·" } else { "{crowns}" }
}

// A rule above or below the list, which says how many items are hidden on that side.
fn draw_rule(edit frame: Frame, row: Int, arrow: Str, hidden: Int) {
  frame.put(margin, row, "─".repeat(paper_columns), paint.faint)
  if hidden > 0 {
    put_centered(edit frame, stage_columns / 2, row, " {arrow} {hidden} more ", paint.gold)
  }
}

fn draw_totals(edit frame: Frame, game: Intermission) {
  items = game.glassware.bill
  spills = items.count(item => item.is_spill)
  tally = "{items.size - spills} empty, {spills} spilled"
  frame.put(margin, totals_row + 1, tally, paint.plain)

  dares = game.dares
  record = "Dares won: {dares.count_won()} of {dares.count_made()}, for {dares.winnings()} crowns"
  frame.put(margin, totals_row + 2, record, paint.plain)

  purse = game.purse()
  frame.put(margin, totals_row + 3, review(purse), bold(paint.gown))
  draw_total(edit frame, totals_row + 1, "Tips from admirers", game.earnings(), paint.plain)
  draw_total(edit frame, totals_row + 2, "Less charges", bill.total_charges(items), paint.plain)
  if purse < 0 {
    draw_total(edit frame, totals_row + 3, "Madame owes", -purse, bold(paint.danger))
  } else {
    draw_total(edit frame, totals_row + 3, "Madame takes home", purse, bold(paint.gold))
  }
}

fn draw_total(edit frame: Frame, row: Int, label: Str, crowns: Int, style: Style) {
  text = "{label}{"{crowns}".pad_start(9)}"
  frame.put(margin + paper_columns - text.size, row, text, style)
}
