// What a broken glass costs, and what it earns. Money is in whole crowns.
import ./glass { Glass, Kind }
import ./pitch { Note }

const cleaning_fee = 60  // for the gown that a spilled drink lands on
const max_streak = 5

// How many empty glasses she has shattered in one breath, with no spill. It multiplies her tips.
pub type Streak = Int where 0 <= it <= max_streak

table price(kind: Kind) -> Int {
  :flute  => 3
  :coupe  => 4
  :goblet => 5
}

table base_tip(kind: Kind) -> Int {
  :flute  => 10
  :coupe  => 15
  :goblet => 20
}

table price_per_sip(kind: Kind) -> Int {
  :flute  => 9
  :coupe  => 7
  :goblet => 5
}

// One line of the bill, for one broken glass.
pub type Item {
  pub readonly glass_id: Size,
  pub readonly tick: Int,
  pub readonly kind: Kind,
  pub readonly note: Note,
  pub readonly is_spill: Bool,
  pub readonly streak: Streak,
  pub readonly for_glass: Int,
  pub readonly for_drink: Int,
  pub readonly for_cleaning: Int,
  pub readonly tip: Int,
}
  // Nothing is free, an empty glass always pays for itself, and a spill earns nothing.
  claim @for_glass > 0
    and if @is_spill {
      @for_drink > 0 and @for_cleaning > 0 and @tip == 0
    } else {
      @for_drink == 0 and @for_cleaning == 0 and @tip > @for_glass
    }

pub fn Item.charge(self) -> Int { @for_glass + @for_drink + @for_cleaning }

// `streak_before` doesn't count this glass.
pub fn Item.new(glass_id: Size, broken: Glass, tick: Int, streak_before: Streak) -> Item {
  claim result.glass_id == glass_id and result.kind == broken.kind and result.note == broken.note
  claim result.is_spill == (broken.sips_left > 0)

  kind = broken.kind
  is_spill = not broken.is_empty()
  streak: Streak = if is_spill { 0 } else { min(streak_before + 1, max_streak) }
  Item {
    glass_id,
    tick,
    kind,
    note: broken.note,
    is_spill,
    streak,
    for_glass: price(kind),
    for_drink: broken.sips_left * price_per_sip(kind),
    for_cleaning: if is_spill { cleaning_fee } else { 0 },
    tip: base_tip(kind) * streak,
  }
}

pub fn total_charges(items: [Item]) -> Int { items.sum(item => item.charge()) }
