// Every glass of one intermission, and the bill for those that broke. Only this module can change
// either, so the two can't drift apart. A glass's id is its position in `glasses`.
import ./bill { Item, Streak }
import ./glass { Glass, after_hearing, after_sip }
import ./voice { Sound }

pub type Glassware {
  pub readonly glasses: List<Glass> = [],
  pub readonly bill: List<Item> = [],
  pub readonly streak: Streak = 0,
}
  // Everything on the bill is a real glass.
  claim every item in @bill { item.glass_id < @glasses.size }

  // A glass is on the bill exactly once if its vibration has passed its limit, and otherwise never.
  claim every id in 0..@glasses.size {
    @bill.count(item => item.glass_id == id) == if has_passed_limit(@glasses[id]) { 1 } else { 0 }
  }

  // Each item describes its own glass, so an empty one is never billed as a spill.
  claim every item in @bill { describes(item, @glasses[item.glass_id]) }

  // Nothing that's on the bill is ever changed or taken off.
  claim every method {
    @bill.size >= old @bill.size and @bill[..old @bill.size] == old @bill
  }

spec fn has_passed_limit(glass: Glass) -> Bool { glass.vibration > 100 * glass.kind.limit }

spec fn describes(item: Item, glass: Glass) -> Bool {
  has_passed_limit(glass)
    and item.kind == glass.kind
    and item.note == glass.note
    and item.is_spill == (glass.sips_left > 0)
}

pub fn Glassware.new() -> Glassware { Glassware {} }

// Returns the new glass's id.
pub fn Glassware.add(edit self, glass: Glass) -> Size {
  require not glass.is_broken()

  claim @glasses == old @glasses + [glass] and result == old @glasses.size

  @glasses.push(glass)
  @glasses.size - 1
}

// Lets one glass hear this tick's sound, and bills it if that breaks it.
pub fn Glassware.ring(edit self, id: Size, sound: Sound?, tick: Int) {
  require id < @glasses.size

  claim @glasses.size == old @glasses.size
  claim every other in 0..@glasses.size { other == id or @glasses[other] == (old @glasses)[other] }
  claim @glasses[id] == after_hearing((old @glasses)[id], sound)

  if @glasses[id].is_broken() { return }
  @glasses[id].hear(sound)
  if @glasses[id].is_broken() {
    item = Item.new(id, @glasses[id], tick, @streak)
    @streak = item.streak
    @bill.push(item)
  }
}

pub fn Glassware.sip(edit self, id: Size) {
  require id < @glasses.size

  claim @bill == old @bill and @glasses.size == old @glasses.size
  claim every other in 0..@glasses.size { other == id or @glasses[other] == (old @glasses)[other] }
  claim @glasses[id] == after_sip((old @glasses)[id])

  @glasses[id].sip()
}

pub fn Glassware.end_streak(edit self) { @streak = 0 }
