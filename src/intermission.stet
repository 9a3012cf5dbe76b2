// One game: ninety seconds of trays crossing the lobby while the soprano sings.
part tick, trays

import random { Rng }
import ./admirers { choose_glass }
import ./bill { Item }
import ./catering { load_tray }
import ./dare { Dares }
import ./glass { Glass, Kind, after_hearing, is_retuned_fairly }
import ./glassware { Glassware }
import ./guest { Guest }
import ./lobby { Lane, Spot, Tick, last_tick }
import ./rules
import ./voice { Sound, Voice, after_tick, belts_fairly, slides_or_breathes }

pub type Intermission {
  pub voice: Voice,
  pub readonly tick: Tick = 0,
  pub readonly glassware: Glassware,
  pub readonly spots: List<Spot> = [],  // one for each glass, by its id
  pub readonly trays: List<Tray> = [],
  pub readonly dares: Dares = Dares.new(),
  rng: Rng,
}
  claim @spots.size == @glassware.glasses.size

// The same seed always brings the same trays.
pub fn Intermission.new(seed: u64) -> Intermission {
  var game = Intermission.without_trays(seed)
  for lane in Lane.all { game.line_up_trays(lane) }
  game
}

pub fn Intermission.without_trays(seed: u64) -> Intermission {
  Intermission { voice: Voice.new(), glassware: Glassware.new(), rng: random.new(seed) }
}

pub fn Intermission.is_over(self) -> Bool { @tick == last_tick }

pub fn Intermission.is_in_view(self, id: Size) -> Bool { @spots[id].is_in_view(@tick) }

// The glass that the open dare names, if a dare is open.
pub fn Intermission.dared_glass(self) -> Glass? {
  @dares.open.map(dare => @glassware.glasses[dare.glass_id])
}

pub fn Intermission.whole_glasses_in_view(self) -> List<Glass> {
  claim every id, glass in @glassware.glasses {
    if @is_in_view(id) and not glass.is_broken() { result.has(glass) }
  }

  claim every glass in result {
    not glass.is_broken()
      and any id in 0..@spots.size { @is_in_view(id) and @glassware.glasses[id] == glass }
  }

  var found = List<Glass>()
  for id, glass in @glassware.glasses {
    if @is_in_view(id) and not glass.is_broken() { found.push(glass) }
  }

  found
}

// What the admirers gave her for one glass: its tip, and its prize if it won a dare. This is the
// only place where prizes join her money.
pub fn Intermission.earned_by(self, item: Item) -> Int {
  item.tip + (@dares.prize_for(item.glass_id) else 0)
}

pub fn Intermission.earnings(self) -> Int { @glassware.bill.sum(item => @earned_by(item)) }

// Her score, which is negative if she owes.
pub fn Intermission.purse(self) -> Int { @earnings() - bill.total_charges(@glassware.bill) }
