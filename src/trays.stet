// Lays out the trays along each lane, before the game begins. catering.stet says what's on them.
part of intermission

// Distances along a lane, in columns.
const glass_spacing = 11
const person_spacing = 9  // from a person to the nearest glass
const head_start = 30     // The first trays are already in the lobby.
const last_call = 35      // A tray that couldn't get this far before the bell stays in the kitchen.

// Its glasses are those with ids from `first_glass` up to, but not including, `end_glass`.
pub data Tray { first_glass: Size, end_glass: Size, waiter: Spot, guest: Guest }

fn Intermission.line_up_trays(edit self, lane: Lane) {
  first = -head_start
  end = lane.columns_walked(last_tick) - last_call
  var behind = first
  while behind < end {
    glasses = load_tray(edit @rng, (behind - first) * 100 / (end - first))
    waiter = @add_tray(Spot { lane, behind }, glasses)
    behind = waiter.behind + @rng.between(7, 14) + person_spacing
  }
}

// Puts the first glass at `front`, with a guest ahead of it. Returns the waiter's spot, at the
// back.
pub fn Intermission.add_tray(edit self, front: Spot, glasses: [Glass]) -> Spot {
  require not glasses.is_empty()

  first_glass = @spots.size
  for slot, glass in glasses {
    _ = @glassware.add(glass)
    @spots.push(front.moved_back(slot * glass_spacing))
  }

  guest = Guest.new(front.moved_back(-person_spacing))
  waiter = @spots[@spots.size - 1].moved_back(person_spacing)
  @trays.push(Tray { first_glass, end_glass: @spots.size, waiter, guest })
  waiter
}
