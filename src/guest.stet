// A guest walks ahead of each tray with a very long straw, and keeps sipping from its glasses.
import random { Rng }
import ./lobby { Spot }

// The straw is in a glass for this many ticks before the sip, which warns the player.
pub const warning_ticks = 40
const shortest_pause = 60
const longest_pause = 140

pub type Habit = pausing | reaching(glass_id: Size)

pub type Guest {
  pub readonly spot: Spot,
  pub readonly habit: Habit = :pausing,
  pub readonly ticks_left: Size = 0,  // until the habit changes
}

pub fn Guest.new(spot: Spot) -> Guest { Guest { spot } }

// Lets one tick pass. `drinks` has the ids of the glasses that are worth sipping from, and the
// result is the one that's sipped now.
pub fn Guest.tick(edit self, edit rng: Rng, drinks: [Size]) -> Size? {
  claim if result is some(id) { drinks.has(id) and old @habit == :reaching(id) }

  // A straw goes in with 40 ticks to wait, which is 1.6 seconds. They run out one at a time, and
  // only then comes the sip.
  claim if @habit is :reaching(_) {
    @ticks_left == if @habit == old @habit { old @ticks_left - 1 } else { 40 }
  }

  claim if old @habit is :reaching(id) and drinks.has(id) {
    (result is not none) == (old @ticks_left == 0)
  }

  match @habit {
    :reaching(id) if not drinks.has(id) => @pause(edit rng)
    _ if @ticks_left > 0 => @ticks_left -= 1
    :reaching(id) => {
      @pause(edit rng)
      return id
    }
    :pausing => if rng.choice(drinks) is some(id) {
      @habit = :reaching(id)
      @ticks_left = warning_ticks
    } else {
      @pause(edit rng)
    }
  }

  none
}

fn Guest.pause(edit self, edit rng: Rng) {
  @habit = :pausing
  @ticks_left = rng.between(shortest_pause, longest_pause)
}

test "a guest gives a warning before each sip, and keeps coming back" (seed: u64) {
  var guest = Guest.new(Spot { lane: :foyer, behind: 0 }), rng = random.new(seed)
  var warned = 0, sips = 0
  for _ in 0..600 {
    if guest.tick(edit rng, [4, 5]) is not none {
      expect warned >= warning_ticks
      sips += 1
    }

    warned = if guest.habit is :pausing { 0 } else { warned + 1 }
  }

  expect sips >= 4
}

test "a guest gives up on a glass that breaks" {
  var guest = Guest.new(Spot { lane: :foyer, behind: 0 }), rng = random.new(0)
  _ = guest.tick(edit rng, [4])
  expect guest.habit == :reaching(4)
  expect guest.tick(edit rng, []) is none and guest.habit is :pausing
}
