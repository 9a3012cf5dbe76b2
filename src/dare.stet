// The admirers' dares in one intermission: when one is due, how it ends, and what it pays.
import ./lobby { Tick, last_tick }

pub const dare_ticks = 175
const first_due = 125
const ticks_between = 75
const ticks_to_react = 25  // Another glass may break in these without losing the dare.

const first_prize = 40
const prize_step = 20
const top_prize = 100

pub type Prize = Int where first_prize <= it <= top_prize

// It's made at the end of the tick `made_at`.
pub data Dare { glass_id: Size, made_at: Tick, prize: Prize }

// The last tick in which she can win.
pub fn Dare.deadline(self) -> Int { @made_at + dare_ticks }

pub type Outcome = won | too_late | another_glass

// How the dare ends in this tick, if it does. `broken` has the ids of the glasses that broke in it.
fn Dare.outcome(self, tick: Tick, broken: [Size]) -> Outcome? {
  if tick > @made_at + ticks_to_react and broken.any(id => id != @glass_id) {
    :another_glass
  } else if broken.has(@glass_id) {
    :won
  } else if tick >= @deadline() {
    :too_late
  } else {
    none
  }
}

pub data PastDare { dare: Dare, outcome: Outcome, ended_at: Tick }

pub fn PastDare.winnings(self) -> Int {
  if @outcome is :won { @dare.prize } else { 0 }
}

pub type Dares { pub readonly open: Dare? = none, pub readonly past: List<PastDare> = [] }

pub fn Dares.new() -> Dares { Dares {} }

pub fn Dares.is_due(self, tick: Tick) -> Bool {
  due = if @past.last() is some(last) { last.ended_at + ticks_between } else { first_due }
  @open is none and tick >= due and tick + dare_ticks <= last_tick
}

pub fn Dares.was_dared(self, id: Size) -> Bool { @past.any(past => past.dare.glass_id == id) }

fn Dares.next_prize(self) -> Prize {
  if @past.last() is some(last) and last.outcome is :won {
    min(last.dare.prize + prize_step, top_prize)
  } else {
    first_prize
  }
}

pub fn Dares.make(edit self, glass_id: Size, tick: Tick) {
  require @is_due(tick)

  @open = Dare { glass_id, made_at: tick, prize: @next_prize() }
}

// Ends the open dare if this tick decides it. `broken` has the ids of the glasses that broke in it.
pub fn Dares.judge(edit self, tick: Tick, broken: [Size]) {
  dare = @open else return
  outcome = dare.outcome(tick, broken) else return
  @past.push(PastDare { dare, outcome, ended_at: tick })
  @open = none
}

pub fn Dares.winnings(self) -> Int { @past.sum(past => past.winnings()) }

// Returns the prize that she won with this glass, if she won one.
pub fn Dares.prize_for(self, id: Size) -> Prize? {
  @past.first_where(past => past.dare.glass_id == id and past.outcome is :won)?.dare.prize
}

pub fn Dares.count_won(self) -> Int { @past.count(past => past.outcome is :won) }

pub fn Dares.count_made(self) -> Int {
  @past.size + if @open is none { 0 } else { 1 }
}
