// Time and space in the lobby. Everyone in a lane walks at the same pace, so where a thing is
// follows from the time and from its spot in the procession.

pub const tick_length = 40ms
pub const ticks_per_second = 25
pub const last_tick = 90 * ticks_per_second
pub const lobby_columns = 80
const glass_radius = 2  // A glass and its marks are five columns wide.

pub type Tick = Int where 0 <= it <= last_tick

pub fn clock_text(seconds: Int) -> Text { "{seconds / 60}:{(seconds % 60).zero_pad(2)}" }

// A pace is in columns per thousand ticks. The waiters hurry more as the bell gets nearer.
pub table Lane | heads_right: Bool | first_pace: Int | last_pace: Int {
  gallery      | true              | 140             | 260
  foyer        | false             | 180             | 320
}

// Returns the change in column for one step.
pub fn Lane.forward(self) -> Int {
  if @heads_right { 1 } else { -1 }
}

pub fn Lane.columns_walked(self, tick: Tick) -> Int {
  from_hurrying = (@last_pace - @first_pace) * tick * tick / (2 * last_tick)
  (@first_pace * tick + from_hurrying) / 1000
}

// `behind` is how many columns it is from the lane's door when the intermission begins.
pub data Spot { lane: Lane, behind: Int }

pub fn Spot.moved_back(self, columns: Int) -> Spot { Spot { ..self, behind: @behind + columns } }

pub fn Spot.column(self, tick: Tick) -> Int {
  past_door = @lane.columns_walked(tick) - @behind
  if @lane.heads_right { past_door } else { lobby_columns - 1 - past_door }
}

// Whether the whole of a glass at this spot can be seen.
pub fn Spot.is_in_view(self, tick: Tick) -> Bool {
  claim result == (@column(tick) - 2 >= 0 and @column(tick) + 2 < 80)

  glass_radius <= @column(tick) < lobby_columns - glass_radius
}

// Nobody steps back, so a glass that's in view at both ends is in view all the way.
pub fn Spot.stays_in_view(self, from: Tick, to: Tick) -> Bool {
  require from <= to

  claim result == every tick in from..=to { @is_in_view(tick) }

  @is_in_view(from) and @is_in_view(to)
}

// Crossing the lobby takes more than nine seconds, so in that long no glass can come and go.
pub fn Spot.is_ever_in_view(self, from: Tick, to: Tick) -> Bool {
  require from <= to <= from + 9 * ticks_per_second

  claim result == any tick in from..=to { @is_in_view(tick) }

  @is_in_view(from) or @is_in_view(to)
}

expect tick_length * ticks_per_second == 1s

test "the lanes cross in opposite directions" {
  expect [0, 250].map(tick => Spot { lane: :gallery, behind: 0 }.column(tick)) == [0, 36]
  expect [0, 250].map(tick => Spot { lane: :foyer, behind: 0 }.column(tick)) == [79, 33]
}

test "waiters never jump or step back" {
  lane = each(Lane.all)
  for tick in 0..last_tick {
    expect 0 <= lane.columns_walked(tick + 1) - lane.columns_walked(tick) <= 1
  }
}
