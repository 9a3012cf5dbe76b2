// Which scene is showing, and how one leads to the next. This module knows nothing about the
// screen.
import ./intermission { Intermission }

const time_to_notice_bell = 1s

// `first_item` is how far the bill is scrolled.
pub type Scene = opening | playing | paused | bill(first_item: Size)

pub type App {
  pub readonly seed: u64,
  pub readonly scene: Scene,
  pub game: Intermission,
  bell_rang_at: Duration? = none,  // in this game
}

pub fn App.new(seed: u64) -> App { App { seed, scene: :opening, game: Intermission.new(seed) } }

pub fn App.play(edit self) { @scene = :playing }

pub fn App.pause(edit self) { @scene = :paused }

// `now` is how long the program has been running.
pub fn App.advance(edit self, now: Duration) {
  @game.advance()
  if @game.is_over() {
    @bell_rang_at = now
    @ask_for_bill()
  }
}

// Whether the bell rang so lately that a key may still be meant for the game.
pub fn App.has_bell_just_rung(self, now: Duration) -> Bool {
  @bell_rang_at is some(rang_at) and now - rang_at < time_to_notice_bell
}

pub fn App.ask_for_bill(edit self) { @scene = :bill(0) }

// Stops once the last item is on the page.
pub fn App.scroll_bill(edit self, items: Int, items_per_page: Size) {
  :bill(first_item) = @scene else return
  last_start = max(@game.glassware.bill.size - items_per_page, 0)
  @scene = :bill((first_item + items).clamp(0, last_start))
}

pub fn App.replay(edit self) { @start_over(@seed) }

pub fn App.play_next(edit self) { @start_over(@seed +% 1) }

fn App.start_over(edit self, seed: u64) {
  self = App.new(seed)
  @play()
}
