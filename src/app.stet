// The game's state. This module knows nothing about the screen.
import ./intermission { Intermission }

pub data App { game: Intermission }

pub fn App.new(seed: u64) -> App { App { game: Intermission.new(seed) } }
