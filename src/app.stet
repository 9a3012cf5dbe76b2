// The game's state. This module knows nothing about the screen.
import ./voice { Voice }

pub data App { voice: Voice }

pub fn App.new() -> App { App { voice: Voice.new() } }
