# The Soprano's Bad Habit

A game for the terminal. Slide a singer's pitch to shatter the empty glasses, and spare the full ones.
