# Notes

## Open questions
SPEC.md is a short brief. These are the readings that the game takes, for the owner to overrule.

- **Who chooses the glasses?** The player does. Every empty glass is fair game, and a glass with any
  drink left in it counts as full.
- **Can she change pitch in silence?** No, or she would never have to cross a note. She can aim while
  she breathes, but each phrase begins where the last one ended.
- **Are the empty glasses billed too?** Yes, since every broken glass is. Admirers tip more for an
  empty one than it costs, so the score is the tips less the charges.
- **When has the player seen a frame?** Once the system has taken it for the terminal. So on a stalled
  connection the game runs on until the buffers on the way are full, which is under a second on a
  local terminal and can be much longer over SSH. The alternative is to have the terminal confirm
  each frame, which would tie the game to a reply that may be late or lost.
- **Should the band allow for a coming sip?** It doesn't, and only the arrow warns of one. So a long
  mf note on `~` can spill a flute in the very tick that a sip raises it. The alternative is to rate
  both notes while a straw is in, which leaves fewer safe gaps.
- **Is holding an arrow key a sweep?** Not until the key repeats. She rests on the first semitone till
  then, and half a second at ff breaks a flute there. The alternative is for an arrow to start a
  slide that goes on until it's stopped.
- **Must every glass be in view for long enough to break?** No. The last tray may still be coming in
  at the bell. The alternative is to keep such a tray in the kitchen.

## Rules that must always hold
1. A glass breaks only when its stored vibration passes the limit that's marked on it.
2. When my voice moves away from a glass, or stops, its vibration fades.
3. A sip always raises a glass's pitch.
4. Every glass that I broke is on the bill exactly once, and no other glass is.
5. If I sweep past a still glass without stopping, it survives, however loud I am.
6. My voice slides and never jumps, and I can't sing without spending breath.
7. I'm never charged for a glass that I couldn't see.

## Other rules that a player would notice
- Her voice has moved away from a glass once it's a whole tone off. Nearer than that, the glass
  still takes up some vibration.
- Every glass in view hears her equally, wherever it is in the lobby. One that's partly in a doorway
  is gray, and can't be rung or sipped.
- A flute's limit is 50, a coupe's 70 and a goblet's 90. A coupe needs at least mf, and a goblet f.
- A sip raises a flute by a semitone and the others by a whole tone, never beyond her range. A glass
  holds up to three sips, and keeps its vibration through one.
- A straw is in a glass for 1.6 seconds, and the sip comes at the next tick. There's no sip if the
  glass breaks or reaches the door first.
- A glass begins to wobble at a quarter of its limit, and the wobble widens at each quarter after.
- Where things overlap on the scale, a glass's mark hides a sip's arrow, and an arrow hides a wobble.
- If she runs out of breath, she can't sing until two thirds of it is back, and Space has to be
  pressed again then.
- A breath or a spill ends a streak.
- Waiters speed up as the bell nears, and later trays have more drinks, tuned closer to the empty
  glasses.
- The game waits while the terminal is too small. On a slow terminal it slows down, and skips nothing.
- On the bill, Enter starts the next seed and r replays the same one. No singing key dismisses it.
