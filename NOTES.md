# Notes

## Rules that must always hold
1. A glass breaks only when its stored vibration passes the limit that's marked on it.
2. When my voice stops, or is at least a whole tone from a glass, its vibration fades. Nearer than
   that, the glass still takes some up.
3. A sip always raises a glass's pitch, and never beyond my range.
4. Every glass that I broke is on the bill exactly once, and no other glass is.
5. If I sweep past a still glass without stopping, it survives, however loud I am. Tapping an arrow
   isn't a sweep, since I hold a note between taps.
6. My voice slides and never jumps, and I can't sing without spending breath. I can aim while I
   breathe, but each phrase begins where the last one ended.
7. I'm never charged for a glass that I couldn't see. One that's partly in a doorway is gray, and
   can't be rung or sipped. The game waits while the terminal is too small, and on a slow terminal it
   slows down and skips nothing. README.md says when a frame counts as seen.
8. I get a prize exactly when I break the dared glass in time, and I get it once. Any other glass that
   breaks after the first 25 ticks loses the dare, even in the same tick as the dared one. Taking a
   breath doesn't matter.
9. I'm only dared to break a whole, empty glass that's in view from now until my time is up, and that
   could be broken alone. That is, at some loudness its note breaks it and no other whole glass that's
   in view at any time in the dare. Each is judged at the note that it has now, as the band judges `▓`.
10. A belt lasts 5 ticks at most, and I pay for each with 6% of a full breath, in place of the usual
    cost. If Space ends it early, the ticks that are left cost nothing.
11. When glasses break in the same tick, my tips and my streak don't depend on where they stand. The
    empty flutes are counted first, then the empty coupes, the empty goblets and the spills, so a tick
    with a spill ends with no streak. The bill lists them in that order, and otherwise in the order of
    the trays.
12. The seed and my keys decide which glasses break, and in which ticks.

## Other rules that a player would notice
- Every glass in view hears her equally, wherever it is in the lobby.
- A flute's limit is 50, a coupe's 70 and a goblet's 90. A coupe needs at least mf, and a goblet f,
  unless she belts.
- A glass holds up to three sips, and counts as full while it has any. It keeps its vibration through
  a sip.
- A straw is in a glass for 1.6 seconds, and the sip comes at the next tick. There's no sip if the
  glass breaks or reaches the door first.
- A glass begins to wobble at a quarter of its limit, and the wobble widens at each quarter after.
- Where things overlap on the scale, a glass's mark hides a sip's arrow, and an arrow hides a wobble.
  A dared glass's `♥` hides the `Y` and all the wobble of any other empty glass on its note. Its own
  wobble covers a neighbor's where they overlap.
- If she runs out of breath, she can't sing until two thirds of it is back, and Space has to be
  pressed again then.
- A breath or a spill ends a streak.
- Waiters speed up as the bell nears, and later trays have more drinks, tuned closer to the empty
  glasses. The last tray may still be coming in at the bell.

### The bill
- The verdicts for a gain begin at 1, 300, 1000 and 1500 crowns. She's barred if she owes over 300.
- No singing key dismisses the bill. The seed that comes after the largest is 0.
- In the second after the bell, only `q` is ignored. The bill's other keys and Ctrl-C work at once, and
  so does `q` on a bill that she asked for. The second runs on while the terminal is too small, where
  `q` always quits.

### Dares
- One is open at a time, and it's made at the end of a tick. The first is due at tick 125, and each
  later one 75 ticks after the last ended. If no glass suits then, it's made as soon as one does.
- It lasts for the next 175 ticks, and isn't made unless they all fit by the bell. Its clock stops
  whenever the game does. Each game starts its dares afresh.
- A glass suits if it meets rule 9, hasn't been dared before, and is at least four semitones from her
  pitch, not her aim. The dare is for the farthest of those, and on a tie the higher. It stands even
  if a later sip spoils it.
- The dare's line also gives the glass's kind and the prize, and rounds the seconds up. For 50 ticks
  after the end, it says what she won or why she lost. If another glass breaks in the very last tick,
  that's the reason given, and not that she was too late.
- The streak doesn't multiply a prize, and the "Brava" under a won glass leaves the prize out. It shows
  the usual tip less the glass's price.
- On the bill, a won glass has a `♥`, and its tip and the total of tips include the prize. A dare
  that's open when she asks for the bill counts as made and not won.

### Belts
- `b` starts her singing if she was breathing. It does nothing if she's out of breath or already
  belting, or on another screen.
- A belt overrides the loudness that's set, and reaches as far as ff does. A tick in which her pitch
  moves counts as a slide, even the one in which she reaches her aim.
- Afterward she sings on at the loudness that's set, which ↑ and ↓ can change meanwhile.
- A belt waits whenever the game does, and never carries into a new game.
- While a belt has ticks left, the word by the breath meter is "belting!", and she's drawn as at ff.
  The loudness meter shows what's set.
- A glass that a belt breaks counts as any other does. Belting has no part in which glass is dared,
  or in the loudness that the dare's line gives.
