# Notes

## Open questions
There are none.

## Rules that must always hold
1. A glass breaks only when its stored vibration passes the limit that's marked on it.
2. When my voice moves away from a glass, or stops, its vibration fades.
3. A sip always raises a glass's pitch.
4. Every glass that I broke is on the bill exactly once, and no other glass is.
5. If I sweep past a still glass without stopping, it survives, however loud I am.
6. My voice slides and never jumps, and I can't sing without spending breath.
7. I'm never charged for a glass that I couldn't see.
8. I get a prize exactly when I break the dared glass in time, with no other broken after its first
   second, and I get it once.
9. I'm only dared to break an empty glass that stays in view until my time is up, and that could be
   broken alone, counting every glass that will come in by then.
10. A belt lasts 5 ticks at most, and I pay for each of them in breath.
11. Belts change nothing else: a game in which I never belt plays as it would if there were none.
12. When glasses break together, my tips and my streak don't depend on where they stand.
13. The seed and my keys decide which glasses break, and in which ticks. No change to the dares or the
    tips alters that.

## Other rules that a player would notice
- Every empty glass is fair game, dared or not. A glass with any drink left in it counts as full.
- Empty glasses are billed too. The score is the tips, with the prizes, less the charges.
- She can aim while she breathes, but each phrase begins where the last one ended.
- Her voice has moved away from a glass once it's a whole tone off. Nearer than that, the glass
  still takes up some vibration.
- Tapping an arrow isn't a sweep under rule 5, since she holds a note between taps.
- Every glass in view hears her equally, wherever it is in the lobby. One that's partly in a doorway
  is gray, and can't be rung or sipped.
- A flute's limit is 50, a coupe's 70 and a goblet's 90. A coupe needs at least mf, and a goblet f,
  unless she belts.
- A sip raises a flute by a semitone and the others by a whole tone, never beyond her range. A glass
  holds up to three sips, and keeps its vibration through one.
- A straw is in a glass for 1.6 seconds, and the sip comes at the next tick. There's no sip if the
  glass breaks or reaches the door first.
- A glass begins to wobble at a quarter of its limit, and the wobble widens at each quarter after.
- Where things overlap on the scale, a glass's mark hides a sip's arrow, and an arrow hides a wobble.
  A dared glass's `♥` hides the `Y` and all the wobble of any other empty glass on its note. Its own
  wobble covers a neighbor's where they overlap.
- If she runs out of breath, she can't sing until two thirds of it is back, and Space has to be
  pressed again then.
- A breath or a spill ends a streak.
- Of the glasses that break in one tick, the empty flutes are counted first, then the empty coupes,
  the empty goblets and the spills, so a tick with a spill ends with no streak. The bill lists them in
  that order, and otherwise in the order of the trays.
- Waiters speed up as the bell nears, and later trays have more drinks, tuned closer to the empty
  glasses. The last tray may still be coming in at the bell.
- The game waits while the terminal is too small. On a slow terminal it slows down, and skips nothing.
  A frame counts as seen once the system has taken it, so a stall only holds the game when the
  buffers on the way are full.
- On the bill, Enter starts the next seed and r replays the same one. No singing key dismisses it.
- For one second after the bell brings up the bill, `q` does nothing there. Its other keys and Ctrl-C
  work at once, and so does `q` on a bill that she asked for. The second runs on while the terminal is
  too small, where `q` always quits.
- The verdicts for a gain begin at 1, 300, 1000 and 1500 crowns.

### Dares
- One is open at a time, and it's made at the end of a tick. The first is due at tick 125, and each
  later one 75 ticks after the last ended. If no glass suits then, it's made as soon as one does.
- It lasts for the next 175 ticks, and isn't made unless they all fit by the bell. Its clock stops
  whenever the game does.
- A glass suits if it's whole and empty, hasn't been dared before, is in view now and for all 175
  ticks, and is at least four semitones from her pitch, not her aim. At some loudness, its note also
  has to break it and no other whole glass that's in view now or in any of those ticks. Each is judged
  at the note that it has now, as the band judges `▓`.
- The dare is the one that's farthest from her pitch, and on a tie the higher. It stands even if a
  later sip spoils it.
- She loses when time runs out, or when another glass breaks after the first 25 ticks, even in the
  same tick as the dared one. Taking a breath doesn't matter. If another glass breaks in the very
  last tick, that's the reason given, and not that she was too late.
- The streak doesn't multiply a prize, and a loss costs nothing. Each game starts its dares afresh.
- The dare's line gives the glass's kind and note, the softest loudness that breaks it, the prize and
  the seconds left, rounded up. For 50 ticks after the end, it says what she won or why she lost.
- The "Brava" under a won glass shows the usual tip less the glass's price, without the prize.
- On the bill, a won glass has a `♥`, and its tip and the total of tips include the prize. A dare
  that's open when she asks for the bill counts as made and not won.

### Belts
- `b` starts a belt of 5 ticks, and starts her singing if she was breathing. It does nothing if she
  has less than 30% of a full breath, is out of breath or is already belting, or on another screen.
- Each tick costs 6% of a full breath, in place of the usual cost. Space ends a belt, and the ticks
  that are left cost nothing.
- A held note rings glasses four times as hard as ff, whatever is set, and reaches as far as ff does.
  A tick in which her pitch moves rings them as ff does, even the one in which she reaches her aim.
- Afterward she sings on at the loudness that's set, which ↑ and ↓ can change meanwhile.
- A belt waits whenever the game does, and never carries into a new game.
- While a belt has ticks left, the word by the breath meter is "belting!", and she and the band are
  drawn as at ff. The loudness meter shows what's set.
- A glass that a belt breaks counts as any other does. Belting has no part in which glass is dared,
  or in the loudness that the dare's line gives.
