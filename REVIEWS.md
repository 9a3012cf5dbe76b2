# Reviews

## 2027-01-08, after belts were added
**No bug found.**

### What I tried
- The built program on a terminal: a whole game of random keys and belts, which took 90 seconds and
  whose bill added up, then a replay. Also a pause in a belt, Ctrl-Z, a stopped process, a hangup,
  stalled output, pasted and malformed keys, 20,000 keys in two seconds, sizes from 0x0 to 1000x500,
  the largest seed and the next one, and running it with no terminal.
- In tests that aren't committed: the trays of 20,000 seeds, and 300 whole games full of belts. In
  every frame of eight more, each whole glass in view showed its true vibration and limit. Also glasses
  that break together, a belt as a glass comes in, and tapping past a glass at several speeds.

### For the owner to decide
None of these breaks a rule as it's written, but each can cost a player crowns.

1. **Should it matter which comes first, when a spill and an empty glass break in the same tick?**
   They're billed in the order of the trays, which no rule gives. With a streak of four, belt on an
   empty goblet and a full one, both on C5. If the empty one comes first, it tips 100 and the streak
   ends. If the full one does, the tip is 20, and she has a streak of one just after a spill. A
   player who belted often and ignored the drinks had such a tie in 255 of 300 games.
2. **Should a belt be able to spill a drink from a note that the band showed as safe?** README.md
   warns of `~`, but it can happen from `─` too, since the band leaves out a glass in a doorway. Press
   `b` on C5 three ticks before a gray flute on C5, with two sips, is fully in. The band turns from `─`
   to `▓` in the belt's third tick, and the flute spills 0.08 seconds later, for 81 crowns.
3. **Should tapping an arrow count as a sweep (rule 5)?** She holds each note between taps. At ff, a
   still flute survives four taps a second and spills at three. If she belts as she reaches it, it
   spills even at six taps a second. Holding the arrow down also lingers, as README.md says.
4. **Is it all right that a drink can spill while the terminal is stalled (rule 7)?** The game runs on
   until the buffers are full, which took about ten frames on a local terminal. With `--seed 1`, press
   Enter, `x`, → and Space, and stop reading the output when the coupe on F5 reads 61/70. It spills
   unseen, for 71 crowns. A remote connection may buffer far more, which I didn't try.
