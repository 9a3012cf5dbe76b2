# Reviews

## 2027-01-08, after belts were added
**No bug found.**

### What I tried
- The built program on a terminal: a whole game of random keys and belts, which took 90 seconds and
  whose bill added up, then a replay. Also a pause in a belt, Ctrl-Z, a stopped process, a hangup,
  stalled output, pasted and malformed keys, 20,000 keys in two seconds, sizes from 0x0 to 1000x500,
  the largest seed and the next one, and running it with no terminal.
- In tests that aren't committed: the trays of 20,000 seeds, and 300 whole games full of belts. In
  every frame of eight more, each whole glass in view showed its true vibration and limit. Also glasses
  that break together, a belt as a glass comes in, and tapping past a glass at several speeds.

### For the owner to decide
None of these breaks a rule as it's written, but each can cost a player crowns.

1. **Should it matter which comes first, when a spill and an empty glass break in the same tick?**
   They're billed in the order of the trays, which no rule gives. With a streak of four, belt on an
   empty goblet and a full one, both on C5. If the empty one comes first, it tips 100 and the streak
   ends. If the full one does, the tip is 20, and she has a streak of one just after a spill. A
   player who belted often and ignored the drinks had such a tie in 255 of 300 games.
2. **Should a belt be able to spill a drink from a note that the band showed as safe?** README.md
   warns of `~`, but it can happen from `─` too, since the band leaves out a glass in a doorway. Press
   `b` on C5 three ticks before a gray flute on C5, with two sips, is fully in. The band turns from `─`
   to `▓` in the belt's third tick, and the flute spills 0.08 seconds later, for 81 crowns.
3. **Should tapping an arrow count as a sweep (rule 5)?** She holds each note between taps. At ff, a
   still flute survives four taps a second and spills at three. If she belts as she reaches it, it
   spills even at six taps a second. Holding the arrow down also lingers, as README.md says.
4. **Is it all right that a drink can spill while the terminal is stalled (rule 7)?** The game runs on
   until the buffers are full, which took about ten frames on a local terminal. With `--seed 1`, press
   Enter, `x`, → and Space, and stop reading the output when the coupe on F5 reads 61/70. It spills
   unseen, for 71 crowns. A remote connection may buffer far more, which I didn't try.

## 2027-01-08, a second review of the same code
**One small bug found.** It's in the drawing, and changes no break and no bill.

### Bug: the heart on the scale can show another glass's wobble
- **Input:** run `--seed 928`, and press Enter. When the dare for the goblet on C4 appears, press `z`
  three times and Space. An empty flute comes in on C4 too. Watch the heart on the scale.
- **Right answer:** the goblet's own wobble, which is `♥` at 13/90, and `(♥)` at 26/90 and 40/90.
  NOTES.md says that the heart hides the `Y` of another glass on its note, that its wobble hides
  another's wobble, and that a glass begins to wobble at a quarter of its limit.
- **What it did:** it showed `(♥)` at 13/90, `((♥))` at 26/90 and `(((♥)))` at 40/90, which are the
  flute's wobbles. The lobby showed the goblet's correctly. So the dare looks about to be won, just
  before the flute breaks and loses it. The mark then narrows to `((Y))` while she's still singing.

### What I tried
- The built program with ten settings of terminal, color and locale. Also starting it in the background,
  `bg` after Ctrl-Z, shrinking the terminal while it's suspended, pipes on either side, odd spellings
  of `--seed`, control keys, and 3,000 games started in a row, which didn't grow its memory.
- Stalls: one of 130 seconds, keys and a resize during one, quitting during one, and stalls behind
  tmux and behind a TCP relay.
- In tests that aren't committed: all 7,616 dares that a silent player gets in 1,000 seeds, each then
  played as its line says. Also the sips of one seed played in two ways, and sips onto her note.

### For the owner to decide
The first review's four questions are still open. The first of these adds to its fourth.

1. **Is rule 7 meant to hold through tmux or a network?** There a stall didn't hold the game. With
   `--seed 1`, press Enter, `x`, → and Space, and stop reading the output after a second. Behind a TCP
   relay on loopback, the rest of the game ran unseen, since its 3 MB fit in the buffers. Behind tmux,
   so did the 20 seconds that I waited. Both times, a coupe that wasn't yet in view was spilled, for 71
   crowns. NOTES.md allows that, but README.md's "early in a stall" suggests much less.
2. **Should a dare be made when a glass that's about to come in will spoil it?** The rules let it stand.
   The dare in the bug above can't be won by any keys, since the flute is in before she can get to C4,
   and breaks first. At least 6 of the 7,616 dares were like that. Doing just what the line says, 0.4
   seconds after it appears, was never too late. But it lost 336 to another glass, and spilled a drink
   in 237. For example, with `--seed 0`, sing D4 at f when dared, and a coupe spills for 85 crowns.
3. **Should the band warn of a sip that's coming?** With `--seed 83`, press Enter, ↓ and Space. At 1:22
   a flute on B4 is sipped onto her note and spills in that same tick, for 72 crowns, and the band
   there never showed `▓`. The straw and the arrow do warn of it, as README.md says.
4. **Should a replay have the same sips, as well as the same trays?** One spill changes how the guests
   sip at the other trays for the rest of the game. In 66 seeds with an early spill, 1,076 of the other
   2,258 drinks ended on a different note than in a silent game. So a seed can't be learned by heart.
5. **Should `q` quit when the bill has only just appeared?** A `q` that's meant to ask for the bill,
   but comes a tenth of a second after the bell, ends the program. The bill and the seed go with it.
