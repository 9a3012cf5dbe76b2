# The Soprano's Bad Habit

A game for the terminal. Waiters cross the opera lobby with trays of glasses, and you have ninety
seconds to shatter the empty ones with your voice while sparing the full ones. Then the bill comes.

    stet build
    tmp/main
    tmp/main --seed 7    # the same trays every time

It needs a terminal of at least 80 by 24 that shows Unicode. It makes no sound and saves nothing.

A replay of a seed has the same trays, but a spill can change the later sips.

The game waits for a terminal that stalls, but a frame counts as seen once the system has taken it.
Through tmux or a network, a stall may not hold the game at all.

## Playing

| Key | What it does |
|-|-|
| Space | Starts singing, or stops for breath. Tap it, and don't hold it. |
| ← → | Slides a semitone. If you hold it, she lingers there until the key repeats. |
| z x, or Shift and ← → | Swoops four semitones |
| ↑ ↓ | Sings louder or softer |
| b | Belts for a fifth of a second, if she has 30% of her breath to spend on it |
| p | Pauses, and shows the instructions |
| q | Asks for the bill early, and then quits. For a second after the bell it does nothing. |

A capital does what its small letter does, so Caps Lock makes no difference.

Each glass is marked with its note, and with its vibration and limit, as in `42/70`. Hold its note
and it wobbles wider and wider until it breaks. Louder is quicker, but it takes more breath and
shakes the glasses a semitone away.

A belt rings a held note four times as hard as ff, which is enough to break a still goblet. Get onto
the note first: while she slides, a belt costs as much but only rings as ff does. Space cuts it
short. The band is drawn as at ff once the belt has begun, so before you press `b`, look for drinks
a semitone away.

The scale at the bottom shows empty glasses as `Y` and full ones as `▼`. Its band shows where you
can linger at your present loudness: `─` is safe, `~` rings a full glass but can't break it, and `▓`
can break one, so cross it quickly. When a guest's straw goes into a drink, `··»` points to the note
that the sip will raise it to. The band only moves with the sip, so a drink that's already ringing
can break at once if it's raised to your note. A glass that's been drained is fair game.

Admirers tip you for each empty glass, and up to five times as much for several in one breath. A
spill costs you the glass, the drink and the cleaning. Taking home 1000 crowns is a success. When
glasses break together, the empty ones count first, from the thinnest, and then any spills.

Every few seconds they also dare you to break one empty glass, which is marked `♥`, and nothing else.
The line above the scale gives its note, the softest loudness that breaks it, and how many of your
seven seconds are left. Any other glass that breaks after the first second loses the dare. The prize
is 40 crowns on top of the tip, and each win raises the next by 20, up to 100. A loss costs nothing,
but puts the next back to 40. A dare only names a glass that could be broken alone, counting those
that will come in before your time is up, though a later sip may still spoil the dare.

## What's proved

The numbers are those of the rules in NOTES.md. A tick is a 25th of a second.

1. A glass is broken exactly when its stored vibration is past its limit, and then it stays as it
   is. Its limit never changes. In each tick of the game it hears exactly one tick of her voice, or
   of silence if it's out of view.
2. Until the bell, an unbroken glass's vibration falls at every tick in which she's silent or at
   least a whole tone away, until there's none left.
3. A sip raises a flute by a semitone and the others by a whole tone, and nothing else in a tick
   changes a glass's note.
4. Each broken glass has exactly one item on the stored bill, and no other glass has any. The item
   has that glass's kind and note, is a spill exactly if the glass held a drink, and never changes.
   An empty glass earns more than it costs, and a spill earns nothing.
5. A still glass survives for as long as she keeps sliding one way whenever she sings. That holds
   from any point in a game, even if she changes loudness, belts, stops for breath, or chases a
   glass that's sipped on the way. It ends once she holds a note, even between two keys, or turns
   back.
6. In each tick of the game, she either spends breath and moves at most half a semitone, or is
   silent, keeps her pitch and gets back at most a fiftieth of her breath. No glass gains vibration
   unless she spends breath.
7. A glass can't break or be sipped while any of it is outside the lobby's 80 columns. The game waits
   once it has noticed that the terminal is behind. Noticing is only tested, and takes until the
   buffers on the way are full, so a glass can still break unseen in a stall. Through tmux or a
   network, they may never fill.
8. Her winnings rise by the open dare's prize in the tick when its glass breaks, unless another breaks
   with it after the first 25 ticks. No other tick changes them. The dare closes exactly when its
   glass breaks, another breaks after those 25 ticks, or its 175th tick ends, so it can't pay late
   or twice. Adding the winnings to her purse and the bill is only tested.
9. When a dare is made, its glass is whole and empty, and is in view then and in each of the next 175
   ticks, which all fit by the bell. At the softest loudness that breaks it, its note is `▓` for no
   other whole glass that's in view then or in any of those ticks, going by the notes that they have
   then. That she has the time and the breath to win isn't proved, and a later sip may spoil it.
10. A belt starts with 5 ticks, and nothing adds to them. Each tick uses one and costs exactly 6% of
    a full breath, unless she has stopped for breath. She can start one exactly when she has at least
    30%, and isn't out of breath or belting. A glass only hears a belted note in a tick that she paid
    6% for, and in which her pitch didn't move.
    Only `b` or `B` starts a belt, and outside one she's heard at the loudness that's set, for its
    usual cost. That belts change nothing else is only tested.
11. The glasses that break in one tick are billed in this order: empty flutes, empty coupes, empty
    goblets, spills. A tick with a spill ends with no streak. That the tips and the streak then come
    out the same wherever the glasses stand is only tested, on shuffled ties.

**The keys.** Whatever key or timer comes during play, at most one tick passes. If none does, the
glasses, the bill, the dares, her pitch and her breath stay as they were. If one does, she slides or
breathes once, each glass in view hears her once, and rules 8 and 9 hold. Rule 10 holds either way.
On the other screens the game stands still, until a new one is started from the bill.

**The band.** A note's rating is the worst risk to any drink in view, at ff if she's belting. If she
holds that note for the next tick, `─` adds vibration to none of those drinks, `~` breaks none, and
`▓` adds to at least one. The band doesn't look ahead: it changes when she belts or changes loudness,
and when a glass is sipped or passes a doorway. The old rating promises nothing for that tick.

## What's only tested

The proofs stop at the game's state. All that's drawn from it is tested, through the real view:

- Each glass's note, vibration, limit, color and straw, the scale's marks, arrows and band, the
  meters and the header are compared with the state in every seventh frame of two whole games.
- The wobbles, in the lobby and on the scale, are followed up and down for each kind of glass. Each
  kind's sips are followed from the arrow to the glass's new mark.
- The bill's lines are tried for each kind of glass, empty and spilled, and its scrolling keys on
  bills of up to 40 items. A whole game's pages and totals are compared with the glasses that broke.
- A dare's hearts are compared with the state in two whole games, and the wobble on the scale is tried
  with every kind of glass on the same note. Its line is followed tick by tick through a countdown,
  and read after each way of ending. The bill is tried with dares won and lost.
- A belt's word, band, singer and loudness meter are read in each of its ticks, and after it.
- The game waits on a terminal that's too small, and is shown whole on a large one. Through the real
  event loop, a slow or stalled terminal is sent the same screens as a quick one.

These are only tested too:

- Which key works which control, and how long a breath lasts. A plain model follows her breath
  through generated keys. Every capital is compared with its small letter, on every screen.
- That `q` does nothing for a second after the bell, through generated keys, waits and resizes.
- How much vibration a tick of her voice adds, belted or not, and so how long a glass takes to break.
- The prices, the tips and the streaks, and what's on the trays.
- When a dare comes, which of the fair glasses it names, and how much it's for. A plain model checks
  these after every tick of whole games.
- That dares and belts change nothing else. Six games that ignore both, and three of random keys that
  never belt, give their recorded totals.
- Rule 12. In five recorded games, two sums of the glasses that break and their ticks stay the same.
- That a straw warns of every sip in a game. Only a single guest's countdown is proved.
- In whole simulated games, a careful player can avoid every spill, and does far better than a
  careless one. On average she only makes a success if she goes for the dares.

## What's checked at run time

The ranges of notes, ids and other numbers are checked as the game runs, wherever they aren't proved.
The proofs say nothing about a tick that such a check stops.

## The code

In src/, the rules know nothing about the screen:

| Files | What they have |
|-|-|
| pitch, voice | Notes, and the soprano's slides, loudness, belts and breath |
| glass | Ringing, fading, breaking and sipping |
| bill, glassware | Prices and tips, and the glasses together with their bill |
| lobby, catering, guest | Where things are, what's on each tray, and who sips when |
| dare, admirers | When a dare is due, how it ends and what it pays, and which glass it names |
| intermission, trays, tick | One game, how its trays are laid out, and what happens in a tick |
| rules | What the rules in NOTES.md ask of one tick, for the proofs |
| app | The scenes around a game |
| view, the `_view` files, paint | The keys and the drawing |
| drawing | Whether the terminal has taken the last frame |
| band | How each note on the scale is rated, and the proof of what that promises |
| sweep | The proof of rule 5, which the game doesn't run |
| notes.tests, staging.tests, player.tests | The notes, the scenes and the player that the tests share |
| belt.tests | Belts played at the keyboard, and a plain version of her breath |
| ties.tests | Glasses that break in the same tick |
| dare_model.tests | A plain version of the dares |
| styles.tests | Simulated players, for the three files below |
| playtest.tests | The balance of whole games |
| audit.tests | The dares, the bill and the prizes of whole games |
| recorded.tests | Recorded sums, which notice any change in how a seed plays |
