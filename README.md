# The Soprano's Bad Habit

A game for the terminal. Waiters cross the opera lobby with trays of glasses, and you have ninety
seconds to shatter the empty ones with your voice while sparing the full ones. Then the bill comes.

    stet build
    tmp/main
    tmp/main --seed 7    # the same trays every time

It needs a terminal of at least 80 by 24 that shows Unicode. It makes no sound and saves nothing.

## Playing

| Key | What it does |
|-|-|
| Space | Starts singing, or stops for breath. Tap it, and don't hold it. |
| ← → | Slides a semitone |
| z x, or Shift and ← → | Swoops four semitones |
| ↑ ↓ | Sings louder or softer |
| p | Pauses, and shows the instructions |
| q | Asks for the bill early, and then quits |

Each glass is marked with its note, and with its vibration and limit, as in `42/70`. Hold its note
and it wobbles wider and wider until it breaks. Louder is quicker, but it takes more breath and
shakes the glasses a semitone away.

The scale at the bottom shows empty glasses as `Y` and full ones as `▼`. Its band shows where you
can linger at your present loudness: `─` is safe, `~` rings a full glass but can't break it, and `▓`
will break one, so cross it quickly. When a guest's straw goes into a drink, `··»` points to the note
that the sip will raise it to. A glass that's been drained is fair game.

Admirers tip you for each empty glass, and up to five times as much for several in one breath. A
spill costs you the glass, the drink and the cleaning. Taking home 450 crowns is a success.

## What's proved

- A glass is broken exactly when its stored vibration is past its limit.
- Until the bell, an unbroken glass's vibration falls at every tick in which she's silent or at least
  a whole tone away, until there's none left.
- A sip always raises a glass's note, and nothing else in a tick changes it.
- Each broken glass has exactly one item on the bill, and no other glass has any. The item has that
  glass's kind and note, and is a spill only if the glass held a drink.
- An empty glass earns more than it costs, and a spill earns nothing.
- A glass can't break while any of it is outside the lobby's 80 columns.
- Her pitch moves at most half a semitone in a tick, and never in silence. Singing always uses breath.
- A sound that's rated harmless to a glass can't break it, however long it's held, unless a sip
  retunes the glass. One that's rated dangerous adds vibration at every tick.

## What's only tested

- A still glass survives a sweep across its note. That's tried for each kind of glass, loudness and
  direction, on every note but the two ends.
- Everything on the screen, including the band that combines those ratings, the bill's lines and its
  totals. So are the keys, the trays' contents and the guests' timing.
- In whole simulated games, a careful player can avoid every spill, and does far better than a
  careless one.

The ranges of notes and ids are checked at run time wherever they aren't proved.

## The code

In src/, the rules know nothing about the screen:

| Files | What they have |
|-|-|
| pitch, voice | Notes, and the soprano's slides, loudness and breath |
| glass | Ringing, fading, breaking and sipping |
| bill, glassware | Prices and tips, and the glasses together with their bill |
| lobby, catering, guest | Where things are, what's on each tray, and who sips when |
| intermission, app | One game, and the scenes around it |
| view, the `_view` files, paint | The keys and the drawing |
| playtest.tests | Whole games, which check the balance after a change to the numbers |
