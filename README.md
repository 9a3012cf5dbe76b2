# The Soprano's Bad Habit

This is a game for the terminal. You're a soprano in the lobby of an opera house, where waiters carry
trays of glasses past you. Each glass rings at its own note, and shatters if you hold that note for
long enough. You have ninety seconds to break the empty ones, which earns you tips, while you spare
the full ones, which cost you dearly. Then the bell rings, and the bill comes.

It needs a terminal of at least 80 by 24 that shows Unicode. It makes no sound and saves nothing.

## Your first glass

Build the game, and start it with seed 1:

    stet build
    tmp/main --seed 1

1. Press Enter to begin. The upper tray has an empty coupe, which is marked `D5`.
2. Within five seconds, press → twice to aim at D5, and then Space to sing.
3. The coupe wobbles, and shatters after about a second. `Brava +11` appears under it, and the top
   right corner says `11 crowns`.
4. Press `q` to ask for the bill. It charges 4 crowns for the coupe, adds a tip of 15, and ends:

       A promising little tinkle.                      Madame takes home       11

5. Press `r` to play the same trays again, Enter to play the next seed, or `q` to quit.

Without `--seed`, the game picks a seed at random, and the bill gives it as the performance's number.
A replay of a seed has the same trays, but a spill can change the later sips.

## How to play

| Key | What it does |
|-|-|
| Space | Starts singing, or stops for breath. Tap it, and don't hold it. |
| ← → | Slides a semitone. If you hold the key, you linger there until it repeats. |
| z x, or Shift and ← → | Swoops four semitones. |
| ↑ ↓ | Sings louder or softer. From soft to loud, the steps are p, mf, f and ff. |
| b | Belts for a fifth of a second, if you have 30% of a full breath to spend on it. |
| p | Pauses, and shows the instructions. |
| q | Asks for the bill early, and then quits. For a second after the bell it does nothing. |

A capital does what its small letter does, so Caps Lock makes no difference.

**Breaking a glass.** Each glass is marked with its note, and with its vibration and its limit, as in
`42/70`. Hold its note, and it wobbles wider and wider until it breaks. Singing louder is quicker, but
it takes more breath and shakes the glasses a semitone away.

**Sparing the drinks.** The scale at the bottom shows empty glasses as `Y` and full ones as `▼`. The
band below them shows where you can linger at your present loudness. A note with `─` is safe, and one
with `~` rings a full glass but can't break it. One with `▓` can break a full glass, so cross it
quickly.

**Sips.** The guests keep sipping. Each sip raises a flute by a semitone, and a coupe or a goblet by a
whole tone. When a straw goes into a drink, `··»` points to its next note. The band only moves with
the sip, so a drink that's already ringing can break at once if it's raised to your note. A glass
that's been drained is fair game, like any other empty one.

**Belts.** A belt rings a held note four times as hard as ff, which is enough to break a still goblet.
Get onto the note first, because while you slide, a belt costs as much but only rings as ff does.
Space cuts it short. The band is drawn as at ff only once the belt has begun, so look for drinks a
semitone away before you press `b`.

**Money.** Admirers tip you for each empty glass, and up to five times as much for a streak of them in
one breath. You pay for every glass that you break, and for a spill you also pay for the drink and the
cleaning. Your score is the tips and the prizes, less those charges. Taking home 1000 crowns is a
success.

**Dares.** Every few seconds the admirers dare you to break one empty glass, which is marked `♥`, and
nothing else. The line above the scale gives its note, the softest loudness that breaks it, and how
many of your seven seconds are left. Any other glass that breaks after the first second loses the
dare. The prize is 40 crowns on top of the tip, and each win raises the next by 20, up to 100. A loss
costs nothing, but puts the next prize back to 40.

## What's proved

The game moves in ticks, 25 to the second. `stet prove` shows that the following holds of its state,
for every seed and whatever you press. What's drawn from that state is only tested.

**A glass breaks only when it should.** It's broken exactly when its vibration is past its limit. The
limit never changes, and a broken glass stays as it is. In each tick, a glass hears your voice just
once, or hears nothing if it's out of view.

**A glass calms down when you leave it.** Until the bell, its vibration falls in every tick in which
you're silent or at least a whole tone away, until there's none left.

**Only a sip changes a glass's note.** It always raises it, a flute by a semitone and the others by a
whole tone.

**Each broken glass is on the bill exactly once, and no other glass is.** Its item has the right kind
and note, counts as a spill exactly if the glass held a drink, and never changes. An empty glass earns
more than it costs, and a spill earns nothing.

**A sweep is safe.** A still glass survives for as long as you keep sliding one way whenever you sing.
You may change your loudness, belt or stop for breath on the way, and the glass may be sipped. The
promise ends once you hold a note, even between two taps of a key, or turn back.

**Your voice never jumps, and singing always costs breath.** In each tick, you either spend breath and
move by at most half a semitone, or keep your pitch in silence and get back at most a fiftieth of your
breath. No glass gains vibration unless you spend breath.

**A glass can't break or be sipped while any of it is off the screen.** The game also waits once it has
noticed that the terminal is behind. Noticing is only tested, and a frame counts as seen once the
system has taken it. So a stalled terminal only holds the game when the buffers on the way are full,
and until then a glass can break unseen. Through tmux or a network, a stall may not hold it at all.

**A dare pays exactly when you've earned it.** You win the prize in the tick when the dared glass
breaks, unless another glass breaks with it after the first second. The dare ends as soon as its glass
breaks, another breaks after that second, or the seven seconds are up, so it can't pay late or twice.
Adding the prize to your purse and your bill is only tested.

**A dare is fair when it's made.** Its glass is whole and empty, and stays in view for all seven
seconds, which fit before the bell. Holding its note at the softest loudness that breaks it would break
no other glass that's in view in that time, going by the notes that they have at the start. A later
sip may still spoil the dare, and it isn't proved that you have the time and the breath to win.

**A belt is short, and you pay for it.** Only `b` starts one. It does so exactly when you have at least
30% of a full breath, and aren't out of breath or belting already. A belt lasts five ticks, unless you
stop for breath, and each costs exactly 6%. A glass only hears a belted note in a tick that you paid
that much for, and in which your pitch didn't move. At other times you sing at the loudness that's
set, for its usual cost.

**Glasses that break together are billed in a fixed order.** The empty flutes come first, then the
empty coupes, the empty goblets and the spills, and a tick with a spill ends your streak. That your
tips and your streak then come out the same wherever the glasses stand is only tested.

**No key gets around these rules.** Whatever key or timer comes during play, at most one tick passes.
If none does, the glasses, the bill, the dares, your pitch and your breath stay as they were. On the
other screens the game stands still, until you start a new one from the bill.

**The band tells the truth about the next tick.** It rates each note by the worst risk to any drink in
view. If you hold that note, `─` adds vibration to none of those drinks, `~` breaks none, and `▓` adds
to at least one. The band doesn't look ahead, though. It changes when you belt or change your loudness,
and when a glass is sipped or passes a doorway, and the old rating promises nothing for that tick.

The ranges of notes, ids and other numbers are checked as the game runs, wherever they aren't proved.
The proofs say nothing about a tick that such a check stops.

## What's only tested

`stet test` checks the rest on examples, on generated keys and on whole simulated games.

- **The screen is tested through the real view.** In two whole games, every seventh frame's glasses,
  straws, marks, hearts, band, meters and header are compared with the game's state. Other tests
  follow a wobble, a sip, a dare's countdown and a belt from start to end.
- **The bill is read as you would read it.** The tests try each kind of glass, dares that were won and
  lost, and scrolling through up to 40 items. One compares a whole game's pages and totals with the
  glasses that broke.
- **The keys are tested on every screen.** That covers what each does, the capitals, and the second
  after the bell in which `q` does nothing.
- **The terminal is tried too small, large, slow and stalled.** A slow one is sent the same screens as
  a quick one.
- **Most of the game's numbers are only tested.** Those are how long a breath lasts, how long a glass
  takes to break, the prices, the tips, the streaks and what's on the trays.
- **A plain model checks the dares after every tick of whole games.** It says when a dare comes, which
  of the fair glasses it names, and how much it's for.
- **A straw warns of every sip in whole games.** Only a single guest's countdown is proved.
- **A seed and the same keys always play the same way.** Fourteen recorded games have to give the same
  sums, which also checks that dares and belts change nothing else for a player who ignores them.
- **Simulated players check the balance, with six games each.** A careful one avoids every spill. Before
  prizes, she averages 557 crowns against a careless one's 112, and with prizes 810 against 625. On
  average she only makes a success if she goes for the dares.

## The code

NOTES.md has the rules that must always hold, which the comments cite by number, and the finer ones
that this page leaves out. The code is in src/, where the rules know nothing about the screen. Start
with tick.stet, which has one tick of the game and its claims, rule by rule.

| Files | What they have |
|-|-|
| pitch, voice | Notes, and the soprano's slides, loudness, belts and breath |
| glass | Ringing, fading, breaking and sipping |
| bill, glassware | Prices and tips, and the glasses together with their bill |
| lobby, catering, guest | Where things are, what's on each tray, and who sips when |
| dare, admirers | When a dare is due, how it ends and what it pays, and which glass it names |
| intermission, trays, tick | One game and her purse, how its trays are laid out, and what happens in a tick |
| rules | What the rules ask of one tick, for the proofs |
| band | How each note on the scale is rated, and the proof of what that promises |
| sweep | The proof that a sweep is safe, which the game doesn't run |
| app | The scenes around a game |
| view, the `_view` files, paint | The keys and the drawing |
| main, drawing | The terminal, and whether it has taken the last frame |

A module's tests are in the .tests file of the same name. These files have no module of their own:

| Files | What they have |
|-|-|
| notes, staging, player | What the tests share: named notes, glasses set in a lobby, and a player at the keyboard |
| belt | Belts played at the keyboard, and a plain version of her breath |
| ties | Glasses that break in the same tick |
| styles | The simulated players, for the next three |
| playtest | The balance of whole games |
| audit, dare_model | Checks of the dares, the bill and the prizes in whole games, and a plain version of the dares |
| recorded | Recorded sums, which notice any change in how a seed plays |
