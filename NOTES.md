# Notes

## Open questions
SPEC.md is a short brief. These are the readings that the game takes, for the owner to overrule.

- **Who chooses the glasses?** The player does. Every empty glass is fair game, and a glass with any
  drink left in it counts as full.
- **Can she change pitch in silence?** No, or she would never have to cross a note. She can aim while
  she breathes, but each phrase begins where the last one ended.
- **Are the empty glasses billed too?** Yes, since every broken glass is. Admirers tip more for an
  empty one than it costs, so the score is the tips less the charges.

## Rules that must always hold
1. A glass breaks only when its stored vibration passes the limit that's marked on it.
2. When my voice moves away from a glass, or stops, its vibration fades.
3. A sip always raises a glass's pitch.
4. Every glass that I broke is on the bill exactly once, and no other glass is.
5. If I sweep past a still glass without stopping, it survives, however loud I am.
6. My voice slides and never jumps, and I can't sing without spending breath.
7. I'm never charged for a glass that I couldn't see.
