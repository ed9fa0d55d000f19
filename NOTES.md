# Notes

## Open questions
SPEC.md is a short brief. These are the readings that the program takes.
- **Does "the pit they could have dug" count the turns and the wheel's reach?** No. It is the best
  of all pits that obey the slope rule, as the brief's last rule says, so a crew can't always match it.
- **Who earns a bounty on several blocks?** Whoever takes the last of them gets all of it, since a
  bounty is paid once. If that is its sponsor, the money just goes back.
- **Which blocks does a block hold up?** The hill is a cross-section, so three: the one above it, and
  the one on each side of that.
- **When does a game end?** After a fixed number of turns, or when no block is left.
- **Do games outlive the server?** No. Nothing is saved.

## Rules that must always hold
1. Nobody takes a block until all the blocks that it holds up are gone.
2. A bounty is paid once at most, and only to someone else, for clearing its blocks.
3. A bounty's money is set aside when it's offered, and no coin appears or vanishes on the way.
4. The pit shown at the end obeys the same slope rule, and no such pit is worth more.
5. Nobody sees buried ground during a game, except in their own drill samples.
6. Only the player whose turn it is can move, and a refused move changes nothing.
7. Nobody can hold up a game by stalling or walking away.
