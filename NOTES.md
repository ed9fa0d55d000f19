# Notes

## Open questions
SPEC.md is a short brief. These are the readings that the program takes.
- **Does "the pit they could have dug" count the turns and the wheel's reach?** No. It is the best
  of all pits that obey the slope rule, as the brief's last rule says, so a crew can't always match it.
  That's rare. Of seeds 0 to 199,999, nine have a best pit that the turns or the reach rule out, such
  as 81618, whose pit has 74 blocks. Eight more have one of under 18 blocks, which is fewer than two or
  three players have to dig. The alternative is to search each new hill, and deal again if so.
- **Who earns a bounty on several blocks?** Whoever takes the last of them gets all of it, since a
  bounty is paid once. If that is its sponsor, the money just goes back.
- **Which blocks does a block hold up?** The hill is a cross-section, so three: the one above it, and
  the one on each side of that.
- **When does a game end?** After a fixed number of turns, or when no block is left.
- **Do games outlive the server?** No. Nothing is saved.
- **Should the results be kept for a player who is away at the end?** They aren't. Keeping them would
  mean holding finished sites, and their keys, for a while.
- **Is the server meant for the open Internet?** It takes its players to be mostly friendly. A stranger
  who guesses a site's name can join it and start it, and keys travel in plain text. Someone who
  abandons 2,000 games, which takes seconds, can push out a game whose players are all cut off. The
  alternatives are invitations, TLS, and a limit on each address's sites.

## Rules that must always hold
1. Nobody takes a block until all the blocks that it holds up are gone.
2. A bounty is paid once at most, and only to someone else, for clearing its blocks.
3. A bounty's money is set aside when it's offered, and no coin appears or vanishes on the way.
4. The pit shown at the end obeys the same slope rule, and no such pit is worth more.
5. Nobody sees buried ground during a game, except in their own drill samples.
6. Only the player whose turn it is can move, and a refused move changes nothing.
7. Nobody can hold up a game by stalling or walking away.

## Other rules that a player would notice
- Turns go in the order of joining. Anyone who knows a site's name can join it until it starts.
- A site's or a player's name is 1 to 16 letters and digits. Case never matters.
- There's no passing. Haulage can put a player in debt, but a bounty can't.
- A bounty may name any blocks that are still there, in reach or not, and several may name the same
  block. It can't be withdrawn.
- Nothing lies beyond the first and last columns, so a block there holds up only two.
- No ore is on the surface at the start. No two players drill the same column, and each strikes some ore.
- Players who tie for the most cash share the win. The best pit digs nothing that gains nothing.
- The foreman takes the most valuable single block in reach, on the absent player's account. A tie
  goes to the leftmost.
- Leaving or rejoining never adds time to a turn. Clocks are checked once a second, so a turn can run
  up to a second over.
- A player who is cut off is waited for until a turn of theirs runs out when they've been away for at
  least a turn's time. After that, or after `leave`, the foreman moves for them at once until they
  rejoin. Before the start, being cut off gives up the seat.
- A site closes when its game ends or nobody is left to wait for. Its keys then stop working, so a
  player who is away at the end doesn't see the results.
- Rejoining takes the seat from any connection that still has it. Keys travel in plain text.
- A connection is closed for a wrong key, a line over 1,024 bytes, an hour's silence, two minutes'
  silence in the middle of a line, 64 KB of output that it hasn't taken, or a minute in which nothing
  can be sent to it. A typo doesn't close it.
- After a burst of 50 lines, blank or not, a connection is slowed to five a second.
- After a burst of 30, a site takes one `join` a second, and each seat one `rejoin` a second. Any more
  are refused, and the connection stays open.
- The server holds 2,000 connections and 2,000 sites. A new site past that replaces the deserted game
  with the fewest turns played. A new connection past that replaces one that hasn't sent a line yet,
  usually after five seconds, or else is turned away. Once the server is three quarters full, one
  Internet address can't add to its connections if it has half of the 2,000.
