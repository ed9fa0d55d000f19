# Notes

## Rules that must always hold
1. Nobody takes a block until all the blocks that it holds up are gone.
2. A bounty is paid once at most, and only to someone else, for clearing its blocks.
3. A bounty's money is set aside when it's offered, and no coin appears or vanishes on the way.
4. The pit shown at the end obeys the same slope rule, and no such pit is worth more.
5. Nobody sees buried ground during a game, except in their own drill samples.
6. Only the player whose turn it is can move, and a refused move changes nothing, even one that's
   refused as too late.
7. Nobody can hold up a game by stalling or walking away. A person who stops playing makes another
   connected person wait out two of their turns in a row at most, unless they rejoin or are cut off.
   Nobody who moves in time loses their seat for missing turns.
8. A computer player never cheats. In two games that differ only in ground hidden from its seat, and
   in where the others drilled, it makes the same move.
9. A computer player's samples are as private as a person's. Only its moves can give them away.
10. A computer player never holds up a game: its move is always legal, and it never takes anyone
    else's turn.
11. A price lists just what the slope rule demands. Taken in its order, each block is a ledge when it
    comes up, and none could be left out.
12. Asking a price changes nothing: not the turn, the clock, the hill or anyone's cash.
13. A price's real net is never below the one shown, and equals it when no block is unseen. The line
    gives away nothing that's hidden from the asker.

## Other rules that a player would notice
- The server is for friends, and not for the open Internet. Anyone who knows a site's name can join it
  until it starts. Nothing is saved, so no game outlives the server.
- Turns go in the order of joining or being hired. A crew can't remove a person.
- A game ends after its last turn, or when no block is left.
- A command that takes arguments, given too few or too many, is shown its form. `start`, `look`,
  `leave`, `help` or `quit` with more words after it is told that it isn't a command.
- A site's or a player's name is 1 to 16 letters and digits. Case never matters.
- There's no passing. Haulage can put a player in debt, but a bounty can't.
- A bounty may name any blocks that are still there, in reach or not, and several may name the same
  block. It can't be withdrawn. Whoever takes the last of its blocks gets all of it.
- A price lists each block once, the highest level first and each level from left to right. Its net
  ignores bounties, the wheel's reach and the turns left. Only the asker hears it, with no board.
- If any word of a `price` is refused, nothing is priced. As in an offer, a missing or misspelled block
  is refused first, even outside a game. Asking has no limit but the connection's pace.
- Nothing lies beyond the first and last columns, so a block there holds up only two.
- No ore is on the surface at the start. No two players drill the same column, and each strikes some ore.
- Players who tie for the most cash share the win. The best pit digs nothing that gains nothing. It
  ignores the turns and the wheel's reach, so on a rare hill, such as seed 81618, no crew can match it.
- The foreman takes the most valuable single block in reach, on the absent player's account. A tie
  goes to the leftmost.
- Leaving or rejoining never adds time to a turn. Clocks are checked once a second, so a turn can run
  up to a second over.
- A player who is cut off is waited for until a turn of theirs runs out when they've been away for at
  least a turn's time. After that, or after `leave`, the foreman moves for them at once until they
  rejoin. Before the start, being cut off gives up the seat.
- Turns that a player misses with nobody else connected still count toward two in a row.
- A second missed turn costs the seat even when the game then ends, so that player doesn't see the
  results, like anyone else who is away at the end.
- Being too late goes with the seat, so rejoining doesn't end it. A malformed move gets its usual
  refusal, and so does a connection that has lost its seat, or whose game has ended.
- A site closes when its game ends or no person is left to wait for, whatever computer players it has.
  Its keys then stop working, so a player who is away at the end doesn't see the results.
- Rejoining takes the seat from any connection that still has it. Keys travel in plain text.
- A connection is closed for a wrong key, a line over 1,024 bytes, an hour's silence, two minutes'
  silence in the middle of a line, 64 KB of output that it hasn't taken, or a minute in which nothing
  can be sent to it. A typo doesn't close it.
- After a burst of 50 lines, blank or not, a connection is slowed to five a second. A move waits behind
  its connection's earlier lines.
- After a burst of 30, a site takes one `join` or `hire` a second, and each seat one `rejoin` a
  second. Any more are refused, and the connection stays open.
- The server holds 2,000 connections and 2,000 sites. A new site past that replaces the deserted game
  with the fewest turns played. A new connection past that replaces one that hasn't sent a line yet,
  usually after five seconds, or else is turned away, even with a good key. Once the server is three
  quarters full, one Internet address can't add to its connections if it has half of the 2,000.

### Computer players
- Before the start, anyone at a site may hire one, or fire one, whoever hired it. A hire is refused as
  a join would be. When one is fired, later seats move up.
- `fire` with any one word that isn't a computer player's name is told so, even if it's no valid name.
- One person and one computer player are enough to start.
- A list of the crew or the order gives the grade, as in `rex (rookie)`. Elsewhere the name stands alone.
- It has a stake and three samples, and can win. It has no key, and never needs the foreman.
- It moves as soon as its turn comes. Boards are sent only when a person's turn comes, and that turn
  gets its full time. Even with three veterans to follow, a move is answered within a tenth of a second.
- A rookie never offers. It takes the bite that gains most right now, counting other players' bounties,
  and valuing a block that it can't see as the dirt that the shading shows. Ties go to fewer blocks,
  then the leftmost first block, then the leftmost second.
- A veteran always makes the same move in the same position. On seeds 1 to 100, taking each seat in
  turn against rookies, it has to win outright 75% of two-player games, 45% of three-player games and
  35% of four-player games, and have a bounty of its own collected in a quarter of all those games.
