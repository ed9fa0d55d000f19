# Notes

## Rules that must always hold
1. Nobody takes a block until all the blocks that it holds up are gone.
2. A bounty's money is set aside when it's offered. It's paid once at most, and only to someone else,
   for clearing its blocks. No coin appears or vanishes on the way.
3. The pit shown at the end obeys the same slope rule, and no such pit is worth more.
4. Nobody sees buried ground during a game, except in their own drill samples. A price gives away
   nothing that's hidden from the asker, and only a computer player's moves can give its samples away.
5. Only the player whose turn it is can move, whether a person or a computer player. A refused move
   changes nothing, even one that's refused as too late.
6. Nobody can hold up a game. A computer player's move is always legal. A person who stalls or walks
   away makes another connected person wait out two of their turns in a row at most, unless they rejoin
   or are cut off. Nobody who moves in time loses their seat for missing turns.
7. A computer player never cheats. In two games that differ only in ground hidden from its seat, and
   in where the others drilled, it makes the same move.
8. A price lists just what the slope rule demands. Taken in its order, each block is a ledge when it
   comes up, and none could be left out. The real net is never below the one shown, and equals it when
   no block is unseen.
9. Asking a price changes nothing: not the turn, the clock, the hill or anyone's cash.

## Other rules that a player would notice
### Sites and commands
- The server is for friends, and not for the open Internet. Anyone who knows a site's name can join it
  until it starts, and keys travel in plain text. Nothing is saved, so no game outlives the server.
- A site's or a player's name is 1 to 16 letters and digits. Case never matters.
- Turns go in the order of joining or being hired. A crew can't remove a person.
- A command that takes arguments, given too few or too many, is shown its form. `start`, `look`,
  `leave`, `help` or `quit` with more words after it is told that it isn't a command.
- A move or a `price` that's malformed, as with a missing or misspelled block, is refused for that
  first, even outside a game. If any word of a `price` is refused, nothing is priced.
- A connection that has a seat can't join or rejoin, whatever key it gives. One that has lost its seat,
  or whose game has ended, is told to join a site first, and never that its move is too late.

### The game
- No ore is on the surface at the start. No two players drill the same column, and each strikes some ore.
- Nothing lies beyond the first and last columns, so a block there holds up only two.
- There's no passing. Haulage can put a player in debt, but a bounty can't.
- A bounty may name any blocks that are still there, in reach or not, and several may name the same
  block. It can't be withdrawn.
- A price's net ignores bounties, the wheel's reach and the turns left. No board comes with it, and
  asking has no limit but the connection's pace.
- A game ends early if no block is left. Players who tie for the most cash share the win.

### Computer players
- Anyone at a site may hire one, or fire one, whoever hired it. A hire is refused as a join would be.
  When one is fired, later seats move up.
- `fire` with any one word that isn't a computer player's name is told so, even if it's no valid name.
- A list of the crew or the order gives the grade, as in `rex (rookie)`. Elsewhere the name stands alone.
- A computer player can win. It has no key.
- Boards are sent only when a person's turn comes, and that turn gets its full time. Even with three
  veterans to follow, a move is answered within a tenth of a second.
- A rookie counts only other players' bounties, and values a block that it can't see as the dirt that
  the shading shows. Ties go to fewer blocks, then the leftmost first block, then the leftmost second.
- A veteran always makes the same move in the same position. It has to have a bounty of its own
  collected in a quarter of the games in README.md's table.

### Limits
- A connection is closed for a wrong key, a line over 1,024 bytes, an hour's silence, two minutes'
  silence in the middle of a line, 64 KB of output that it hasn't taken, or a minute in which nothing
  can be sent to it. A typo doesn't close it.
- After a burst of 50 lines, blank or not, a connection is slowed to five a second. A move waits behind
  its connection's earlier lines.
- After a burst of 30, a site takes one `join` or `hire` a second, and each seat one `rejoin` a
  second. Any more are refused, and the connection stays open.
- The server holds 2,000 connections and 2,000 sites. A new site past that replaces the deserted game
  with the fewest turns played. A new connection past that replaces one that hasn't sent a line yet,
  usually after five seconds, or else is turned away, even with a good key. Once the server is three
  quarters full, one Internet address can't add to its connections if it has half of the 2,000.
