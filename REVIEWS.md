# Reviews

## 2027-01-08, at ceacd8c
**No bug was found.** All of this was tried on the built server, over TCP.

- **Whole games.** 600 games on 200 seeds, with two to four people, rookies and veterans, were followed
  by a separate model of the rules. It agreed on all 21,595 moves, 1,496 collected bounties and 14,290
  prices, and on each board, each rookie's choice, the cash and the winners. Six games emptied the hill.
  Each best pit was the one that a minimum cut gives.
- **Odd lines.** Upper case, tabs, CR LF, escape codes, bytes that aren't UTF-8, an HTTP request, a block
  named twice, bounties of 0, -1 and 2^63 - 1, lines at and over 1,024 bytes, and a line half typed as
  another player moves.
- **Coming and going.** Leaving on one's turn, being cut off on a real clock, two callers with one key at
  once, a wrong key, two minutes' silence, a shutdown and a restart.
- **Load.** 2,100 abandoned games, and then 1,998 live ones with three veterans each. Each of those sent a
  1,022-byte `price` and a move at once, and all were answered in 1.2 s.
- **Not tried:** an hour's silence, a client that stops reading, and the limit on one Internet address.

### For the owner to decide
None of these breaks a written rule, but each could hurt a player.

1. **A price can mislead, with nothing in the line to say that it's a guess.** This is NOTES.md's open
   question. With `--seed 7` and a crew of ann and bob, bob's `price c5` gets
   `Price: 7 blocks, net -8: c7 d7 e7 b6 c6 d6 c5`. Those blocks come to +8, as ann is told. The true net
   would give away buried ore, so the choice is whether the line should say that some blocks are hidden.
2. **A move that comes too late is played on the next turn.** This happens when only computer players or
   the foreman move in between. With `--seed 7 --turn-seconds 2`, ann plays rex, a rookie, and is still
   typing `dig f7` when turn 1 runs out. The foreman digs e7 and rex c7. Her line is then played as turn 3,
   on a board that she hasn't read. A late `offer 10 h8` sets her coins aside in the same way.
3. **Asking many prices at once can cost a turn.** The ticket lets players ask "as often as they like",
   but a move waits behind them in the connection's pace. With `--turn-seconds 2`, 70 pasted prices and a
   `dig` lost the turn to the foreman. On the default clock, that would take about 650 lines.

The ticket for computer players settled these, and they're still so:
- A stranger who knows a site's name can join and start it, which shuts out the friends who were coming.
  One person can also take two seats, and see six samples.
- A stranger who abandoned 2,100 games, in 0.8 s, pushed out the game of a player who had just been cut
  off. Her key no longer worked, though she had nearly all of her 120 s left.
- A player who is cut off before the last move never sees the results, even if she won.
- Seed 81618's best pit has 74 blocks, and 36 turns can take only 72. The crew is still told that it
  "could have dug" that pit.

### What's called proved
Two slips were made in a scratch copy. Each left all 219 claims proved, and the tests caught each:
a hang-up that also marks another player as cut off, and a `price` that also gives up the asker's seat.
So who counts as cut off, and what the hall does with a command, are only tested.

## 2027-01-08, at 324a33a
**No bug was found.** This review looked where the one above didn't, on the built server, over TCP and
in real time.

- **Silence.** Connections were closed after an hour, at no site, in a crew and in a game, and after two
  minutes in the middle of a line. Messages from the server put off neither.
- **A client that stops reading** was dropped after a minute in which nothing could be sent to it. Its
  key took the seat back, both while the old connection was stuck and after it was dropped.
- **Crews and seats.** Six connections at a time made 108,000 random joins, hires, firings, starts, digs,
  leaves, hang-ups and rejoins at two sites. A separate model agreed on who heard what, whose turn it was
  and when a site closed. That covered 713 games, 40 of them to the end, and 3,381 rejoins. Nobody was
  shown another seat's samples.
- **A full server.** With 2,000 connections, newcomers replaced only the two that hadn't sent a whole
  line, and the next was turned away. With 2,000 sites, a new one replaced the deserted game with fewer
  turns. A shutdown then said goodbye to all 2,000 in 0.1 s.
- **Long use.** Four connections played 374 games in a row, with bounties on the whole hill, and the
  server stayed under 4 MB. With such bounties and three veterans to follow, the slowest of 1,800 moves
  was answered in 2.4 ms.
- **Broken input.** A move cut short by a hang-up or a reset is never played, and a whole one is. Also
  tried: piped commands, lines after `quit`, moves still queued when a seat is taken over, first lines
  that resemble HTTP or telnet, a server paused for four turns' time, extreme seeds, bad options, a busy
  port and README.md's example.
- **Not tried:** the limit on one Internet address, which doesn't apply to loopback, and guessing hidden
  ground from other players' moves or from how long a reply takes.

### For the owner to decide
None of these breaks a written rule. The questions in the review above are still open too.

1. **A player who walks away but stays connected is waited for on every turn.** With
   `--seed 7 --turn-seconds 2`, bob typed nothing after joining, and ann waited out all 18 of his turns. On
   the default clock that's 36 minutes, where a player who is cut off is given up on after a turn or two.
   Nor can the crew remove such a player before the start.
2. **With `--seed`, a player can see the whole hill during a game.** On turn 1 against ann, bob opened a
   second connection and played a rookie at another site. Its results showed all of the ore in their own
   game, and a script got them in under a second. README.md says that `--seed` is for practice, but not
   that it undoes the secret samples.
3. **An incomplete `rejoin` is called an unknown command.** `rejoin SITE` and `rejoin KEY` each get
   `No: that isn't a command. Type help for a list.`, perhaps while the player's clock runs. `join`,
   `hire`, `fire`, `dig`, `offer` and `price` each show how to type them.
4. **A full server turns away a player with a good key.** If the server still thinks that her old
   connection is alive, that one keeps its place among the 2,000, and her new one gets
   `Goodbye: the server is full.`
