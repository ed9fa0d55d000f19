# Who Digs the Dirt

A drafting game for two to four players, served over TCP. You share one digging wheel and one hill.
Ore pays and dirt costs, and whoever clears the dirt may be handing the ore to the next player.

    stet build
    tmp/main --listen 127.0.0.1:7000

Each player connects with a line client, such as `nc 127.0.0.1 7000`, and types `join quarry ann`
with the same site name and a name of their own. Then any of them types `start`. Many sites can
play at once. On your own, type `join quarry ann`, `hire rex rookie` and `start`.

`--turn-seconds N` sets the turn clock, from 1 to 600 (120 by default). `--seed N` deals the same
hill in every game, for practice. **With `--seed` the ore is no secret:** anyone can learn the whole
hill by finishing another game, even while yours is going on.

## How to play
Everyone starts with 20 coins, and the richest after 36 turns wins. This is ann's screen with
`--seed 7` and a crew of ann, bob and cy, after she has typed `offer 4 h8 h7`:

    Turn 2 of 36, 120s left
                                     <@@>
    8                                     [-1]*
    7             -1   -1  [-1] [-1]  -1  ....* -1
    6        -1  .... .... .... .... .... :::: (Cu)  -1
    5   -1  .... :::: :::: :::: :::: :::: :::: (Cu) ....  -1  [-1]  -1
    4  (-1) :::: :::: :::: :::: :::: :::: #### (-2) :::: (Cu) .... ....
    3  (-2) :::: #### #### #### #### #### #### (-3) :::: (-2) :::: ::::
    2  (-2) #### #### #### #### #### #### #### (Au) #### (-2) :::: ::::
    1  (-3) #### #### #### #### #### #### #### (-3) #### (-3) #### ####
        a    b    c    d    e    f    g    h    i    j    k    l    m
    [In reach]: e7 f7 h8 l5   (Your samples): a i k
    Cash: ann 16, bob 20, cy 20
    Open: ann's bounty of 4 on h8 h7
    Waiting for bob.

- **Values.** Soil `....` is -1, clay `::::` -2 and rock `####` -3. Any shaded block may turn out to
  be copper `Cu` (+8), silver `Ag` (+14) or gold `Au` (+24).
- **Samples.** Everyone sees the top block of each column. Only you see the three columns that you
  drilled, in `( )`.
- **The slope rule.** A block holds up the one above it and the one on each side of that. Once all
  three are gone it's a *ledge*, and can be taken.
- **The wheel** `<@@>` reaches the ledge under it and the nearest two on each side, shown in `[ ]`.
  It stays where it last dug.

| Type | To |
|-|-|
| `dig h8` | take a ledge that's in reach |
| `dig h8 h7` | take it, and then a block that touches it by a side or a corner and is a ledge by then |
| `offer 4 h8 h7` | spend your turn setting aside 4 coins for whoever takes the last of those blocks (`*`). They come back if that's you, or nobody. On your next turn you have to dig |
| `price i6`, `price i6 k4` | list those blocks and all that have to go before them, with their net. Ask on anyone's turn: it costs nothing, and only you hear the answer |
| `hire rex rookie`, `hire vi veteran` | give the next seat to a computer player, before the start |
| `fire rex` | free its seat again, before the start |
| `look`, `help` | see the board or the rules again |
| `leave`, `quit` | give up your seat, and with `quit` hang up too |
| `rejoin SITE KEY` | get your seat back, with the key that you were given at the start |

Here ann's `price i6` gets `Price: 4 blocks (1 unseen), net +5 or more: h8 h7 i7 i6`. A block that you
can't see counts as the dirt that its shading shows, which is the least it can be worth. So bob is
told `(2 unseen), net -4 or more` for the same blocks. With none unseen the net is exact, as in
`Price: 1 block, net -1: h8`.

If bob types `dig l5` and cy takes the bounty with `dig h8 h7`, ann has `dig i7 i6`, and the copper
that only she knew of. At the end the server lays the hill open, and shows the pit that you dug and
the most profitable one that you could have dug together.

If your time runs out or you leave, a foreman digs for you.

If it runs out on two or more of your turns in a row, and another person at the site is connected,
you give up your seat as if you'd typed `leave`, and are told how to `rejoin`. Only an accepted move
or a rejoin starts the count again.

Nobody can tell which turn a line was meant for. So for five seconds after the foreman takes a turn
whose time ran out, or half a turn's time if that's less, a dig or an offer from that seat is refused
as too late, whoever's turn it is. Other commands and other seats aren't affected, and no turn gets
more time.

## Computer players
A computer player has its own stake and samples, sees only what a person in its seat would, and moves
at once.

- **A rookie** takes the bite that gains most right now, counting bounties, and never offers.
- **A veteran** tries each bite, and a bounty on each, on four guesses at the hidden ore. It plays two
  rounds ahead as if everyone were a rookie, and makes the move that leaves it furthest ahead.

This is how a veteran does on seeds 1 to 100, taking each seat in turn with rookies in the rest
(src/veteran.tests). Its way of playing was chosen on seeds 101 to 400.

| Players | Games | Won outright | Required |
|-|-|-|-|
| 2 | 200 | 193 (96.5%) | 75% |
| 3 | 300 | 236 (78.7%) | 45% |
| 4 | 400 | 217 (54.3%) | 35% |

In 888 of those 900 games (98.7%), someone collected a bounty that it offered. With three veterans to
follow, a person's move was answered in a median of 0.6 ms over 2,700 moves, and at worst in 2.1 ms.
The worst was 7 ms while 1,990 other such games were running out of time.

## What's proved
These rules are proved for every hill and every sequence of moves. The proofs are about one site and
its game. What lies between that and your screen is [only tested](#whats-only-tested).

- **Safe slopes.** A block is taken only once all the blocks that it holds up are gone (src/hill.stet).
- **Bounties.** A bounty comes out of cash that its sponsor has. It's paid once, exactly when another
  player takes its last block, and to that player. None is still open after the last turn
  (src/bank.stet, src/game.stet).
- **Cash.** Your cash is your stake, plus what you dug, plus the bounties that you won, less those that
  you offered and didn't get back (src/bank.stet, src/game.stet).
- **Moves.** A move is accepted exactly when the rules above allow it, and a refused move changes
  nothing. A dig takes just the blocks that you named, on your account. An offer leaves the hill and the
  wheel alone. While a block is left, some ledge is in reach (src/rulebook.stet, src/game.stet,
  src/wheel.stet, src/site.stet). Any whole number from 1 up is read as an offer's coins, however many
  digits it has (src/command.stet).
- **The best pit** obeys the slope rule, and no pit that obeys it is worth more. It ignores the number
  of turns and the wheel's reach, so on a rare hill no crew can match it. The results come only once the
  game is over (src/best_pit.stet, src/report.stet).
- **Secrets.** Your board, your prices, the foreman's choice and the refusal of a move never depend on
  ground that's hidden from you, or on where the others drilled. A move and its report show only the
  blocks that it takes or lays bare (src/privacy.stet). Your board and your prices are addressed to you
  alone, and `rejoin` hands over a seat only for its key (src/site.stet).
- **Prices.** In a game, you get a price exactly when all the blocks that you name are still there. It
  lists them and just what the slope rule demands, once each, from the top down and from left to right.
  It counts the blocks that you can't see. On any hill that the server can make, the real net is never
  below its net, and equals it when none is unseen. Answering changes nothing at the site
  (src/price.stet, src/view.stet, src/geology.stet, src/site.stet).
- **The clock.** Each turn gets the same time, and nothing that anyone does adds to it. A turn that's
  found to be overdue is ended. The foreman then takes the most valuable single block in reach, which
  is always a legal move (src/site.stet, src/foreman.stet).
- **Late moves.** A move is refused as too late exactly when a turn of that seat's was ended as overdue
  less than five seconds ago, or half a turn if that's less. It then changes nothing (src/site.stet).
- **Missed turns.** When your turn is ended as overdue while you're connected, you lose your seat
  exactly when another person is connected and you've already missed a turn since you last moved or
  rejoined (src/site.stet).
- **Absent players.** In a game, you count as gone only if you've left, have lost your seat in that
  way, or have been marked as cut off for a whole turn's time. The game never waits for a person who
  is gone, and waits for every other (src/site.stet). There's one exception, outside the proofs: a
  server that already has 2,000 sites makes room for another by dropping a game whose people are all
  cut off.
- **Computer players** never cheat: a move doesn't depend on ground that's hidden from that player, or
  on where the others drilled (src/privacy.stet). Each always finds a legal move, and a rookie never
  offers (src/computer.stet). It moves on its own turn, with no wait and no foreman. Nobody can take its
  seat in a game or see its board, and it can't keep a game going with no person left. `fire` removes
  just the one that was named, and only before the start (src/site.stet).
- **Panics.** Applying a move, ending an overdue turn, and drawing a board or the results never panic
  (src/game.stet, src/site.stet). Other code might. The server's libraries should then undo the command
  and end only that connection, which this project neither proves nor tests.

The proofs take the blocks' values, `holds_up`, `stands` and `Terrain.material` as definitions.

### What's only tested
- **What you type and read.** Reading the rest of a command, and passing it to the right site as the
  right player's, with the right time. Delivering the answer. The pictures, wording and figures of
  boards, prices and results, including who won.
- **Other ways for a secret to get out.** That no other message gives away ground, samples or a key,
  whether a person's or a computer player's (src/privacy.tests).
- **Time and connections.** That each site's clock is checked every second, that only a player who
  really is cut off is marked so, and that one who stays away is given up on (src/turn_clock.tests).
  That a site closes when it's finished (src/hall.tests). That a player who loses their seat for
  missing turns is told how to rejoin, and can (src/missed_turns.tests).
- **Limits and keys.** The limits on connections, lines, joins and rejoins, though it's proved that no
  line skips its connection's pacing (src/talk.stet). Making keys, and that the right key is accepted.
- **The rest of the game.** Making hills, hiring, that a rookie picks the bite that it should, a
  veteran's strength and speed, and that the best pit is the smallest of its value.

Neither proofs nor tests cover what you could guess of hidden ground from other players' moves, from how
long a reply takes, or from how hills are made.

## Where the rest is
In src/, talk.stet serves one connection, command.stet parses its lines, and hall.stet has what the
connections share. site.stet runs one crew's game, geology.stet makes its hill, and screen.stet and
report.stet draw it. price.stet prices a dig. computer.stet chooses a computer player's move, with
outlook.stet and veteran.stet. main.tests, hiring.tests, pricing.tests and missed_turns.tests play
against the whole server on a simulated network, and the scripts in test/ on a real one.
