# Who Digs the Dirt

A drafting game for two to four players, served over TCP. You share one digging wheel and one hill.
Ore pays and dirt costs, and whoever clears the dirt may be handing the ore to the next player.

    stet build
    tmp/main --listen 127.0.0.1:7000

Each player connects with a line client, such as `nc 127.0.0.1 7000`, and types `join quarry ann`
with the same site name and a name of their own. Then any of them types `start`. Many sites can
play at once. On your own, type `join quarry ann`, `hire rex rookie` and `start`.

`--turn-seconds N` sets the turn clock, from 1 to 600 (120 by default). `--seed N` deals the same
hill in every game, for practice.

## How to play
Everyone starts with 20 coins, and the richest after 36 turns wins. This is ann's screen with
`--seed 7` and a crew of ann, bob and cy, after she has typed `offer 4 h8 h7`:

    Turn 2 of 36, 120s left
                                     <@@>
    8                                     [-1]*
    7             -1   -1  [-1] [-1]  -1  ....* -1
    6        -1  .... .... .... .... .... :::: (Cu)  -1
    5   -1  .... :::: :::: :::: :::: :::: :::: (Cu) ....  -1  [-1]  -1
    4  (-1) :::: :::: :::: :::: :::: :::: #### (-2) :::: (Cu) .... ....
    3  (-2) :::: #### #### #### #### #### #### (-3) :::: (-2) :::: ::::
    2  (-2) #### #### #### #### #### #### #### (Au) #### (-2) :::: ::::
    1  (-3) #### #### #### #### #### #### #### (-3) #### (-3) #### ####
        a    b    c    d    e    f    g    h    i    j    k    l    m
    [In reach]: e7 f7 h8 l5   (Your samples): a i k
    Cash: ann 16, bob 20, cy 20
    Open: ann's bounty of 4 on h8 h7
    Waiting for bob.

- **Values.** Soil `....` is -1, clay `::::` -2 and rock `####` -3. Any shaded block may turn out to
  be copper `Cu` (+8), silver `Ag` (+14) or gold `Au` (+24).
- **Samples.** Everyone sees the top block of each column. Only you see the three columns that you
  drilled, in `( )`.
- **The slope rule.** A block holds up the one above it and the one on each side of that. Once all
  three are gone it's a *ledge*, and can be taken.
- **The wheel** `<@@>` reaches the ledge under it and the nearest two on each side, shown in `[ ]`.
  It stays where it last dug.

| Type | To |
|-|-|
| `dig h8` | take a ledge that's in reach |
| `dig h8 h7` | take it, and then a block that touches it by a side or a corner and is a ledge by then |
| `offer 4 h8 h7` | spend your turn setting aside 4 coins for whoever takes the last of those blocks (`*`). They come back if that's you, or nobody. On your next turn you have to dig |
| `price i6`, `price i6 k4` | list those blocks and all that have to go before them, with their net. Ask on anyone's turn: it costs nothing, and only you hear the answer |
| `hire rex rookie`, `hire vi veteran` | give the next seat to a computer player, before the start |
| `fire rex` | free its seat again, before the start |
| `look`, `help` | see the board or the rules again |
| `leave`, `quit` | give up your seat, and with `quit` hang up too |
| `rejoin SITE KEY` | get your seat back, with the key that you were given at the start |

Here ann's `price i6` gets `Price: 4 blocks, net +5: h8 h7 i7 i6`. A price counts a block that you
can't see as the dirt that its shading shows, so bob is told `net -4` for the same blocks.

If bob types `dig l5` and cy takes the bounty with `dig h8 h7`, ann has `dig i7 i6`, and the copper
that only she knew of. At the end the server lays the hill open, and shows the pit that you dug and
the most profitable one that you could have dug together.

If your time runs out or you leave, a foreman digs for you.

## Computer players
A computer player has its own stake and samples, sees only what a person in its seat would, and moves
at once.

- **A rookie** takes the bite that gains most right now, counting bounties, and never offers.
- **A veteran** tries each bite, and a bounty on each, on four guesses at the hidden ore. It plays two
  rounds ahead as if everyone were a rookie, and makes the move that leaves it furthest ahead.

This is how a veteran does on seeds 1 to 100, taking each seat in turn with rookies in the rest
(src/veteran.tests). Its way of playing was chosen on seeds 101 to 400.

| Players | Games | Won outright | Required |
|-|-|-|-|
| 2 | 200 | 193 (96.5%) | 75% |
| 3 | 300 | 236 (78.7%) | 45% |
| 4 | 400 | 217 (54.3%) | 35% |

In 888 of those 900 games (98.7%), someone collected a bounty that it offered. With three veterans to
follow, a person's move was answered in a median of 0.6 ms over 2,700 moves, and at worst in 2.1 ms.
The worst was 7 ms while 1,990 other such games were running out of time.

## What's proved
For every hill and every sequence of moves:
- **Safe slopes.** A block is taken only once all the blocks that it holds up are gone
  (src/hill.stet).
- **Bounties.** A bounty comes out of cash that its sponsor has. It's paid exactly when another
  player takes its last block, to that player, and never again. None is still open after the last
  turn. Each player's cash is their stake, plus what they dug, plus the bounties that they won, less
  those that they offered and didn't get back (src/bank.stet, src/game.stet).
- **Moves.** A move is accepted exactly when src/rulebook.stet allows it, which covers whose turn it
  is, the game's end, the wheel's reach, the shape of a bite and what may be offered. A dig takes
  just the blocks that were named, on its digger's account. An offer leaves the hill and the wheel
  alone, and a refused move changes nothing. While a block is left, some ledge is in reach
  (src/game.stet, src/wheel.stet, src/site.stet).
- **The best pit** obeys the same slope rule, and no pit that obeys it has a greater net value. The
  two pits that are passed on to be drawn are the crew's and such a best one (src/best_pit.stet,
  src/report.stet). The pictures, figures and winners in the text are only tested, by reading them
  back from whole games (src/results.tests).
- **Samples.** Take two games that differ only in ground that's hidden from you, and in where the
  others drilled. Your board is the same in both, and so are the foreman's choice and the refusal of
  anyone's move. A move and its report show nothing more than the blocks that it takes or lays bare
  (src/privacy.stet). The map that your board is drawn from is true (src/view.stet), and the results
  are drawn only once the game is over (src/report.stet). Your board is addressed only to the
  connection that has your seat, and `rejoin` hands a seat over only for its key (src/site.stet).
  That mail reaches its address, and that no other message gives away ground, holes or a key, is only
  tested: src/privacy.tests compares all that the hall sends to a player or an outsider in two such
  games. Neither covers how long a reply takes, or what could be guessed from how hills are made.
- **Prices.** In a game, a price is given exactly when all the named blocks stand. It lists them and
  just what the slope rule demands, once each, from the top down and from left to right. In that order
  each block is a ledge when it comes up, and any that wasn't named is held up by another in the list.
  The net adds up the listed blocks: each that you can see at its value, and any other as dirt
  (src/price.stet, src/view.stet). The answer is the same in two games that differ only in what's
  hidden from you (src/privacy.stet). A site addresses it to the asker alone, and can't change as it
  answers (src/site.stet). That a hidden block counts as the right kind of dirt, and the wording of the
  line, are only tested (src/price.tests, src/pricing.tests).
- **The clock.** Each turn gets one turn's time, and nothing that happens at a site moves the
  deadline while that turn lasts. A site that's checked after its deadline ends the turn, and it
  never waits for a player whom it counts as gone, while a person is left. The foreman picks the most
  valuable block in reach, and is never refused. Once a turn has ended, it plays on only for those who
  are gone. You count as gone only if you've left, or have been cut off for a whole turn's time
  (src/site.stet, src/foreman.stet). That the hall checks every site each second, and that a player
  who stays away is given up on, are only tested (src/turn_clock.tests).
- **Computer players.** In two games that differ only in ground hidden from its seat, and in where the
  others drilled, a computer player makes the same move (src/privacy.stet). It always comes to a move,
  the rulebook allows that move, and a rookie's is never an offer (src/computer.stet). A site plays
  that move, on that player's own turn, and never the foreman's. While a person is left, it never
  waits for a computer player, and once none is, it counts as finished. A computer player has no key,
  nobody can take over its seat in a game, and its board is never drawn. `fire` removes just the
  computer player that was named, and only before the start (src/site.stet). That no other message
  gives its samples away is only tested (src/privacy.tests), and how long it thinks isn't covered. Also
  only tested are hiring, that a rookie picks the bite that it should (against a plain rookie, in
  src/computer.tests), and a veteran's strength and speed.
- **Panics.** Applying a move to a game never panics. Nor does a site as it ends an overdue turn and
  draws the boards or the results (src/game.stet, src/site.stet).

The proofs take the blocks' values, `holds_up`, `stands` and `Terrain.material` as definitions. They
assume that the hall hands a site only its own players, and closes it once it's finished, which is
only tested (src/hall.tests).

It's proved that every line goes through its connection's pacing (src/talk.stet). The pace itself,
and the other limits on connections, joins and rejoins, are only tested. So are reading commands,
drawing boards, delivering text, making keys, that the right key is accepted, making hills, and that
the best pit is the smallest of its value. It isn't proved that nothing else panics. A panic undoes
its command and ends only that connection.

## Where the rest is
In src/, talk.stet serves one connection, command.stet parses its lines, and hall.stet has what the
connections share. site.stet runs one crew's game, geology.stet makes its hill, and screen.stet and
report.stet draw it. price.stet prices a dig. computer.stet chooses a computer player's move, with
outlook.stet and veteran.stet. main.tests, hiring.tests and pricing.tests play against the whole
server on a simulated network, and the scripts in test/ on a real one.
