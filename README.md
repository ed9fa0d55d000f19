# Who Digs the Dirt

This is a server for a drafting game that two to four friends play over TCP, each with a plain line
client such as `nc`. You share one digging wheel and one hill. Ore pays and dirt costs, and whoever
clears the dirt may be handing the ore to the next player. Everyone starts with 20 coins, and the
richest after 36 turns wins.

## Running a game
Build the server and start it:

    stet build
    tmp/main --listen 127.0.0.1:7000 --seed 7

Open three more terminals, for ann, bob and cy, and run `nc 127.0.0.1 7000` in each. Then type these
lines in this order. The players meet at a *site*, which is any name that they agree on.

| In the terminal of | Type |
|-|-|
| ann | `join quarry ann` |
| bob | `join quarry bob` |
| cy | `join quarry cy` |
| ann | `start` |
| ann | `offer 4 h8 h7` |

ann has spent her turn offering 4 coins to whoever clears two blocks, and her screen now ends with:

    Turn 2 of 36, 120s left
                                     <@@>
    8                                     [-1]*
    7             -1   -1  [-1] [-1]  -1  ....* -1
    6        -1  .... .... .... .... .... :::: (Cu)  -1
    5   -1  .... :::: :::: :::: :::: :::: :::: (Cu) ....  -1  [-1]  -1
    4  (-1) :::: :::: :::: :::: :::: :::: #### (-2) :::: (Cu) .... ....
    3  (-2) :::: #### #### #### #### #### #### (-3) :::: (-2) :::: ::::
    2  (-2) #### #### #### #### #### #### #### (Au) #### (-2) :::: ::::
    1  (-3) #### #### #### #### #### #### #### (-3) #### (-3) #### ####
        a    b    c    d    e    f    g    h    i    j    k    l    m
    [In reach]: e7 f7 h8 l5   (Your samples): a i k
    Cash: ann 16, bob 20, cy 20
    Open: ann's bounty of 4 on h8 h7
    Waiting for bob.

She wants the copper at i6, which only she knows of. If she types `price i6`, she's told
`Price: 4 blocks (1 unseen), net +5 or more: h8 h7 i7 i6`. bob can't see the copper, so he's told
`(2 unseen), net -4 or more` for the same blocks.

Now bob types `dig l5`, cy takes the bounty with `dig h8 h7`, and ann takes the copper with
`dig i7 i6`. That brings them to turn 5, with `Cash: ann 23, bob 19, cy 22`. After the last turn the
server lays the hill open. It shows the pit that they dug, and the most profitable one that they could
have dug together.

To play on your own, type `join quarry ann`, `hire rex rookie` and `start`. Many sites can play at once.

**Leave out `--seed` for a real game.** It deals the same hill in every game, which is good for practice,
but anyone can then learn where all the ore is by finishing another game, even while yours is going on.
The other option is `--turn-seconds N`, which gives each turn from 1 to 600 seconds in place of 120.
The server exits with 2 if an option is bad, and with 1 if it can't listen.

## How to play
- **Values.** Soil `....` is -1, clay `::::` -2 and rock `####` -3. Any shaded block may turn out to
  be copper `Cu` (+8), silver `Ag` (+14) or gold `Au` (+24).
- **Samples.** Everyone sees the top block of each column. Only you see the three columns that you
  drilled, which are shown in `( )`.
- **The slope rule.** A block holds up the one above it and the one on each side of that. Once all
  three are gone it's a *ledge*, and can be taken.
- **The wheel** `<@@>` reaches the ledge under it and the nearest two on each side, shown in `[ ]`.
  It stays where it last dug.

| Type | To |
|-|-|
| `dig h8` | take a ledge that's in reach |
| `dig h8 h7` | take it, and then a block that touches it by a side or a corner and is a ledge by then |
| `offer 4 h8 h7` | spend your turn setting aside 4 coins for whoever takes the last of those blocks (`*`). They come back if that's you, or nobody. On your next turn you have to dig |
| `price i6`, `price i6 k4` | list those blocks and all that have to go before them, with their net. Ask on anyone's turn: it costs nothing, and only you hear the answer |
| `hire rex rookie`, `hire vi veteran` | give the next seat to a computer player, before the start |
| `fire rex` | free its seat again, before the start |
| `look`, `help` | see the board or the rules again |
| `leave`, `quit` | give up your seat, and with `quit` hang up too |
| `rejoin SITE KEY` | get your seat back, with the key that you were given at the start |

In a price, a block that you can't see counts as the dirt that its shading shows, which is the least it
can be worth. If you can see them all, the net is exact, as in `Price: 1 block, net -1: h8`.

## If a player is slow or absent
- **If your time runs out,** a foreman takes your turn. He digs the most valuable single block in reach,
  or the leftmost of several, on your account. The server looks at the clock once a second, so a turn can
  run up to a second over. Nothing that anyone does adds time to a turn.
- **If you move just after that,** you're told that it's too late, since nobody can tell which turn your
  line was meant for. This lasts for five seconds, or half a turn's time if that's less. It applies to
  any well-formed dig or offer from your seat, whoever's turn it is, and even if you rejoin.
- **If your time runs out on two or more turns in a row,** and another person at the site is connected,
  you give up your seat as if you'd typed `leave`, and are told how to rejoin. That's so even on the game's
  last turn. A turn that you missed with nobody else connected still counts, and only an accepted move or
  a rejoin starts the count again.
- **If you leave,** the foreman takes each of your turns at once.
- **If you're cut off,** the game waits for you until a turn of yours runs out when you've been away for
  at least a turn's time. After that, it's as if you had left. Before the start, being cut off gives up
  your seat at once.
- **To come back,** type the `rejoin` line that you were given at the start. It takes the seat from any
  connection that still has it.
- **A site closes** when its game ends, or when no person is left to wait for. Its keys then stop working,
  so a player who is away at the end, or has just lost their seat, doesn't see the results.

## Computer players
A computer player has its own stake and samples, sees only what a person in its seat would, and moves
at once.

- **A rookie** takes the bite that gains most right now, counting bounties, and never offers.
- **A veteran** tries each bite, and a bounty on each, on four guesses at the hidden ore. It plays two
  rounds ahead as if everyone were a rookie, and makes the move that leaves it furthest ahead.

This is how a veteran does on seeds 1 to 100, taking each seat in turn with rookies in the rest
(src/veteran.tests). Its way of playing was chosen on seeds 101 to 400.

| Players | Games | Won outright | Required |
|-|-|-|-|
| 2 | 200 | 193 (96.5%) | 75% |
| 3 | 300 | 236 (78.7%) | 45% |
| 4 | 400 | 217 (54.3%) | 35% |

In 888 of those 900 games (98.7%), someone collected a bounty that it offered. With three veterans to
follow, a person's move was answered in a median of 0.6 ms over 2,700 moves, and at worst in 2.1 ms.
The worst was 7 ms while 1,990 other such games were running out of time.

## What's proved
`stet prove` proves the rules below for every hill and every sequence of moves. The proofs are about one
site and its game. What lies between that and your screen is [only tested](#whats-only-tested).

- **Safe slopes.** A block is taken only once all the blocks that it holds up are gone (src/hill.stet).
- **Bounties.** A bounty comes out of cash that its sponsor has. It's paid once, exactly when another
  player takes its last block, and to that player. None is still open after the last turn
  (src/bank.stet, src/game.stet).
- **Cash.** Your cash is your stake, plus what you dug, plus the bounties that you won, less those that
  you offered and didn't get back (src/bank.stet, src/game.stet).
- **Moves.** A move is accepted exactly when the rules above allow it, and a refused move changes
  nothing. A dig takes just the blocks that you named, on your account. An offer leaves the hill and the
  wheel alone. While a block is left, some ledge is in reach (src/rulebook.stet, src/game.stet,
  src/wheel.stet, src/site/turns.stet). Any whole number from 1 up is read as an offer's coins, however
  many digits it has (src/command.stet).
- **The best pit** obeys the slope rule, and no pit that obeys it is worth more. It ignores the number
  of turns and the wheel's reach, so on a rare hill, such as seed 81618's, no crew can match it. The
  results come only once the game is over (src/best_pit.stet, src/report.stet).
- **Secrets.** Your board, your prices, the foreman's choice and the refusal of a move never depend on
  ground that's hidden from you, or on where the others drilled. A move and its report show only the
  blocks that it takes or lays bare (src/privacy.stet). Your board and your prices are addressed to you
  alone, and `rejoin` hands over a seat only for its key (src/site.stet, src/site/seating.stet).
- **Prices.** In a game, you get a price exactly when all the blocks that you name are still there. It
  lists them and just what the slope rule demands, once each, from the top down and from left to right.
  It counts the blocks that you can't see. On any hill that the server can make, the real net is never
  below its net, and equals it when none is unseen. Answering changes nothing at the site
  (src/price.stet, src/proofs/price.stet, src/view.stet, src/geology.stet, src/site.stet).
- **Slow and absent players.** Each turn gets the same time, and nothing adds to it. A turn that's found
  to be overdue is ended, and the foreman's dig is legal and is the one described
  [above](#if-a-player-is-slow-or-absent). A move is refused as too late, and a connected player loses
  their seat for missing turns, exactly when that section says. In a game, the only other ways to lose a
  seat are to leave, or to have been marked as cut off for a whole turn's time. The game never waits for
  a person who has lost their seat, and waits for every other (src/site.stet, src/site/,
  src/foreman.stet). There's one exception, outside the proofs: a server that already has 2,000 sites
  makes room for another by dropping a game whose people are all cut off.
- **Computer players** never cheat: a move doesn't depend on ground that's hidden from that player, or
  on where the others drilled (src/privacy.stet). Each always finds a legal move, and a rookie never
  offers (src/computer.stet). It moves on its own turn, with no wait and no foreman. Nobody can take its
  seat in a game or see its board, and it can't keep a game going with no person left. `fire` removes
  just the one that was named, and only before the start (src/site.stet, src/site/).
- **Panics.** Applying a move, ending an overdue turn, and drawing a board or the results never panic
  (src/game.stet, src/site.stet, src/site/). Other code might. The server's libraries should then undo
  the command and end only that connection, which this project neither proves nor tests.

The proofs take the blocks' values, `holds_up`, `stands` and `Terrain.material` as definitions.

## What's only tested
`stet test --scripts` runs the tests. They cover these things, which no proof does.

- **What you type and read.** The server reads the rest of a command, passes it to the right site as the
  right player's with the right time, and delivers the answer. Boards, prices and results have the right
  pictures, wording and figures, including who won (src/scenes/).
- **Other ways for a secret to get out.** No other message gives away ground, samples or a key, whether a
  person's or a computer player's (src/privacy.tests).
- **Time and connections.** Each site's clock is checked every second, only a player who really is cut
  off is marked so, and one who stays away is given up on (src/turn_clock.tests). A site closes when it's
  finished, and a connection that has lost its seat is free to take another (src/hall.tests). A player
  who loses their seat for missing turns is told how to rejoin, and can
  (src/scenes/slow_and_absent.tests).
- **Limits and keys.** The limits on connections, lines, joins and rejoins hold, each person gets a key
  of their own, and the right key is accepted. It's proved only that no line skips its connection's
  pacing (src/talk.stet).
- **The rest of the game.** Hills are made as they should be, hiring works, a rookie picks the bite that
  it should, a veteran is strong and quick enough, and the best pit is the smallest of its value.

Neither proofs nor tests cover what you could guess of hidden ground from other players' moves, from how
long a reply takes, or from how hills are made.

## A guide to the files
NOTES.md has the rules that must always hold, and the finer points that this page leaves out. The code
is in src/.

| For | Read |
|-|-|
| Connections | main.stet starts the server, talk.stet serves one connection, and command.stet parses its lines. hall.stet has what the connections share, and delivers the letters of mail.stet. |
| One site | site.stet runs one crew's game. Its parts in site/ deal with seating, turns and deadlines. crew.stet has the seats and keys, and absence.stet says what a missed turn costs. |
| The game | game.stet plays a move, with block.stet, hill.stet, wheel.stet and bank.stet. geology.stet makes a hill, price.stet prices a dig, and best_pit.stet finds the best pit. |
| What a player sees | view.stet has what one seat may know. screen.stet, report.stet, help.stet and refusal.stet have the pictures and most of the words. |
| Moves that no person makes | foreman.stet digs for an absent player. computer.stet chooses a computer player's move, with outlook.stet and veteran.stet. |
| Proofs | Most claims are beside their code. rulebook.stet states the rules of a move, privacy.stet proves that secrets are kept, and proofs/ has the longer arguments. |

A module's own tests are beside it, as price.tests is beside price.stet. main.tests and the files in
src/scenes/ play against the whole server on a simulated network, with a file for each subject.
turn_clock.tests compares the hall with a plain model of the clock. The tests' shared helpers are in
scenes/helpers.tests, sketch.tests and max_flow.tests. The scripts in test/ play against the built server
on a real network.
