// Proves that a game gives away nothing that's hidden from a player, by comparing two games that
// differ only in that. Nothing calls this code, and main.stet imports it so that it's proved.
import ./bank { Seat }
import ./block { Block, max_height, width }
import ./computer { Grade }
import ./foreman
import ./game { Game, Move }
import ./hill { is_gentle }
import ./price { Price }
import ./refusal { Refusal }
import ./report
import ./screen
import ./view { View }

// The games differ only in where the others drilled, and in buried blocks outside the viewer's own
// samples. This doesn't call view.is_hidden, or a mistake there would change the rule too.
spec fn look_alike(one: Game, other: Game, viewer: Seat) -> Bool {
  one.hill.terrain.surface == other.hill.terrain.surface
    and one.hill.floor == other.hill.floor
    and one.bank == other.bank
    and one.wheel == other.wheel
    and one.turns_played == other.turns_played
    and one.must_dig == other.must_dig
    and have_bared_the_same(one, other)
    and have_the_same_samples(one, other, viewer)
}

spec fn have_bared_the_same(one: Game, other: Game) -> Bool {
  every block: Block {
    if block.level >= one.hill.floor[block.column] { agree_on(one, other, block) }
  }
}

spec fn have_the_same_samples(one: Game, other: Game, viewer: Seat) -> Bool {
  one.holes.size == other.holes.size
    and viewer < one.holes.size
    and one.holes[viewer] == other.holes[viewer]
    and every block: Block {
      if one.holes[viewer].has(block.column) { agree_on(one, other, block) }
    }
}

spec fn agree_on(one: Game, other: Game, block: Block) -> Bool {
  one.hill.terrain.material(block) == other.hill.terrain.material(block)
}

pub proof fn a_board_gives_nothing_away(one: Game, other: Game, viewer: Seat, names: List<Text>) {
  require look_alike(one, other, viewer), names.size == one.holes.size
  claim screen.board(View(one, viewer), names) == screen.board(View(other, viewer), names)

  same_blocks_make_the_same_map(View(one, viewer), View(other, viewer))
}

proof fn same_blocks_make_the_same_map(one: View, other: View) {
  require every block: Block { one.material(block) == other.material(block) }
  claim one.known == other.known

  prove every column in 0..width { one.known[column] == other.known[column] } by {
    prove every row in 0..max_height { one.known[column][row] == other.known[column][row] } by {
      spec block = Block { column, level: row + 1 }
      prove one.material(block) == other.material(block)
    }
  }
}

pub proof fn a_price_gives_nothing_away(one: Game, other: Game, viewer: Seat, named: List<Block>) {
  require look_alike(one, other, viewer)
  claim answer(View(one, viewer), named) == answer(View(other, viewer), named)

  same_blocks_make_the_same_map(View(one, viewer), View(other, viewer))
}

fn answer(view: View, named: [Block]) -> Text {
  proved require is_gentle(view.floor)

  Price(view, named).line() catch refusal { return refusal.message }
}

// The foreman is handed the absent player's view, and the whole crew sees what it digs.
pub proof fn the_foreman_gives_nothing_away(one: Game, other: Game, viewer: Seat, absent: Seat) {
  require look_alike(one, other, viewer), absent < one.holes.size, one.has_turns_left()
  claim foreman.choose(View(one, absent)) == foreman.choose(View(other, absent))
}

pub proof fn a_computer_never_cheats(one: Game, other: Game, seat: Seat, grade: Grade) {
  require look_alike(one, other, seat), one.has_turns_left()
  claim computer.choose(grade, View(one, seat)) == computer.choose(grade, View(other, seat))

  same_blocks_make_the_same_map(View(one, seat), View(other, seat))
}

fn attempt(edit game: Game, mover: Seat, move: Move) -> Refusal? {
  game.play(mover, move) catch refusal { return refusal }
  none
}

// Anyone's move is accepted in both games, or refused for the same reason in both.
pub fn a_refusal_gives_nothing_away(
  edit one: Game,
  edit other: Game,
  viewer: Seat,
  mover: Seat,
  move: Move,
) -> Bool fails nothing {
  proved require look_alike(one, other, viewer)
  claim result

  attempt(edit one, mover, move) == attempt(edit other, mover, move)
}

// If a move lays the same ground bare in both games, it's reported in the same words, and they
// still look alike.
pub fn a_move_shows_only_what_it_bares(
  edit one: Game,
  edit other: Game,
  viewer: Seat,
  mover: Seat,
  move: Move,
  names: [Text],
) -> ProofOnly<Bool> fails nothing {
  proved require look_alike(one, other, viewer), one.allows(mover, move)
  claim result

  in_one = play_and_report(edit one, mover, move, names)
  in_other = play_and_report(edit other, mover, move, names)
  prove in_one is not none and in_other is not none
  prove one.hill.floor == other.hill.floor
  prove one.bank.bounties.size == other.bank.bounties.size
  prove every number, bounty in one.bank.bounties { bounty == other.bank.bounties[number] }
  prove one.bank.bounties == other.bank.bounties
  prove if have_bared_the_same(one, other) { one.bank.mined == other.bank.mined }
  prove if have_bared_the_same(one, other) { one.bank.cash == other.bank.cash }
  prove if have_bared_the_same(one, other) { look_alike(one, other, viewer) }
  proof_only(
    if have_bared_the_same(one, other) { in_one == in_other and look_alike(one, other, viewer) }
  )
}

fn play_and_report(edit game: Game, mover: Seat, move: Move, names: [Text]) -> Text? {
  before = game
  game.play(mover, move) catch _ { return none }
  report.of_move(before, move, game, names)
}
