// Draws the hill and the books as plain text, for a terminal of 80 columns.
import ./bank { Bank, Bounty, Seat, max_players }
import ./block { Block, Material, column_letter, max_height, width }
import ./game { shift_length }
import ./geology
import ./hill { stands }
import ./view { View }
import ./wheel { ledges_in_reach }

// A cell has four characters for its block, and a fifth for a bounty's mark.
pub const blank_cell = "     "
const margin = "   "

pub table texture(material: Material) -> Str {
  :soil   => "...."
  :clay   => "::::"
  :rock   => "####"
  :copper => " Cu "
  :silver => " Ag "
  :gold   => " Au "
}

// Two characters: an ore's symbol, or what it costs to haul anything else.
pub fn label(material: Material) -> Text {
  if material.is_ore() { texture(material).trim() } else { "{material.value}" }
}

pub fn signed(amount: Int) -> Text {
  if amount > 0 { "+{amount}" } else { "{amount}" }
}

pub fn block_names(blocks: [Block]) -> Text { blocks.map(block => block.name()).join(" ") }

// A cross-section with its levels and columns labeled. Empty levels are left out.
pub fn grid(cell: fn(Block) -> Text) -> Text {
  var lines = List<Text>()
  for level in reverse 1..max_height + 1 {
    row = List.filled_by(width, column => cell(Block { column, level })).join("")
    if not row.is_blank() { lines.push("{level}".pad_end(margin.size) + row.trim_end()) }
  }

  letters = List.filled_by(width, column => " {column_letter(column)}").join("   ")
  lines.push(margin + letters)
  lines.join("\n")
}

// The line above the board. A part of a second counts as a whole one.
pub fn heading(turns_played: Size, time_left: Duration) -> Text {
  seconds = max(time_left.ms().ceil_div(1000), 0)
  "Turn {turns_played + 1} of {shift_length}, {seconds}s left"
}

// The line below the board.
pub fn prompt(view: View, to_move: Seat, names: [Text]) -> Text {
  if view.seat != to_move {
    "Waiting for {names[to_move]}."
  } else if view.must_dig {
    "Your move: dig BLOCK [BLOCK]"
  } else {
    "Your move: dig BLOCK [BLOCK], or offer COINS BLOCK..."
  }
}

// `names` has the players' names, by seat.
pub fn board(view: View, names: [Text]) -> Text {
  proved require names.size <= max_players, view.bank.has_only_seats_below(names.size)
  claim never panics

  reach = ledges_in_reach(view.floor, view.wheel)
  holes = view.holes.map(column => "{column_letter(column)}").join(" ")
  var lines: List<Text> = [
    margin + blank_cell.repeat(view.wheel) + "<@@>",
    grid(block => board_cell(view, reach, block)),
    "[In reach]: {block_names(reach)}   (Your samples): {holes}",
    "Cash: {cash(view.bank, names)}",
  ]
  for bounty in view.bank.bounties {
    if bounty.status is :open { lines.push("Open: {describe(bounty, names)}") }
  }

  lines.join("\n")
}

fn board_cell(view: View, reach: [Block], block: Block) -> Text {
  if not stands(view.floor, block) { return blank_cell }

  is_wanted = view.bank.bounties.any(bounty => bounty.status is :open and bounty.blocks.has(block))
  mark = if is_wanted { "*" } else { " " }
  material = view.material(block) else return texture(geology.layer(view.surface, block)) + mark
  if reach.has(block) { return "[{label(material)}]{mark}" }
  is_buried = block.level < view.floor[block.column]
  if is_buried { "({label(material)}){mark}" } else { " {label(material)} {mark}" }
}

fn cash(bank: Bank, names: [Text]) -> Text {
  List.filled_by(names.size, seat => "{names[seat]} {bank.cash[seat]}").join(", ")
}

pub fn describe(bounty: Bounty, names: [Text]) -> Text {
  "{names[bounty.sponsor]}'s bounty of {bounty.coins} on {block_names(bounty.blocks)}"
}
