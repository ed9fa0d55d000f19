// Why a price's list has no block to spare, and its net never promises too much. None of this runs.
part of price

// The next block down toward a cone's tip is in the cone too, and on a gentle slope it still
// stands.
proof fn none_is_spare(floor: Profile, named: [Block], blocks: [Block]) {
  require is_gentle(floor), every block: Block { blocks.has(block) == must_go(floor, named, block) }
  claim has_none_to_spare(named, blocks)

  prove every block in blocks {
    named.has(block) or any lower in blocks { holds_up(lower, block) }
  } by {
    if named.first_where(goal => is_in_cone(goal, block)) is some(tip) and tip != block {
      spec lower = Block {
        column: block.column + (tip.column - block.column).sign(),
        level: block.level - 1,
      }

      prove is_in_cone(tip, lower) and stands(floor, lower)
      prove blocks.has(lower) and holds_up(lower, block)
    }
  }
}

// On any hill that the server can make, the real net is never below a price's, and equals it when
// no block is unseen.
pub fn a_net_is_the_least_it_can_be(game: Game, seat: Seat, named: [Block]) -> ProofOnly<Bool> {
  proved require seat < game.holes.size
  proved require is_as_shaded(game.hill.terrain.surface, game.hill.terrain.ground)
  claim if succeeds { result }

  price = Price(View(game, seat), named)
  spec real = price.blocks.sum(block => game.hill.terrain.material(block).value)
  proof_only(
    price.unseen == price.blocks.count(block => is_hidden(game, seat, block))
      and price.net <= real
      and (price.unseen > 0 or price.net == real)
  )
}
