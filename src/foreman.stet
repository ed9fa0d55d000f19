// The foreman digs for a person whose time has run out, or who has left or been given up on. So the
// game goes on, and neither waiting nor leaving is a way to pass.
import ./block { Block }
import ./view { View }
import ./wheel { Bite, is_in_reach, ledges_in_reach }

// The best single block in reach. These are all in plain sight, so it gives no sample away.
pub fn choose(view: View) -> Bite {
  proved require any height in view.floor { height > 0 }
  proved require every block: Block {
    if block.level == view.floor[block.column] { view.material(block) is not none }
  }

  claim never panics
  claim result.second is none and is_in_reach(view.floor, view.wheel, result.first)

  // A tie goes to the leftmost.
  claim every block: Block {
    if is_in_reach(view.floor, view.wheel, block) {
      worth(view, block) < worth(view, result.first)
        or (worth(view, block) == worth(view, result.first) and result.first.column <= block.column)
    }
  }

  ledges = ledges_in_reach(view.floor, view.wheel)
  best = ledges.max_by(block => (view.material(block) else panic("a ledge is never hidden")).value)
  Bite { first: best else panic("a ledge is in reach while any block is left") }
}

spec fn worth(view: View, block: Block) -> Int { view.material(block)?.value else 0 }
