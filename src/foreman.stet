// The foreman digs for a player who is out of time, so that waiting is never a way to pass.
import ./view { View }
import ./wheel { Bite, ledges_in_reach }

// The best single block in reach. These are all in plain sight, so it gives no sample away.
pub fn choose(view: View) -> Bite {
  ledges = ledges_in_reach(view.floor, view.wheel)
  best = ledges.max_by(block => (view.material(block) else panic("a ledge is never hidden")).value)
  Bite { first: best else panic("a ledge is in reach while any block is left") }
}
