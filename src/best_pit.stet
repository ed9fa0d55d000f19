// Finds the most profitable pit, by Lerchs and Grossmann's method for a cross-section. A pit is
// safe exactly when its floor is gentle, so each column's floor depends only on its neighbor's.
part proofs/best_pit

import ./block { Column, max_height, width, Block, holds_up }
import ./hill {
  Height, Profile, Terrain, column_value, is_gentle, is_safe_pit, pit_value, stands,
  holds_nothing_up,
}

// For each height of one column's floor, the most that it and all columns to its right can earn.
type Prospects = [Int; max_height + 1]

pub fn find(terrain: Terrain) -> Profile {
  claim never panics
  claim is_safe_pit(terrain, result)
  claim every other: Profile {
    if is_safe_pit(terrain, other) { pit_value(terrain, other) <= pit_value(terrain, result) }
  }

  var prospects: [Prospects; width] = [[0; max_height + 1]; width]
  for column in reverse 0..width {
    invariant every done in column..width { are_exact(terrain, done, prospects[done]) }

    prospects[column] = prospects_of(terrain, column, prospects.get(column + 1))
  }

  var floor = copy terrain.surface
  floor[0] = best_height(prospects[0], 0, terrain.surface[0])
  for column in 1..width {
    invariant every done in 1..column { -1 <= floor[done] - floor[done - 1] <= 1 }
    invariant every done in 1..column { is_best_step(terrain, done, floor[done - 1], floor[done]) }
    invariant every height in 0..=terrain.surface[0] {
      most(terrain, 0, height) <= most(terrain, 0, floor[0])
    }

    floor[column] = best_beside(terrain, column, prospects[column], floor[column - 1])
  }

  proof earns_the_most(terrain, floor, 0)
  prove every other: Profile {
    if is_safe_pit(terrain, other) { pit_value(terrain, other) <= most(terrain, 0, other[0]) }
  } by {
    safe_pit_is_bounded(terrain, other)
  }

  floor
}

// `next` is the prospects of the column to the right, if there is one.
fn prospects_of(terrain: Terrain, column: Column, next: Prospects?) -> Prospects {
  proved require (next is none) == (column == width - 1)
  proved require if next is some(known) { are_exact(terrain, column + 1, known) }
  claim never panics
  claim are_exact(terrain, column, result)

  var prospects: Prospects = [0; max_height + 1]
  for height in 0..terrain.surface[column] + 1 {
    rest = if next is some(known) {
      known[best_beside(terrain, column + 1, known, height)]
    } else {
      0
    }

    prospects[height] = column_value(terrain, column, height) + rest
  }

  prospects
}

// The best floor for a column, given the floor of the one to its left.
fn best_beside(terrain: Terrain, column: Column, prospects: Prospects, left: Height) -> Height {
  proved require column > 0 and left <= terrain.surface[column - 1]
  proved require are_exact(terrain, column, prospects)
  claim result <= terrain.surface[column] and -1 <= result - left <= 1
  claim is_best_step(terrain, column, left, result)

  best_height(prospects, max(left - 1, 0), min(left + 1, terrain.surface[column]))
}

// A tie goes to the higher floor, so that nothing is dug for no gain.
fn best_height(prospects: Prospects, low: Height, high: Height) -> Height {
  require low <= high
  claim low <= result <= high
  claim every height in low..=high { prospects[height] <= prospects[result] }

  var best = low
  for height in low..high + 1 {
    if prospects[height] >= prospects[best] { best = height }
  }

  best
}
