// Why no pit beats the one that `find` returns: `most` bounds every safe pit, and that one meets
// it.
part of best_pit

// The most that a column and those to its right can earn, if its floor is at `height`.
spec fn most(terrain: Terrain, column: Column, height: Height) -> Int {
  decreases width - column
  claim -200 * (width - column) <= result <= 200 * (width - column)

  own = column_value(terrain, column, height)
  if column == width - 1 { return own }
  next = column + 1
  down = most(terrain, next, max(height - 1, 0))
  across = most(terrain, next, min(height, terrain.surface[next]))
  up = most(terrain, next, min(height + 1, terrain.surface[next]))
  own + max(down, max(across, up))
}

spec fn are_exact(terrain: Terrain, column: Column, prospects: Prospects) -> Bool {
  every height in 0..=terrain.surface[column] { prospects[height] == most(terrain, column, height) }
}

// Whether nothing is given up by going from the floor `left` to `height` in this column.
spec fn is_best_step(terrain: Terrain, column: Column, left: Height, height: Height) -> Bool {
  column > 0
    and most(terrain, column - 1, left)
      == column_value(terrain, column - 1, left) + most(terrain, column, height)
}

spec fn value_from(terrain: Terrain, floor: Profile, first: Column) -> Int {
  range_list(first, width).sum(column => column_value(terrain, column, floor[column]))
}

proof fn earns_the_most(terrain: Terrain, floor: Profile, first: Column) {
  require every column in 1..width {
    is_best_step(terrain, column, floor[column - 1], floor[column])
  }

  decreases width - first
  claim value_from(terrain, floor, first) == most(terrain, first, floor[first])

  if first < width - 1 { earns_the_most(terrain, floor, first + 1) }
}

proof fn gentle_floor_is_bounded(terrain: Terrain, floor: Profile, first: Column) {
  require is_gentle(floor), every column in 0..width { floor[column] <= terrain.surface[column] }
  decreases width - first
  claim value_from(terrain, floor, first) <= most(terrain, first, floor[first])

  if first < width - 1 { gentle_floor_is_bounded(terrain, floor, first + 1) }
}

proof fn safe_pit_is_bounded(terrain: Terrain, floor: Profile) {
  claim if is_safe_pit(terrain, floor) { pit_value(terrain, floor) <= most(terrain, 0, floor[0]) }

  if is_safe_pit(terrain, floor) {
    prove every column in 1..width { -1 <= floor[column] - floor[column - 1] <= 1 } by {
      leaves_no_cliff(terrain, floor, column, column - 1)
      leaves_no_cliff(terrain, floor, column - 1, column)  // A cliff could face either way.
    }

    gentle_floor_is_bounded(terrain, floor, 0)
  }
}

// At the foot of a cliff, a block would have been taken that still held one up.
proof fn leaves_no_cliff(terrain: Terrain, floor: Profile, foot: Column, top: Column) {
  require is_safe_pit(terrain, floor), -1 <= top - foot <= 1
  claim floor[top] <= floor[foot] + 1

  if floor[top] > floor[foot] + 1 {
    lower = Block { column: foot, level: floor[top] - 1 }
    upper = Block { column: top, level: floor[top] }
    prove stands(terrain.surface, lower) and not stands(floor, lower)
    prove holds_up(lower, upper) and stands(floor, upper)
    prove holds_nothing_up(floor, lower)
  }
}
