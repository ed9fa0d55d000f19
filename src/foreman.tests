import ./game { Game }
import ./sketch { at, sketch }

test "the foreman takes the leftmost of equal blocks, whatever the samples show under them" {
  game = Game(sketch([".........", "......g..."]), [[6], [1]])
  expect choose(View(game, 0)) == Bite { first: at("e2") }
}

test "the foreman takes the best block that the wheel can reach" {
  game = Game(sketch(["g...#c.s:"]), [[0], [1]])
  expect choose(View(game, 0)) == Bite { first: at("h1") }
}
