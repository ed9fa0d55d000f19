import ./sketch { at, dig, sketch }

test "buried ore is seen by whoever drilled it, and by everyone once it's bare" {
  var game = Game(sketch([" ... ", "..g.."]), [[2], [3]])
  expect View(game, 0).material(at("c1")) == :gold
  expect View(game, 1).material(at("c1")) is none
  game.play(0, dig("c2"))
  expect View(game, 1).material(at("c1")) == :gold
}

test "a view gives no hint of hidden ground, or of where the others drilled" {
  one = Game(sketch([" ... ", "..g.."]), [[2], [3]])
  other = Game(sketch([" ... ", ".s#.."]), [[1], [3]])
  expect View(one, 1) == View(other, 1)
}
