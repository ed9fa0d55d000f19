import ./sketch { at, sketch }

fn mound() -> Hill { Hill(sketch([" ... ", "..g.."])) }

test "ore is free only once all three blocks over it are gone" {
  var hill = mound()
  last = each("b2", "c2", "d2")
  for name in ["b2", "c2", "d2"] {
    if name != last { _ = hill.dig(at(name)) }
  }

  expect hill.dig(at("c1")) fails :unsafe_slope
  expect hill.dig(at(last)) == :soil
  expect hill.dig(at("c1")) == :gold
}

test "a block in the open may still hold up the slope beside it" {
  var hill = mound()
  expect hill.dig(at(each("a1", "e1"))) fails :unsafe_slope
}

test "nobody digs the air, or the same block twice" {
  var hill = mound()
  _ = hill.dig(at("c2"))
  expect hill.dig(at(each("c2", "c3", "m1"))) fails :no_such_block
}
