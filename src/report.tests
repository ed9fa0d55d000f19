import ./sketch { at, dig, sketch }

const crew: List<Text> = ["ann", "bob"]

fn Game.play_and_report(edit self, move: Move) -> Text {
  before = self
  @play(@to_move(), move)
  of_move(before, move, self, crew)
}

fn Game.results_if_over(self) -> Text {
  if @is_over() { results(self, crew) } else { "" }
}

test "a short game is told move by move, and then compared with the best pit" {
  var game = Game(sketch([" .. ", "#g:#"]), [[1], [2]])
  expect game.play_and_report(:offer(5, [at("b2")])) == "* ann offers 5 for clearing b2."
  expect game.play_and_report(dig("c2", "b2")) == """
    * bob digs c2 (soil -1) and b2 (soil -1).
    * bob collects ann's bounty of 5 on b2.
    """
  expect game.play_and_report(dig("b1", "a1")) == "* ann digs b1 (gold +24) and a1 (rock -3)."
  _ = game.play_and_report(:offer(2, [at("d1")]))
  _ = game.play_and_report(:offer(1, [at("d1")]))
  expect game.play_and_report(dig("c1", "d1")) == """
    * bob digs c1 (clay -2) and d1 (rock -3).
    * bob's bounty of 2 on d1 is returned.
    * bob collects ann's bounty of 1 on d1.
    """
  expect game.results_if_over() == """

    The shift is over.

    The [pit] you dug: 6 blocks, net +14
    2       [-1] [-1]
    1  [-3] [Au] [-2] [-3]
        a    b    c    d    e    f    g    h    i    j    k    l    m

    The best [pit] you could have dug together: 3 blocks, net +22
    2       [-1] [-1]
    1  #### [Au] :::: ####
        a    b    c    d    e    f    g    h    i    j    k    l    m

    Between you, you missed out on 8.
      ann ends with 35 (digging +21, bounties -6)
      bob ends with 19 (digging -7, bounties +6)
    ann wins.
    """
}

test "players who tie share the win" {
  var game = Game(sketch(["cccc"]), [[1], [2]])
  game.play(0, dig("d1", "c1"))
  game.play(1, dig("b1", "a1"))
  expect game.results_if_over().contains("No crew could do better.")
  expect game.results_if_over().ends_with("ann and bob share the win.")
}
