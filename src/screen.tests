import ./game { Game }
import ./sketch { at, dig, sketch }

test "the board shows the wheel, its reach, a bounty and only the viewer's samples" {
  terrain = sketch([
    "  ...  ",
    " ..c.. ",
    "..:g:s.",
  ])
  var game = Game(terrain, [[3], [5]])
  game.play(0, :offer(4, [at("d3"), at("c2")]))
  game.play(1, dig("e3"))
  expect board(View(game, 0), ["ann", "bob"]) == """
                           <@@>
    3            [-1] [-1]*
    2        -1  ....*(Cu)  -1  [-1]
    1   -1  .... :::: (Au) :::: ....  -1
        a    b    c    d    e    f    g    h    i    j    k    l    m
    [In reach]: c3 d3 f2   (Your samples): d
    Cash: ann 16, bob 19
    Open: ann's bounty of 4 on d3 c2
    """
}

test heading {
  0, 120s     => "Turn 1 of 36, 120s left"
  35, 1ms     => "Turn 36 of 36, 1s left"
  35, -1500ms => "Turn 36 of 36, 0s left"
}
