// Boards, digs and offers.
import tasks
import server/scenarios
import ./helpers {
  begin, begin_with_screens, dig_left, field, first_in_reach, receive, send, with_server,
  with_settings,
}

test "README.md's example runs as shown" with scenarios {
  with_server(() => {
    begin(["ann", "bob", "cy"])
    expect send("ann", "offer 4 h8 h7") == """
      * ann offers 4 for clearing h8 h7.

      Turn 2 of 36, 120s left
                                       <@@>
      8                                     [-1]*
      7             -1   -1  [-1] [-1]  -1  ....* -1
      6        -1  .... .... .... .... .... :::: (Cu)  -1
      5   -1  .... :::: :::: :::: :::: :::: :::: (Cu) ....  -1  [-1]  -1
      4  (-1) :::: :::: :::: :::: :::: :::: #### (-2) :::: (Cu) .... ....
      3  (-2) :::: #### #### #### #### #### #### (-3) :::: (-2) :::: ::::
      2  (-2) #### #### #### #### #### #### #### (Au) #### (-2) :::: ::::
      1  (-3) #### #### #### #### #### #### #### (-3) #### (-3) #### ####
          a    b    c    d    e    f    g    h    i    j    k    l    m
      [In reach]: e7 f7 h8 l5   (Your samples): a i k
      Cash: ann 16, bob 20, cy 20
      Open: ann's bounty of 4 on h8 h7
      Waiting for bob.

      """
    expect send("ann", "price i6") == "Price: 4 blocks (1 unseen), net +5 or more: h8 h7 i7 i6\n"
    expect field(send("bob", "price i6"), "Price: ")
      == "4 blocks (2 unseen), net -4 or more: h8 h7 i7 i6"
    _ = send("bob", "dig l5")
    _ = send("cy", "dig h8 h7")
    _ = receive("ann")
    board = send("ann", "dig i7 i6")
    expect field(board, "Turn ").starts_with("5 of") and not board.contains("Open: ")
    expect field(board, "Cash: ") == "ann 23, bob 19, cy 22"
  })
}

test "a player in debt can dig, but can't offer" with scenarios {
  with_server(() => {
    begin(["ann", "bob"])
    _ = send("ann", "offer 20 a1")
    _ = send("bob", "dig e7")
    _ = send("ann", "dig f7")
    _ = send("bob", "dig c7")
    expect field(receive("ann"), "Cash: ") == "ann -1, bob 18"
    expect send("ann", "offer 1 a1") == "No: you don't have that much to set aside.\n"
    expect field(send("ann", "dig b6"), "Cash: ") == "ann -2, bob 18"
  })
}

test "each player is shown their own samples, and nobody else's" with scenarios {
  with_server(() => {
    names = ["ann", "bob", "cy", "di"]
    screens = begin_with_screens(names)
    var all_holes = Set<Text>()
    for seat, screen in screens {
      var sampled = Set<Text>()
      for row in screen.lines().filter(line => line.get(0) is some('1'..='8')) {
        for at, byte in row.bytes {
          if byte == '(' { sampled.add("{Char(u8('a') + u8(at / 5))}") }
        }
      }

      expect sampled.keys().sorted().join(" ") == field(screen, "(Your samples): ")
      expect screen.ends_with(send(names[seat], "look"))
      all_holes.add_all(sampled)
    }

    expect all_holes.size == 12
  })
}

test "without --seed, one game's hill says nothing of the next" with scenarios {
  with_settings([], () => {
    var boards = Set<Text>()
    for _ in 0..3 {
      begin(["ann", "bob"])
      boards.add(send("ann", "look").cut_text("<@@>").1 else panic("no board"))
      for name in ["ann", "bob"] { _ = send(name, "leave") }
    }

    expect boards.size == 3
  })
}

test "a player who offered last turn is asked only to dig" with scenarios {
  with_server(() => {
    begin(["ann", "bob"])
    _ = send("ann", "offer 1 a1")
    expect field(receive("bob"), "Your move: ") == "dig BLOCK [BLOCK], or offer COINS BLOCK..."
    _ = dig_left("bob")
    expect field(receive("ann"), "Your move: ") == "dig BLOCK [BLOCK]"
  })
}

test "a huge offer is refused like any other that the player can't afford" with scenarios {
  with_server(() => {
    begin(["ann", "bob"])
    for coins in ["9223372036854775808", "9".repeat(500), "+99999999999999999999"] {
      expect send("ann", "offer {coins} h8") == "No: you don't have that much to set aside.\n"
      expect send("bob", "offer {coins} h8") == "No: it isn't your turn.\n"
    }

    for coins in ["-99999999999999999999", "0", "2.5", "99999999999999999999.5"] {
      expect send("ann", "offer {coins} h8")
        == "No: a bounty is a whole number of coins, at least 1.\n"
    }
  })
}

test "when everyone grabs for a bounty at once, it's paid once" with scenarios {
  with_server(() => {
    names = ["ann", "bob", "cy"]
    begin(names)
    block = first_in_reach(send("ann", "look"))
    expect field(send("ann", "offer 7 {block}"), "Cash: ") == "ann 13, bob 20, cy 20"
    _ = simulate(only: [], () => tasks.map(names, name => send(name, "dig {block}\ndig {block}")))
    expect field(send("ann", "look"), "Cash: ") == "ann 13, bob 26, cy 20"
  })
}
