// These tests run the real main on a simulated network and clock, so a wait takes no time and a
// race can be repeated.
import tasks
import server/scenarios { checkpoint, close, send_sigterm, wait, write_bytes }
import ./scenes/helpers {
  begin, begin_with_screens, dig_left, dig_left_in_turn, field, first_in_reach, gather, receive,
  send, with_server, with_settings,
}

// ## Starting the server

test "a turn clock that's out of range is a bad option" with scenarios {
  seconds = each(0, 601)
  scenarios.run(main, autostart: false, () => {
    expect scenarios.run_command("--listen 127.0.0.1:8090 --turn-seconds {seconds}").exit_code == 2
  })
}

test "a second server on the same port exits with 1" with scenarios {
  with_server(() => {
    expect scenarios.run_command("--listen 127.0.0.1:8090").exit_code == 1
  })
}

// ## Gathering

test "a crew hears who joins, and other sites don't" with scenarios {
  with_server(() => {
    expect receive("ann").starts_with("WHO DIGS THE DIRT")
    gather(["ann"])
    _ = send("bob", "join quarry bob\r")
    _ = send("cy", "join gulch cy")
    expect receive("ann") == "* bob joins quarry. The crew is ann, bob.\n"
    expect send("ann", "join gulch ann") == "No: you're already at a site.\n"
  })
}

test "a name is taken until its owner hangs up" with scenarios {
  with_server(() => {
    gather(["ann", "bob"])
    expect send("other", "join quarry BOB").ends_with("No: someone at that site has that name.\n")
    close("bob")
    expect receive("ann") == "* bob leaves.\n"
    expect send("other", "join quarry bob").contains("The crew is ann, bob.")
  })
}

test "of six who join at once, four get seats" with scenarios {
  with_server(() => {
    replies = simulate(only: [], () => tasks.map_index(6, i => send("p{i}", "join quarry p{i}")))
    expect replies.count(reply => reply.contains("joins quarry")) == 4
    expect replies.count(reply => reply.contains("already has four players")) == 2
  })
}

// ## Playing

test "README.md's example runs as shown" with scenarios {
  with_server(() => {
    begin(["ann", "bob", "cy"])
    expect send("ann", "offer 4 h8 h7") == """
      * ann offers 4 for clearing h8 h7.

      Turn 2 of 36, 120s left
                                       <@@>
      8                                     [-1]*
      7             -1   -1  [-1] [-1]  -1  ....* -1
      6        -1  .... .... .... .... .... :::: (Cu)  -1
      5   -1  .... :::: :::: :::: :::: :::: :::: (Cu) ....  -1  [-1]  -1
      4  (-1) :::: :::: :::: :::: :::: :::: #### (-2) :::: (Cu) .... ....
      3  (-2) :::: #### #### #### #### #### #### (-3) :::: (-2) :::: ::::
      2  (-2) #### #### #### #### #### #### #### (Au) #### (-2) :::: ::::
      1  (-3) #### #### #### #### #### #### #### (-3) #### (-3) #### ####
          a    b    c    d    e    f    g    h    i    j    k    l    m
      [In reach]: e7 f7 h8 l5   (Your samples): a i k
      Cash: ann 16, bob 20, cy 20
      Open: ann's bounty of 4 on h8 h7
      Waiting for bob.

      """
    expect send("ann", "price i6") == "Price: 4 blocks (1 unseen), net +5 or more: h8 h7 i7 i6\n"
    expect field(send("bob", "price i6"), "Price: ")
      == "4 blocks (2 unseen), net -4 or more: h8 h7 i7 i6"
    _ = send("bob", "dig l5")
    _ = send("cy", "dig h8 h7")
    _ = receive("ann")
    board = send("ann", "dig i7 i6")
    expect field(board, "Turn ").starts_with("5 of") and not board.contains("Open: ")
    expect field(board, "Cash: ") == "ann 23, bob 19, cy 22"
  })
}

test "a player in debt can dig, but can't offer" with scenarios {
  with_server(() => {
    begin(["ann", "bob"])
    _ = send("ann", "offer 20 a1")
    _ = send("bob", "dig e7")
    _ = send("ann", "dig f7")
    _ = send("bob", "dig c7")
    expect field(receive("ann"), "Cash: ") == "ann -1, bob 18"
    expect send("ann", "offer 1 a1") == "No: you don't have that much to set aside.\n"
    expect field(send("ann", "dig b6"), "Cash: ") == "ann -2, bob 18"
  })
}

test "the last turn returns each open bounty, even one that it offers" with scenarios {
  with_server(() => {
    begin(["ann", "bob"])
    dig_left_in_turn(["ann", "bob"], 34)
    _ = send("ann", "offer 5 m1")
    _ = receive("bob")
    for news in [send("bob", "offer 3 m1"), receive("ann")] {
      expect news.lines()[..3] == [
        "* bob offers 3 for clearing m1.",
        "* ann's bounty of 5 on m1 is returned.",
        "* bob's bounty of 3 on m1 is returned.",
      ]
      expect field(news, "ann ends with ") == "43 (digging +23, bounties 0)"
      expect field(news, "bob ends with ") == "7 (digging -13, bounties 0)"
    }
  })
}

test "the best pit may have more blocks than any crew could dig" with scenarios {
  with_settings(["--seed", "81618"], () => {
    begin(["ann", "bob"])
    dig_left_in_turn(["ann", "bob"], 35)
    results = dig_left("bob")
    expect field(results, "The [pit] you dug: ") == "36 blocks, net +16"
    expect field(results, "you could have dug together: ") == "74 blocks, net +52"
    expect results.contains("  bob ends with 41 ") and results.contains("  ann ends with 15 ")
    expect results.ends_with("\nbob wins.\n")
  })
}

test "a game needs two players, and admits no more once it starts" with scenarios {
  with_server(() => {
    expect send("ann", "start").ends_with("No: join a site first.\n")
    gather(["ann"])
    expect send("ann", "start") == "No: a game needs at least two players.\n"
    expect send("ann", "dig a1") == "No: the game hasn't started.\n"
    expect send("ann", "look") == "No: the game hasn't started.\n"
    begin(["bob"])
    expect send("bob", "start") == "No: that game has already started.\n"
    expect send("cy", "join quarry cy").ends_with("No: that game has already started.\n")
    expect send("cy", "join gulch cy").contains("cy joins gulch")
  })
}

test "each player is shown their own samples, and nobody else's" with scenarios {
  with_server(() => {
    names = ["ann", "bob", "cy", "di"]
    screens = begin_with_screens(names)
    var all_holes = Set<Text>()
    for seat, screen in screens {
      var sampled = Set<Text>()
      for row in screen.lines().filter(line => line.get(0) is some('1'..='8')) {
        for at, byte in row.bytes {
          if byte == '(' { sampled.add("{Char(u8('a') + u8(at / 5))}") }
        }
      }

      expect sampled.keys().sorted().join(" ") == field(screen, "(Your samples): ")
      expect screen.ends_with(send(names[seat], "look"))
      all_holes.add_all(sampled)
    }

    expect all_holes.size == 12
  })
}

test "without --seed, one game's hill says nothing of the next" with scenarios {
  with_settings([], () => {
    var boards = Set<Text>()
    for _ in 0..3 {
      begin(["ann", "bob"])
      boards.add(send("ann", "look").cut_text("<@@>").1 else panic("no board"))
      for name in ["ann", "bob"] { _ = send(name, "leave") }
    }

    expect boards.size == 3
  })
}

test "a player who offered last turn is asked only to dig" with scenarios {
  with_server(() => {
    begin(["ann", "bob"])
    _ = send("ann", "offer 1 a1")
    expect field(receive("bob"), "Your move: ") == "dig BLOCK [BLOCK], or offer COINS BLOCK..."
    _ = dig_left("bob")
    expect field(receive("ann"), "Your move: ") == "dig BLOCK [BLOCK]"
  })
}

test "a huge offer is refused like any other that the player can't afford" with scenarios {
  with_server(() => {
    begin(["ann", "bob"])
    for coins in ["9223372036854775808", "9".repeat(500), "+99999999999999999999"] {
      expect send("ann", "offer {coins} h8") == "No: you don't have that much to set aside.\n"
      expect send("bob", "offer {coins} h8") == "No: it isn't your turn.\n"
    }

    for coins in ["-99999999999999999999", "0", "2.5", "99999999999999999999.5"] {
      expect send("ann", "offer {coins} h8")
        == "No: a bounty is a whole number of coins, at least 1.\n"
    }
  })
}

test "a whole game ends with the best pit, and frees the site for another" with scenarios {
  with_server(() => {
    names = ["ann", "bob", "cy"]
    begin(names)
    for turn in 0..35 { expect not dig_left(names[turn % 3]).contains("[pit]") }
    results = dig_left("cy").cut_text("The shift is over.").1 else panic("no results")
    expect results.contains("The best [pit] you could have dug together")
    expect receive("ann").ends_with(results) and receive("bob").ends_with(results)
    expect send("bob", "join quarry bob").contains("The crew is bob.")
  })
}

test "when everyone grabs for a bounty at once, it's paid once" with scenarios {
  with_server(() => {
    names = ["ann", "bob", "cy"]
    begin(names)
    block = first_in_reach(send("ann", "look"))
    expect field(send("ann", "offer 7 {block}"), "Cash: ") == "ann 13, bob 20, cy 20"
    _ = simulate(only: [], () => tasks.map(names, name => send(name, "dig {block}\ndig {block}")))
    expect field(send("ann", "look"), "Cash: ") == "ann 13, bob 26, cy 20"
  })
}

// ## Connections

test "help is there before joining" with scenarios {
  with_server(() => {
    expect send("ann", "help").contains("Cu copper +8   Ag silver +14   Au gold +24")
  })
}

test "quitting gives up the seat and closes the connection" with scenarios {
  with_server(() => {
    begin(["ann", "bob"])
    reply = write_bytes("ann", "quit\n", 1s)
    expect reply.bytes() == "* ann leaves.\nGoodbye.\n" and reply.is_closed()
    expect receive("bob").contains("Your move")
  })
}

test "a typo keeps the connection, and an endless line ends it" with scenarios {
  with_server(() => {
    gather(["ann"])
    expect send("ann", "") == ""
    expect send("ann", "jion").starts_with("No: that isn't a command")
    expect send("ann", "x".repeat(2000)) == "Goodbye: that line is too long.\n"
  })
}

test "a command that takes no arguments isn't one with more words after it" with scenarios {
  with_server(() => {
    begin(["ann", "bob"])
    for line in ["start now", "look here", "help dig", "leave now", "quit now"] {
      expect send("ann", line) == "No: that isn't a command. Type help for a list.\n"
    }

    board = send("ann", "look")
    expect field(board, "Turn ").starts_with("1 of") and board.contains("Your move")
    expect receive("bob") == ""
  })
}

test "a line can have 1,024 bytes, and no more" with scenarios {
  with_server(() => {
    expect send("ann", "help".pad_end(1024)).contains("You share one wheel")
    expect send("ann", "help".pad_end(1025)) == "Goodbye: that line is too long.\n"
  })
}

test "silence ends a connection after an hour, or after two minutes in a line" with scenarios {
  (typed, limit) = each(("", 1h), ("loo", 2m))
  with_server(() => {
    gather(["ann"])
    _ = write_bytes("ann", typed, 1s)
    wait(limit - 10s)
    expect receive("ann") == ""
    wait(20s)
    expect receive("ann") == "Goodbye: you've been quiet for too long.\n"
  })
}

test "a full server turns a newcomer away, and keeps its players" with scenarios {
  with_server(() => {
    begin(["ann", "bob"])
    _ = tasks.map_index(1998, max_tasks: 50, number => send("guest{number}", "look"))
    expect send("late", "look") == "Goodbye: the server is full.\n"
    expect dig_left("ann").starts_with("* ann digs ")
  })
}

test "a flood of commands is slowed, and doesn't hold up a shutdown" with scenarios {
  with_server(() => {
    gather(["ann"])
    _ = send("eve", "join quarry eve\nleave\n".repeat(2000))
    expect 50 <= receive("ann").lines().size <= 65
    since = checkpoint()
    send_sigterm()
    expect since.exit_codes() == [0]
    expect checkpoint().at - since.at < 1000
  })
}

test "a flood of blank lines is slowed too" with scenarios {
  with_server(() => {
    gather(["eve"])
    expect send("eve", "\n".repeat(100) + "look") == ""
    wait(7s)
    expect receive("eve") == ""
    wait(1s)
    expect receive("eve") == "No: the game hasn't started.\n"
  })
}

test "a web page can't post commands to the port" with scenarios {
  with_server(() => {
    gather(["ann"])
    _ = send("browser", "POST / HTTP/1.1\r\nHost: x\r\n\r\njoin quarry eve")
    expect receive("ann") == ""
  })
}

test "a shutdown says goodbye, and doesn't wait for an idle player" with scenarios {
  with_server(() => {
    gather(["ann"])
    since = checkpoint()
    send_sigterm()
    expect since.exit_codes() == [0]
    expect checkpoint().at - since.at < 1000
    expect receive("ann") == "Goodbye: the server is shutting down.\n"
  })
}
