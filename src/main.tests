// These tests run the real main on a simulated network and clock, so a wait takes no time and a
// race can be repeated.
import tasks
import server/scenarios { checkpoint, close, send_sigterm, wait, write_bytes }
import ./scenes/helpers {
  begin, begin_with_keys, begin_with_screens, dig_left, dig_left_in_turn, field, first_in_reach,
  gather, receive, send, with_server, with_settings,
}

// ## Starting the server

test "a turn clock that's out of range is a bad option" with scenarios {
  seconds = each(0, 601)
  scenarios.run(main, autostart: false, () => {
    expect scenarios.run_command("--listen 127.0.0.1:8090 --turn-seconds {seconds}").exit_code == 2
  })
}

test "a second server on the same port exits with 1" with scenarios {
  with_server(() => {
    expect scenarios.run_command("--listen 127.0.0.1:8090").exit_code == 1
  })
}

// ## Gathering

test "a crew hears who joins, and other sites don't" with scenarios {
  with_server(() => {
    expect receive("ann").starts_with("WHO DIGS THE DIRT")
    gather(["ann"])
    _ = send("bob", "join quarry bob\r")
    _ = send("cy", "join gulch cy")
    expect receive("ann") == "* bob joins quarry. The crew is ann, bob.\n"
    expect send("ann", "join gulch ann") == "No: you're already at a site.\n"
  })
}

test "a name is taken until its owner hangs up" with scenarios {
  with_server(() => {
    gather(["ann", "bob"])
    expect send("other", "join quarry BOB").ends_with("No: someone at that site has that name.\n")
    close("bob")
    expect receive("ann") == "* bob leaves.\n"
    expect send("other", "join quarry bob").contains("The crew is ann, bob.")
  })
}

test "of six who join at once, four get seats" with scenarios {
  with_server(() => {
    replies = simulate(only: [], () => tasks.map_index(6, i => send("p{i}", "join quarry p{i}")))
    expect replies.count(reply => reply.contains("joins quarry")) == 4
    expect replies.count(reply => reply.contains("already has four players")) == 2
  })
}

// ## Playing

test "README.md's example runs as shown" with scenarios {
  with_server(() => {
    begin(["ann", "bob", "cy"])
    expect send("ann", "offer 4 h8 h7") == """
      * ann offers 4 for clearing h8 h7.

      Turn 2 of 36, 120s left
                                       <@@>
      8                                     [-1]*
      7             -1   -1  [-1] [-1]  -1  ....* -1
      6        -1  .... .... .... .... .... :::: (Cu)  -1
      5   -1  .... :::: :::: :::: :::: :::: :::: (Cu) ....  -1  [-1]  -1
      4  (-1) :::: :::: :::: :::: :::: :::: #### (-2) :::: (Cu) .... ....
      3  (-2) :::: #### #### #### #### #### #### (-3) :::: (-2) :::: ::::
      2  (-2) #### #### #### #### #### #### #### (Au) #### (-2) :::: ::::
      1  (-3) #### #### #### #### #### #### #### (-3) #### (-3) #### ####
          a    b    c    d    e    f    g    h    i    j    k    l    m
      [In reach]: e7 f7 h8 l5   (Your samples): a i k
      Cash: ann 16, bob 20, cy 20
      Open: ann's bounty of 4 on h8 h7
      Waiting for bob.

      """
    expect send("ann", "price i6") == "Price: 4 blocks (1 unseen), net +5 or more: h8 h7 i7 i6\n"
    expect field(send("bob", "price i6"), "Price: ")
      == "4 blocks (2 unseen), net -4 or more: h8 h7 i7 i6"
    _ = send("bob", "dig l5")
    _ = send("cy", "dig h8 h7")
    _ = receive("ann")
    board = send("ann", "dig i7 i6")
    expect field(board, "Turn ").starts_with("5 of") and not board.contains("Open: ")
    expect field(board, "Cash: ") == "ann 23, bob 19, cy 22"
  })
}

test "a player in debt can dig, but can't offer" with scenarios {
  with_server(() => {
    begin(["ann", "bob"])
    _ = send("ann", "offer 20 a1")
    _ = send("bob", "dig e7")
    _ = send("ann", "dig f7")
    _ = send("bob", "dig c7")
    expect field(receive("ann"), "Cash: ") == "ann -1, bob 18"
    expect send("ann", "offer 1 a1") == "No: you don't have that much to set aside.\n"
    expect field(send("ann", "dig b6"), "Cash: ") == "ann -2, bob 18"
  })
}

test "the last turn returns each open bounty, even one that it offers" with scenarios {
  with_server(() => {
    begin(["ann", "bob"])
    dig_left_in_turn(["ann", "bob"], 34)
    _ = send("ann", "offer 5 m1")
    _ = receive("bob")
    for news in [send("bob", "offer 3 m1"), receive("ann")] {
      expect news.lines()[..3] == [
        "* bob offers 3 for clearing m1.",
        "* ann's bounty of 5 on m1 is returned.",
        "* bob's bounty of 3 on m1 is returned.",
      ]
      expect field(news, "ann ends with ") == "43 (digging +23, bounties 0)"
      expect field(news, "bob ends with ") == "7 (digging -13, bounties 0)"
    }
  })
}

test "the best pit may have more blocks than any crew could dig" with scenarios {
  with_settings(["--seed", "81618"], () => {
    begin(["ann", "bob"])
    dig_left_in_turn(["ann", "bob"], 35)
    results = dig_left("bob")
    expect field(results, "The [pit] you dug: ") == "36 blocks, net +16"
    expect field(results, "you could have dug together: ") == "74 blocks, net +52"
    expect results.contains("  bob ends with 41 ") and results.contains("  ann ends with 15 ")
    expect results.ends_with("\nbob wins.\n")
  })
}

test "a game needs two players, and admits no more once it starts" with scenarios {
  with_server(() => {
    expect send("ann", "start").ends_with("No: join a site first.\n")
    gather(["ann"])
    expect send("ann", "start") == "No: a game needs at least two players.\n"
    expect send("ann", "dig a1") == "No: the game hasn't started.\n"
    expect send("ann", "look") == "No: the game hasn't started.\n"
    begin(["bob"])
    expect send("bob", "start") == "No: that game has already started.\n"
    expect send("cy", "join quarry cy").ends_with("No: that game has already started.\n")
    expect send("cy", "join gulch cy").contains("cy joins gulch")
  })
}

test "each player is shown their own samples, and nobody else's" with scenarios {
  with_server(() => {
    names = ["ann", "bob", "cy", "di"]
    screens = begin_with_screens(names)
    var all_holes = Set<Text>()
    for seat, screen in screens {
      var sampled = Set<Text>()
      for row in screen.lines().filter(line => line.get(0) is some('1'..='8')) {
        for at, byte in row.bytes {
          if byte == '(' { sampled.add("{Char(u8('a') + u8(at / 5))}") }
        }
      }

      expect sampled.keys().sorted().join(" ") == field(screen, "(Your samples): ")
      expect screen.ends_with(send(names[seat], "look"))
      all_holes.add_all(sampled)
    }

    expect all_holes.size == 12
  })
}

test "without --seed, one game's hill says nothing of the next" with scenarios {
  with_settings([], () => {
    var boards = Set<Text>()
    for _ in 0..3 {
      begin(["ann", "bob"])
      boards.add(send("ann", "look").cut_text("<@@>").1 else panic("no board"))
      for name in ["ann", "bob"] { _ = send(name, "leave") }
    }

    expect boards.size == 3
  })
}

test "a player who offered last turn is asked only to dig" with scenarios {
  with_server(() => {
    begin(["ann", "bob"])
    _ = send("ann", "offer 1 a1")
    expect field(receive("bob"), "Your move: ") == "dig BLOCK [BLOCK], or offer COINS BLOCK..."
    _ = dig_left("bob")
    expect field(receive("ann"), "Your move: ") == "dig BLOCK [BLOCK]"
  })
}

test "a huge offer is refused like any other that the player can't afford" with scenarios {
  with_server(() => {
    begin(["ann", "bob"])
    for coins in ["9223372036854775808", "9".repeat(500), "+99999999999999999999"] {
      expect send("ann", "offer {coins} h8") == "No: you don't have that much to set aside.\n"
      expect send("bob", "offer {coins} h8") == "No: it isn't your turn.\n"
    }

    for coins in ["-99999999999999999999", "0", "2.5", "99999999999999999999.5"] {
      expect send("ann", "offer {coins} h8")
        == "No: a bounty is a whole number of coins, at least 1.\n"
    }
  })
}

test "a whole game ends with the best pit, and frees the site for another" with scenarios {
  with_server(() => {
    names = ["ann", "bob", "cy"]
    begin(names)
    for turn in 0..35 { expect not dig_left(names[turn % 3]).contains("[pit]") }
    results = dig_left("cy").cut_text("The shift is over.").1 else panic("no results")
    expect results.contains("The best [pit] you could have dug together")
    expect receive("ann").ends_with(results) and receive("bob").ends_with(results)
    expect send("bob", "join quarry bob").contains("The crew is bob.")
  })
}

test "when everyone grabs for a bounty at once, it's paid once" with scenarios {
  with_server(() => {
    names = ["ann", "bob", "cy"]
    begin(names)
    block = first_in_reach(send("ann", "look"))
    expect field(send("ann", "offer 7 {block}"), "Cash: ") == "ann 13, bob 20, cy 20"
    _ = simulate(only: [], () => tasks.map(names, name => send(name, "dig {block}\ndig {block}")))
    expect field(send("ann", "look"), "Cash: ") == "ann 13, bob 26, cy 20"
  })
}

// ## Stalling and leaving

test "the foreman digs for a player who runs out of time, whatever they type" with scenarios {
  with_server(() => {
    begin(["ann", "bob"])
    wait(110s)
    _ = send("ann", "look\ndig a1\nstart")
    expect receive("bob") == ""
    wait(10s)
    news = receive("bob")
    expect news.starts_with("* The foreman takes ann's turn.\n* ann digs ")
    expect field(news, "Turn ") == "2 of 36, 120s left"
    expect dig_left("bob").ends_with("Waiting for ann.\n")
  })
}

test "nobody waits for a player who has left" with scenarios {
  with_server(() => {
    begin(["ann", "bob"])
    expect send("ann", "leave") == "* ann leaves.\n"
    expect field(receive("bob"), "Turn ").starts_with("2 of")
    expect field(dig_left("bob"), "Turn ").starts_with("4 of")
    expect send("ann", "look") == "No: join a site first.\n"
  })
}

test "leaving out of turn doesn't give the player on turn more time" with scenarios {
  way_out = each("leave", "quit")
  with_server(() => {
    begin(["ann", "bob", "cy"])
    wait(110s)
    _ = send("cy", way_out)
    expect receive("bob") == "* cy leaves.\n"
    wait(12s)
    expect receive("bob").starts_with("* The foreman takes ann's turn.\n")
  })
}

test "a player who stops reading doesn't stop the clock" with scenarios {
  with_server(() => {
    begin(["ann", "bob"])
    _ = send("ann", "help\n".repeat(500))
    wait(121s)  // The hall looks at the clock once a second.
    expect field(receive("bob"), "Turn ").starts_with("2 of")
  })
}

test "--turn-seconds sets the clock" with scenarios {
  with_settings(["--turn-seconds", "5"], () => {
    begin(["ann", "bob"])
    wait(3s)
    expect receive("bob") == ""
    wait(2s)
    expect receive("bob").starts_with("* The foreman takes ann's turn.\n")
  })
}

test "a player who hangs up is waited for only once" with scenarios {
  with_server(() => {
    begin(["ann", "bob"])
    close("ann")
    expect receive("bob") == "* ann has lost the connection.\n"
    wait(120s)
    expect field(receive("bob"), "Turn ").starts_with("2 of")
    expect field(dig_left("bob"), "Turn ").starts_with("4 of")
  })
}

// ## Coming back

test "a key brings back a player's seat and samples, even if everyone was cut off" with scenarios {
  with_server(() => {
    rejoin = begin_with_keys(["ann", "bob"])[0]
    samples = field(send("ann", "look"), "(Your samples): ")
    close("ann")
    close("bob")
    wait(30s)
    expect field(send("phone", rejoin), "(Your samples): ") == samples
    expect dig_left("phone").starts_with("* ann digs ")
  })
}

test "a player who is cut off just before their deadline has time to come back" with scenarios {
  with_server(() => {
    rejoin = begin_with_keys(["ann", "bob"])[0]
    wait(118s)
    close("ann")
    wait(4s)
    expect field(dig_left("bob"), "Turn ").starts_with("3 of")
    expect send("phone", rejoin).contains("Your move")
  })
}

test "rejoining doesn't buy more time" with scenarios {
  hangs_up_first = each(false, true)
  with_server(() => {
    rejoin = begin_with_keys(["ann", "bob"])[0]
    wait(110s)
    if hangs_up_first { close("ann") }
    expect field(send("phone", rejoin), "Turn ") == "1 of 36, 10s left"
    wait(12s)
    expect receive("bob").contains("* ann is back.\n* The foreman takes ann's turn.\n")
  })
}

test "a seat has one connection, however many use its key at once" with scenarios {
  with_server(() => {
    rejoin = begin_with_keys(["ann", "bob"])[0]
    _ = simulate(only: [], () => tasks.map(["phone", "laptop"], name => send(name, rejoin)))
    expect receive("ann") == "Your seat has moved to another connection.\n"
    screens = ["ann", "phone", "laptop"].map(name => send(name, "look"))
    expect screens.count(screen => screen.ends_with("No: join a site first.\n")) == 2
  })
}

test "each key opens its owner's seat, with their samples" with scenarios {
  with_server(() => {
    names = ["ann", "bob", "cy", "di"]
    for seat, screen in begin_with_screens(names) {
      reply = send("phone{seat}", field(screen, "come back with: "))
      expect reply.contains("* {names[seat]} is back.")
      expect field(reply, "(Your samples): ") == field(screen, "(Your samples): ")
    }
  })
}

test "an incomplete rejoin is shown its form, and can be tried again" with scenarios {
  with_server(() => {
    key = field(begin_with_keys(["ann", "bob"])[1], "rejoin quarry ")
    _ = receive("phone")
    for line in ["rejoin", "rejoin quarry", "rejoin {key}", "rejoin quarry a b"] {
      expect send("phone", line) == "No: give the site and your key, as in: rejoin quarry KEY.\n"
    }

    expect send("phone", "rejoin quarry {key}").starts_with("* bob is back.\n")
  })
}

test "a player who has a seat can't rejoin, with a wrong key or with another's" with scenarios {
  with_server(() => {
    bobs_line = begin_with_keys(["ann", "bob"])[1]
    for line in ["rejoin quarry guess", bobs_line[..]] {
      expect send("ann", line) == "No: you're already at a site.\n"
    }

    expect field(send("ann", "look"), "(Your samples): ") == "c g k"
    expect receive("bob") == ""
  })
}

const wrong_key = "Goodbye: no game in progress has that site and key.\n"

test "a key has to be exact" with scenarios {
  with_server(() => {
    rejoin = begin_with_keys(["ann", "bob"])[0]
    shortened = rejoin[..rejoin.size - 1]
    for number, guess in [shortened, "{shortened}x", "{rejoin}0"] {
      expect send("eve{number}", guess).ends_with(wrong_key)
    }
  })
}

test "a key stops working when its game ends, even if the same game is dealt again" with scenarios {
  with_server(() => {
    rejoin = begin_with_keys(["ann", "bob"])[0]
    for name in ["ann", "bob"] { _ = send(name, "leave") }
    expect send("phone", rejoin).ends_with(wrong_key)
    begin(["ann", "bob"])
    expect send("laptop", rejoin).ends_with(wrong_key)
  })
}

test "a wrong key gets no seat and no second try" with scenarios {
  with_server(() => {
    rejoin = begin_with_keys(["ann", "bob"])[0]
    reply = write_bytes("eve", "rejoin quarry {"0".repeat(32)}\n{rejoin}\n", 1s)
    expect reply.bytes().ends_with(wrong_key)
    expect reply.is_closed()
    expect receive("ann") == ""
  })
}

// ## Connections

test "help is there before joining" with scenarios {
  with_server(() => {
    expect send("ann", "help").contains("Cu copper +8   Ag silver +14   Au gold +24")
  })
}

test "quitting gives up the seat and closes the connection" with scenarios {
  with_server(() => {
    begin(["ann", "bob"])
    reply = write_bytes("ann", "quit\n", 1s)
    expect reply.bytes() == "* ann leaves.\nGoodbye.\n" and reply.is_closed()
    expect receive("bob").contains("Your move")
  })
}

test "a typo keeps the connection, and an endless line ends it" with scenarios {
  with_server(() => {
    gather(["ann"])
    expect send("ann", "") == ""
    expect send("ann", "jion").starts_with("No: that isn't a command")
    expect send("ann", "x".repeat(2000)) == "Goodbye: that line is too long.\n"
  })
}

test "a command that takes no arguments isn't one with more words after it" with scenarios {
  with_server(() => {
    begin(["ann", "bob"])
    for line in ["start now", "look here", "help dig", "leave now", "quit now"] {
      expect send("ann", line) == "No: that isn't a command. Type help for a list.\n"
    }

    board = send("ann", "look")
    expect field(board, "Turn ").starts_with("1 of") and board.contains("Your move")
    expect receive("bob") == ""
  })
}

test "a line can have 1,024 bytes, and no more" with scenarios {
  with_server(() => {
    expect send("ann", "help".pad_end(1024)).contains("You share one wheel")
    expect send("ann", "help".pad_end(1025)) == "Goodbye: that line is too long.\n"
  })
}

test "silence ends a connection after an hour, or after two minutes in a line" with scenarios {
  (typed, limit) = each(("", 1h), ("loo", 2m))
  with_server(() => {
    gather(["ann"])
    _ = write_bytes("ann", typed, 1s)
    wait(limit - 10s)
    expect receive("ann") == ""
    wait(20s)
    expect receive("ann") == "Goodbye: you've been quiet for too long.\n"
  })
}

test "a full server turns a newcomer away, and keeps its players" with scenarios {
  with_server(() => {
    begin(["ann", "bob"])
    _ = tasks.map_index(1998, max_tasks: 50, number => send("guest{number}", "look"))
    expect send("late", "look") == "Goodbye: the server is full.\n"
    expect dig_left("ann").starts_with("* ann digs ")
  })
}

test "a flood of commands is slowed, and doesn't hold up a shutdown" with scenarios {
  with_server(() => {
    gather(["ann"])
    _ = send("eve", "join quarry eve\nleave\n".repeat(2000))
    expect 50 <= receive("ann").lines().size <= 65
    since = checkpoint()
    send_sigterm()
    expect since.exit_codes() == [0]
    expect checkpoint().at - since.at < 1000
  })
}

test "a flood of blank lines is slowed too" with scenarios {
  with_server(() => {
    gather(["eve"])
    expect send("eve", "\n".repeat(100) + "look") == ""
    wait(7s)
    expect receive("eve") == ""
    wait(1s)
    expect receive("eve") == "No: the game hasn't started.\n"
  })
}

test "a player can't cut off a slow rival by rejoining from many connections" with scenarios {
  with_server(() => {
    name = "e".repeat(16)
    rejoin = begin_with_keys([name, "bob"])[0]
    _ = tasks.map_index(110, number => send("eve{number}", "{rejoin}\n".repeat(45)))
    expect not receive("bob").contains("Goodbye")
    expect send("bob", "look").ends_with("Waiting for {name}.\n")
  })
}

test "a web page can't post commands to the port" with scenarios {
  with_server(() => {
    gather(["ann"])
    _ = send("browser", "POST / HTTP/1.1\r\nHost: x\r\n\r\njoin quarry eve")
    expect receive("ann") == ""
  })
}

test "a shutdown says goodbye, and doesn't wait for an idle player" with scenarios {
  with_server(() => {
    gather(["ann"])
    since = checkpoint()
    send_sigterm()
    expect since.exit_codes() == [0]
    expect checkpoint().at - since.at < 1000
    expect receive("ann") == "Goodbye: the server is shutting down.\n"
  })
}
