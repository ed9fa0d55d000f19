// What happens to a player who is slow, leaves or is cut off.
import tasks
import server/scenarios { close, wait, write_bytes }
import ./helpers {
  begin, begin_with_keys, dig_left, dig_left_in_turn, field, receive, send, with_server,
  with_settings,
}

// Waits for the current turn to run out, and returns what this player then hears.
fn time_out(listener: Str) -> Text { write_bytes(listener, "", 122s).bytes().utf8_lossy() }

// ## A turn that runs out

test "the foreman digs for a player who runs out of time, whatever they type" with scenarios {
  with_server(() => {
    begin(["ann", "bob"])
    wait(110s)
    _ = send("ann", "look\ndig a1\nstart")
    expect receive("bob") == ""
    wait(10s)
    news = receive("bob")
    expect news.starts_with("* The foreman takes ann's turn.\n* ann digs ")
    expect field(news, "Turn ") == "2 of 36, 120s left"
    expect dig_left("bob").ends_with("Waiting for ann.\n")
  })
}

test "a player who stops reading doesn't stop the clock" with scenarios {
  with_server(() => {
    begin(["ann", "bob"])
    _ = send("ann", "help\n".repeat(500))
    wait(121s)  // The hall looks at the clock once a second.
    expect field(receive("bob"), "Turn ").starts_with("2 of")
  })
}

test "--turn-seconds sets the clock" with scenarios {
  with_settings(["--turn-seconds", "5"], () => {
    begin(["ann", "bob"])
    wait(3s)
    expect receive("bob") == ""
    wait(2s)
    expect receive("bob").starts_with("* The foreman takes ann's turn.\n")
  })
}

// ## Leaving and being cut off

test "nobody waits for a player who has left" with scenarios {
  with_server(() => {
    begin(["ann", "bob"])
    expect send("ann", "leave") == "* ann leaves.\n"
    expect field(receive("bob"), "Turn ").starts_with("2 of")
    expect field(dig_left("bob"), "Turn ").starts_with("4 of")
    expect send("ann", "look") == "No: join a site first.\n"
  })
}

test "leaving out of turn doesn't give the player on turn more time" with scenarios {
  way_out = each("leave", "quit")
  with_server(() => {
    begin(["ann", "bob", "cy"])
    wait(110s)
    _ = send("cy", way_out)
    expect receive("bob") == "* cy leaves.\n"
    wait(12s)
    expect receive("bob").starts_with("* The foreman takes ann's turn.\n")
  })
}

test "a player who hangs up is waited for only once" with scenarios {
  with_server(() => {
    begin(["ann", "bob"])
    close("ann")
    expect receive("bob") == "* ann has lost the connection.\n"
    wait(120s)
    expect field(receive("bob"), "Turn ").starts_with("2 of")
    expect field(dig_left("bob"), "Turn ").starts_with("4 of")
  })
}

test "a player who is cut off just before their deadline has time to come back" with scenarios {
  with_server(() => {
    rejoin = begin_with_keys(["ann", "bob"])[0]
    wait(118s)
    close("ann")
    wait(4s)
    expect field(dig_left("bob"), "Turn ").starts_with("3 of")
    expect send("phone", rejoin).contains("Your move")
  })
}

test "rejoining doesn't buy more time" with scenarios {
  hangs_up_first = each(false, true)
  with_server(() => {
    rejoin = begin_with_keys(["ann", "bob"])[0]
    wait(110s)
    if hangs_up_first { close("ann") }
    expect field(send("phone", rejoin), "Turn ") == "1 of 36, 10s left"
    wait(12s)
    expect receive("bob").contains("* ann is back.\n* The foreman takes ann's turn.\n")
  })
}

// ## Two missed turns in a row

test "a player who misses two turns in a row leaves, and can come back" with scenarios {
  with_server(() => {
    rejoin = begin_with_keys(["ann", "bob"])[1]
    _ = send("ann", "dig e7")
    expect time_out("ann").starts_with("* The foreman takes bob's turn.\n* bob digs c7 ")
    _ = send("ann", "dig b6")
    _ = send("bob", "look")

    notice = "* bob has missed too many turns, and leaves.\n"
    news = time_out("ann")
    expect news.starts_with("{notice}* The foreman takes bob's turn.\n* bob digs a5 ")
    expect not news.contains("rejoin")
    expect receive("bob") == "{notice}Come back with: {rejoin}\n"

    reply = send("ann", "dig d7")
    expect field(reply, "* bob digs ").starts_with("c6 ")
    expect field(reply, "Turn ") == "7 of 36, 120s left"
    expect send("bob", "look") == "No: join a site first.\n"

    expect send("bob", rejoin).starts_with("* bob is back.\n")
    expect field(send("ann", "dig b5"), "Turn ") == "8 of 36, 120s left"
    expect time_out("ann").starts_with("* The foreman takes bob's turn.\n")
    expect field(send("bob", "look"), "Turn ").starts_with("9 of")
  })
}

test "a second missed turn costs the seat and the results, if it's the game's last" with scenarios {
  with_server(() => {
    rejoin = begin_with_keys(["ann", "bob"])[1]
    dig_left_in_turn(["ann", "bob"], 33)
    expect field(time_out("ann"), "Turn ").starts_with("35 of")
    _ = dig_left("ann")
    _ = receive("bob")

    notice = "* bob has missed too many turns, and leaves.\n"
    news = time_out("ann")
    expect news.starts_with("{notice}* The foreman takes bob's turn.\n* bob digs i6 ")
    expect news.contains("  ann ends with 41 ") and news.contains("  bob ends with 15 ")
    expect receive("bob") == "{notice}Come back with: {rejoin}\n"
    expect send("bob", rejoin) == "Goodbye: no game in progress has that site and key.\n"
  })
}

test "a move between two missed turns keeps the seat" with scenarios {
  with_server(() => {
    begin(["ann", "bob"])
    _ = send("ann", "dig e7")
    _ = time_out("ann")
    _ = send("ann", "dig b6")
    wait(10s)
    expect send("bob", "dig a5").contains("* bob digs a5 ")
    _ = send("ann", "dig d7")
    expect time_out("ann").starts_with("* The foreman takes bob's turn.\n")
    expect field(send("ann", "offer 1 a1"), "Turn ") == "8 of 36, 120s left"
    expect send("bob", "look").contains("Your move")
  })
}

test "when nobody moves, the last person connected is waited for to the end" with scenarios {
  with_server(() => {
    begin(["ann", "bob"])
    for _ in 0..2 { expect time_out("bob").starts_with("* The foreman takes ") }
    expect time_out("bob").starts_with("* ann has missed too many turns, and leaves.\n")
    for turn in 6..=36 by 2 {
      expect field(time_out("bob"), "Turn ") == "{turn} of 36, 120s left"
    }

    expect time_out("bob").contains("The shift is over.")
  })
}

test "a computer player isn't another person, so a lone player keeps her seat" with scenarios {
  with_server(() => {
    begin(["ann"], rookie: "rex")
    for turn in 3..=35 by 2 {
      expect field(time_out("ann"), "Turn ") == "{turn} of 36, 120s left"
    }

    expect time_out("ann").contains("The shift is over.")
  })
}

test "turns that were missed with nobody else connected count once someone is" with scenarios {
  with_server(() => {
    rejoin = begin_with_keys(["ann", "bob"])[1]
    close("bob")
    _ = receive("ann")
    for _ in 0..4 { expect time_out("ann").starts_with("* The foreman takes ") }
    _ = send("bob", rejoin)
    expect time_out("bob").starts_with("* ann has missed too many turns, and leaves.\n")
  })
}

// ## A late move

const too_late = "No: too late, the foreman took that turn. Check the board and try again.\n"

// Lets ann's first turn against a rookie run out, and returns the line that brings her back.
fn miss_a_turn_against_rex() -> Text {
  rejoin = begin_with_keys(["ann"], rookie: "rex")[0]
  expect time_out("ann").contains("* ann digs e7 (soil -1).\n* rex digs c7 ")
  rejoin
}

test "a move that comes just after the foreman's isn't played on the next turn" with scenarios {
  with_server(() => {
    _ = miss_a_turn_against_rex()
    wait(4s)
    for move in ["dig f7", "offer 10 h8"] { expect send("ann", move) == too_late }
    board = send("ann", "look")
    expect field(board, "Turn ") == "3 of 36, 116s left"
    expect field(board, "Cash: ") == "ann 19, rex 19" and not board.contains("bounty")
    wait(1.6s)
    reply = send("ann", "dig f7")
    expect reply.starts_with("* ann digs f7 ") and field(reply, "Turn ").starts_with("5 of")
  })
}

test "on a short clock, a move is too late for only half a turn" with scenarios {
  with_settings(["--seed", "7", "--turn-seconds", "4"], () => {
    _ = miss_a_turn_against_rex()
    wait(1s)
    expect send("ann", "dig f7") == too_late
    wait(1.8s)
    expect send("ann", "dig f7").starts_with("* ann digs f7 ")
  })
}

test "a late move is refused whoever's turn it is, and other seats play on" with scenarios {
  with_server(() => {
    begin(["ann", "bob"])
    _ = time_out("ann")
    expect send("ann", "dig f7") == too_late
    expect send("bob", "dig c7").contains("* bob digs c7 ")
    _ = receive("ann")
    expect send("ann", "dig f7") == too_late
  })
}

test "a late move that races another player's is never played" with scenarios {
  with_server(() => {
    begin(["ann", "bob"])
    _ = time_out("ann")
    lines = [("ann", "dig f7"), ("bob", "dig c7")]
    replies = simulate(only: [], () => tasks.map(lines, ((name, line)) => send(name, line)))
    expect (replies[0] + receive("ann")).contains(too_late)
    expect field(send("ann", "look"), "Turn ").starts_with("3 of")
  })
}

test "only a well-formed move is too late, and rejoining doesn't let it through" with scenarios {
  with_server(() => {
    rejoin = miss_a_turn_against_rex()
    expect send("ann", "dig") == "No: name one block or two, as in: dig f6 g5.\n"
    expect send("ann", "price h8") == "Price: 1 block, net -1: h8\n"
    expect send("ann", "dig a1") == too_late
    expect send("phone", rejoin).contains("* ann is back.")
    expect send("phone", "dig f7") == too_late
  })
}

test "a turn that the foreman takes for a player who left makes no move late" with scenarios {
  with_server(() => {
    rejoin = begin_with_keys(["ann", "bob"])[0]
    _ = send("ann", "leave\n{rejoin}")
    _ = send("bob", "dig c7")
    expect send("ann", "dig f7").contains("* ann digs f7 ")
  })
}
