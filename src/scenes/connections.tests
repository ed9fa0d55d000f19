// What one connection may send, and what ends it.
import tasks
import server/scenarios { checkpoint, send_sigterm, wait, write_bytes }
import ./helpers { begin, dig_left, field, gather, receive, send, with_server }

test "help is there before joining" with scenarios {
  with_server(() => {
    expect send("ann", "help").contains("Cu copper +8   Ag silver +14   Au gold +24")
  })
}

test "quitting gives up the seat and closes the connection" with scenarios {
  with_server(() => {
    begin(["ann", "bob"])
    reply = write_bytes("ann", "quit\n", 1s)
    expect reply.bytes() == "* ann leaves.\nGoodbye.\n" and reply.is_closed()
    expect receive("bob").contains("Your move")
  })
}

test "a typo keeps the connection, and an endless line ends it" with scenarios {
  with_server(() => {
    gather(["ann"])
    expect send("ann", "") == ""
    expect send("ann", "jion").starts_with("No: that isn't a command")
    expect send("ann", "x".repeat(2000)) == "Goodbye: that line is too long.\n"
  })
}

test "a command that takes no arguments isn't one with more words after it" with scenarios {
  with_server(() => {
    begin(["ann", "bob"])
    for line in ["start now", "look here", "help dig", "leave now", "quit now"] {
      expect send("ann", line) == "No: that isn't a command. Type help for a list.\n"
    }

    board = send("ann", "look")
    expect field(board, "Turn ").starts_with("1 of") and board.contains("Your move")
    expect receive("bob") == ""
  })
}

test "a line can have 1,024 bytes, and no more" with scenarios {
  with_server(() => {
    expect send("ann", "help".pad_end(1024)).contains("You share one wheel")
    expect send("ann", "help".pad_end(1025)) == "Goodbye: that line is too long.\n"
  })
}

test "silence ends a connection after an hour, or after two minutes in a line" with scenarios {
  (typed, limit) = each(("", 1h), ("loo", 2m))
  with_server(() => {
    gather(["ann"])
    _ = write_bytes("ann", typed, 1s)
    wait(limit - 10s)
    expect receive("ann") == ""
    wait(20s)
    expect receive("ann") == "Goodbye: you've been quiet for too long.\n"
  })
}

test "a full server turns a newcomer away, and keeps its players" with scenarios {
  with_server(() => {
    begin(["ann", "bob"])
    _ = tasks.map_index(1998, max_tasks: 50, number => send("guest{number}", "look"))
    expect send("late", "look") == "Goodbye: the server is full.\n"
    expect dig_left("ann").starts_with("* ann digs ")
  })
}

test "a flood of commands is slowed, and doesn't hold up a shutdown" with scenarios {
  with_server(() => {
    gather(["ann"])
    _ = send("eve", "join quarry eve\nleave\n".repeat(2000))
    expect 50 <= receive("ann").lines().size <= 65
    since = checkpoint()
    send_sigterm()
    expect since.exit_codes() == [0]
    expect checkpoint().at - since.at < 1000
  })
}

test "a flood of blank lines is slowed too" with scenarios {
  with_server(() => {
    gather(["eve"])
    expect send("eve", "\n".repeat(100) + "look") == ""
    wait(7s)
    expect receive("eve") == ""
    wait(1s)
    expect receive("eve") == "No: the game hasn't started.\n"
  })
}

test "a web page can't post commands to the port" with scenarios {
  with_server(() => {
    gather(["ann"])
    _ = send("browser", "POST / HTTP/1.1\r\nHost: x\r\n\r\njoin quarry eve")
    expect receive("ann") == ""
  })
}
