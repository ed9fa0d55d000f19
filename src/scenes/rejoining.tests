// Getting a seat back with its key.
import tasks
import server/scenarios { close, wait, write_bytes }
import ./helpers {
  begin, begin_with_keys, begin_with_screens, dig_left, field, receive, send, with_server,
}

test "a key brings back a player's seat and samples, even if everyone was cut off" with scenarios {
  with_server(() => {
    rejoin = begin_with_keys(["ann", "bob"])[0]
    samples = field(send("ann", "look"), "(Your samples): ")
    close("ann")
    close("bob")
    wait(30s)
    expect field(send("phone", rejoin), "(Your samples): ") == samples
    expect dig_left("phone").starts_with("* ann digs ")
  })
}

test "a seat has one connection, however many use its key at once" with scenarios {
  with_server(() => {
    rejoin = begin_with_keys(["ann", "bob"])[0]
    _ = simulate(only: [], () => tasks.map(["phone", "laptop"], name => send(name, rejoin)))
    expect receive("ann") == "Your seat has moved to another connection.\n"
    screens = ["ann", "phone", "laptop"].map(name => send(name, "look"))
    expect screens.count(screen => screen.ends_with("No: join a site first.\n")) == 2
  })
}

test "each key opens its owner's seat, with their samples" with scenarios {
  with_server(() => {
    names = ["ann", "bob", "cy", "di"]
    for seat, screen in begin_with_screens(names) {
      reply = send("phone{seat}", field(screen, "come back with: "))
      expect reply.contains("* {names[seat]} is back.")
      expect field(reply, "(Your samples): ") == field(screen, "(Your samples): ")
    }
  })
}

test "an incomplete rejoin is shown its form, and can be tried again" with scenarios {
  with_server(() => {
    key = field(begin_with_keys(["ann", "bob"])[1], "rejoin quarry ")
    _ = receive("phone")
    for line in ["rejoin", "rejoin quarry", "rejoin {key}", "rejoin quarry a b"] {
      expect send("phone", line) == "No: give the site and your key, as in: rejoin quarry KEY.\n"
    }

    expect send("phone", "rejoin quarry {key}").starts_with("* bob is back.\n")
  })
}

test "a player who has a seat can't rejoin, with a wrong key or with another's" with scenarios {
  with_server(() => {
    bobs_line = begin_with_keys(["ann", "bob"])[1]
    for line in ["rejoin quarry guess", bobs_line[..]] {
      expect send("ann", line) == "No: you're already at a site.\n"
    }

    expect field(send("ann", "look"), "(Your samples): ") == "c g k"
    expect receive("bob") == ""
  })
}

const wrong_key = "Goodbye: no game in progress has that site and key.\n"

test "a key has to be exact" with scenarios {
  with_server(() => {
    rejoin = begin_with_keys(["ann", "bob"])[0]
    shortened = rejoin[..rejoin.size - 1]
    for number, guess in [shortened, "{shortened}x", "{rejoin}0"] {
      expect send("eve{number}", guess).ends_with(wrong_key)
    }
  })
}

test "a key stops working when its game ends, even if the same game is dealt again" with scenarios {
  with_server(() => {
    rejoin = begin_with_keys(["ann", "bob"])[0]
    for name in ["ann", "bob"] { _ = send(name, "leave") }
    expect send("phone", rejoin).ends_with(wrong_key)
    begin(["ann", "bob"])
    expect send("laptop", rejoin).ends_with(wrong_key)
  })
}

test "a wrong key gets no seat and no second try" with scenarios {
  with_server(() => {
    rejoin = begin_with_keys(["ann", "bob"])[0]
    reply = write_bytes("eve", "rejoin quarry {"0".repeat(32)}\n{rejoin}\n", 1s)
    expect reply.bytes().ends_with(wrong_key)
    expect reply.is_closed()
    expect receive("ann") == ""
  })
}

test "a player can't cut off a slow rival by rejoining from many connections" with scenarios {
  with_server(() => {
    name = "e".repeat(16)
    rejoin = begin_with_keys([name, "bob"])[0]
    _ = tasks.map_index(110, number => send("eve{number}", "{rejoin}\n".repeat(45)))
    expect not receive("bob").contains("Goodbye")
    expect send("bob", "look").ends_with("Waiting for {name}.\n")
  })
}
