// These tests run the real main on a simulated network and clock, so a wait takes no time and a
// race can be repeated.
import tasks
import server/scenarios { checkpoint, close, send_sigterm, write_bytes }

fn with_server(scenario: fn()) {
  scenarios.run(main, settings: ["--listen", "127.0.0.1:8090"], scenario)
}

// Sends a line on the named connection, which stays open, and returns all that it hasn't yet read.
fn send(connection: Str, line: Str) -> Text {
  write_bytes(connection, "{line}\n", 1s).bytes().utf8_lossy()
}

fn receive(connection: Str) -> Text { write_bytes(connection, "", 1s).bytes().utf8_lossy() }

// Seats the players at "quarry", each on a connection of their own name, with nothing left to read.
fn gather(names: [Str]) {
  for name in names { _ = send(name, "join quarry {name}") }
  for name in names { _ = receive(name) }
}

// ## Gathering

test "a crew hears who joins, and other sites don't" with scenarios {
  with_server(() => {
    expect receive("ann").starts_with("WHO DIGS THE DIRT")
    gather(["ann"])
    _ = send("bob", "join quarry bob\r")
    _ = send("cy", "join gulch cy")
    expect receive("ann") == "* bob joins quarry. The crew is ann, bob.\n"
    expect send("ann", "join gulch ann") == "No: you're already at a site.\n"
  })
}

test "a name is taken until its owner hangs up" with scenarios {
  with_server(() => {
    gather(["ann", "bob"])
    expect send("other", "join quarry BOB").ends_with("No: someone at that site has that name.\n")
    close("bob")
    expect receive("ann") == "* bob leaves.\n"
    expect send("other", "join quarry bob").contains("The crew is ann, bob.")
  })
}

test "of six who join at once, four get seats" with scenarios {
  with_server(() => {
    replies = simulate(only: [], () => tasks.map_index(6, i => send("p{i}", "join quarry p{i}")))
    expect replies.count(reply => reply.contains("joins quarry")) == 4
    expect replies.count(reply => reply.contains("already has four players")) == 2
  })
}

// ## Connections

test "a typo keeps the connection, and an endless line ends it" with scenarios {
  with_server(() => {
    gather(["ann"])
    expect send("ann", "") == ""
    expect send("ann", "jion").starts_with("No: that isn't a command")
    expect send("ann", "x".repeat(2000)) == "Goodbye: that line is too long.\n"
  })
}

test "a web page can't post commands to the port" with scenarios {
  with_server(() => {
    gather(["ann"])
    _ = send("browser", "POST / HTTP/1.1\r\nHost: x\r\n\r\njoin quarry eve")
    expect receive("ann") == ""
  })
}

test "a shutdown says goodbye, and doesn't wait for an idle player" with scenarios {
  with_server(() => {
    gather(["ann"])
    since = checkpoint()
    send_sigterm()
    expect since.exit_codes() == [0]
    expect checkpoint().at - since.at < 1000
    expect receive("ann") == "Goodbye: the server is shutting down.\n"
  })
}
