// Lets turns run out against the whole server.
import server/scenarios { close, wait, write_bytes }
import ./main { begin, field, gather, receive, send, with_settings }

fn with_server(scenario: fn()) { with_settings(["--seed", "7"], scenario) }

// Waits for the current turn to run out, and returns what this player then hears.
fn time_out(listener: Str) -> Text { write_bytes(listener, "", 122s).bytes().utf8_lossy() }

// ## An empty chair

test "a player who misses two turns in a row leaves, and can come back" with scenarios {
  with_server(() => {
    gather(["ann", "bob"])
    _ = send("ann", "start")
    rejoin = field(receive("bob"), "come back with: ")
    _ = send("ann", "dig e7")
    expect time_out("ann").starts_with("* The foreman takes bob's turn.\n* bob digs c7 ")
    _ = send("ann", "dig b6")
    _ = send("bob", "look")

    notice = "* bob has missed too many turns, and leaves.\n"
    news = time_out("ann")
    expect news.starts_with("{notice}* The foreman takes bob's turn.\n* bob digs a5 ")
    expect not news.contains("rejoin")
    expect receive("bob") == "{notice}Come back with: {rejoin}\n"

    reply = send("ann", "dig d7")
    expect field(reply, "* bob digs ").starts_with("c6 ")
    expect field(reply, "Turn ") == "7 of 36, 120s left"
    expect send("bob", "look") == "No: join a site first.\n"

    expect send("bob", rejoin).starts_with("* bob is back.\n")
    expect field(send("ann", "dig b5"), "Turn ") == "8 of 36, 120s left"
    expect time_out("ann").starts_with("* The foreman takes bob's turn.\n")
    expect field(send("bob", "look"), "Turn ").starts_with("9 of")
  })
}

test "a move between two missed turns keeps the seat" with scenarios {
  with_server(() => {
    begin(["ann", "bob"])
    _ = send("ann", "dig e7")
    _ = time_out("ann")
    _ = send("ann", "dig b6")
    wait(10s)
    expect send("bob", "dig a5").contains("* bob digs a5 ")
    _ = send("ann", "dig d7")
    expect time_out("ann").starts_with("* The foreman takes bob's turn.\n")
    expect field(send("ann", "offer 1 a1"), "Turn ") == "8 of 36, 120s left"
    expect send("bob", "look").contains("Your move")
  })
}

test "when nobody moves, the last person connected is waited for to the end" with scenarios {
  with_server(() => {
    begin(["ann", "bob"])
    for _ in 0..2 { expect time_out("bob").starts_with("* The foreman takes ") }
    expect time_out("bob").starts_with("* ann has missed too many turns, and leaves.\n")
    for turn in 6..=36 by 2 {
      expect field(time_out("bob"), "Turn ") == "{turn} of 36, 120s left"
    }

    expect time_out("bob").contains("The shift is over.")
  })
}

test "a computer player isn't another person, so a lone player keeps her seat" with scenarios {
  with_server(() => {
    gather(["ann"])
    _ = send("ann", "hire rex rookie\nstart")
    for turn in 3..=35 by 2 {
      expect field(time_out("ann"), "Turn ") == "{turn} of 36, 120s left"
    }

    expect time_out("ann").contains("The shift is over.")
  })
}

test "turns that were missed with nobody else connected count once someone is" with scenarios {
  with_server(() => {
    gather(["ann", "bob"])
    _ = send("ann", "start")
    rejoin = field(receive("bob"), "come back with: ")
    close("bob")
    _ = receive("ann")
    for _ in 0..4 { expect time_out("ann").starts_with("* The foreman takes ") }
    _ = send("bob", rejoin)
    expect time_out("bob").starts_with("* ann has missed too many turns, and leaves.\n")
  })
}
