// Plays with computer players against the whole server.
import tasks
import server/scenarios { close, wait }
import ./helpers {
  begin, begin_with_keys, begin_with_screens, field, gather, receive, send, with_server,
}

// ## Hiring

test "a lone newcomer gets a game by typing what the welcome and the help show" with scenarios {
  with_server(() => {
    expect field(receive("ann"), "Alone").ends_with("type: hire rex rookie")
    help = send("ann", "help")
    lines = ["join quarry ann", "hire rex rookie", "start"]
    expect lines.all(line => help.contains("\n  {line}  "))
    expect send("ann", lines.join("\n")).contains("Your move")
  })
}

test "the whole crew hears of a hire, and each list of it gives the grade" with scenarios {
  with_server(() => {
    expect send("cy", "hire rex rookie").ends_with("No: join a site first.\n")
    gather(["ann", "bob"])
    expect send("bob", "hire rex rookie")
      == "* bob hires rex. The crew is ann, bob, rex (rookie).\n"
    expect receive("ann") == "* bob hires rex. The crew is ann, bob, rex (rookie).\n"
    expect send("cy", "join quarry rex") == "No: someone at that site has that name.\n"
    expect field(send("cy", "join quarry cy"), "The crew is ") == "ann, bob, rex (rookie), cy."
    _ = send("cy", "start")
    expect send("cy", "hire vi rookie") == "No: that game has already started.\n"
  })
}

test "a site fills with hires, and firing one moves the later seats up" with scenarios {
  with_server(() => {
    gather(["ann"])
    expect send("ann", "hire rex rookie") == "* ann hires rex. The crew is ann, rex (rookie).\n"
    expect send("ann", "hire ann veteran") == "No: someone at that site has that name.\n"
    for line in ["hire vi", "hire vi expert"] {
      expect send("ann", line) == "No: give a name and rookie or veteran, as in: hire rex rookie.\n"
    }

    expect send("ann", "fire ann") == "No: no computer player here has that name.\n"
    _ = send("ann", "hire vi veteran\nhire wu veteran")
    expect send("ann", "hire zed rookie") == "No: that site already has four players.\n"
    expect send("bob", "join quarry bob").ends_with("No: that site already has four players.\n")
    _ = send("ann", "fire rex")
    crew = field(send("bob", "join quarry bob"), "The crew is ")
    expect crew == "ann, vi (veteran), wu (veteran), bob."
    _ = send("ann", "start")
    expect send("ann", "fire vi") == "No: that game has already started.\n"
  })
}

test "anyone at the site can fire a computer player, and nobody else can be fired" with scenarios {
  with_server(() => {
    gather(["ann"])
    _ = send("ann", "hire rex rookie")
    gather(["bob"])
    expect send("cy", "fire rex").ends_with("No: join a site first.\n")
    for name in ["ann", "bob", "zed", "r:x"] {
      expect send("bob", "fire {name}") == "No: no computer player here has that name.\n"
    }

    expect send("bob", "fire") == "No: name a computer player, as in: fire rex.\n"
    expect send("bob", "fire rex") == "* bob fires rex. The crew is ann, bob.\n"
    expect receive("ann").ends_with("* bob fires rex. The crew is ann, bob.\n")
  })
}

test "of the hires and joins that arrive at once, just enough get seats" with scenarios {
  with_server(() => {
    gather(["ann", "bob"])
    lines = [
      ("ann", "hire rex rookie"),
      ("bob", "hire rex rookie"),
      ("cy", "join quarry cy"),
      ("di", "join quarry di"),
    ]
    replies = simulate(only: [], () => tasks.map(lines, ((name, line)) => send(name, line)))
    expect replies.count(reply => reply.contains("No: ")) == 2
    order = field(send("ann", "start"), "The order is ")
    expect order.count(", ") == 3 and order.count("rex") <= 1
  })
}

// ## Playing

test "a rookie answers at once, and there's one board for both moves" with scenarios {
  with_server(() => {
    opening = begin_with_screens(["ann"], rookie: "rex")[0]
    expect opening.starts_with("* The shift begins. The order is ann, rex (rookie).\n")
    reply = send("ann", "dig e7")
    expect reply.starts_with("* ann digs e7 (soil -1).\n* rex digs c7 (soil -1).\n\nTurn 3 of 36, ")
    expect reply.count("Turn ") == 1 and field(reply, "Cash: ") == "ann 19, rex 19"
  })
}

test "a rookie collects a bounty that's worth its while" with scenarios {
  with_server(() => {
    begin(["ann"], rookie: "rex")
    reply = send("ann", "offer 4 h8 h7")
    expect field(reply, "* rex digs ") == "h8 (soil -1) and h7 (soil -1)."
    expect field(reply, "* rex collects ") == "ann's bounty of 4 on h8 h7."
    expect field(reply, "Cash: ") == "ann 16, rex 22"
  })
}

test "a rookie leaves a bounty that only ties with a single block" with scenarios {
  with_server(() => {
    begin(["ann"], rookie: "rex")
    reply = send("ann", "offer 1 h8 h7")
    expect field(reply, "* rex digs ") == "e7 (soil -1)."
    expect field(reply, "Cash: ") == "ann 19, rex 19"
    expect field(reply, "Open: ") == "ann's bounty of 1 on h8 h7"
  })
}

test "a rookie misses ore that only another player has drilled" with scenarios {
  with_server(() => {
    opening = begin_with_screens(["ann", "bob"], rookie: "rex")[0]
    expect field(opening, "(Your samples): ").contains("i")
    _ = send("ann", "dig e7")
    expect field(send("bob", "dig h8 h7"), "* rex digs ") == "f7 (soil -1)."
  })
}

test "a rookie digs for ore in its own sample" with scenarios {
  with_server(() => {
    begin(["ann", "bob", "cy"], rookie: "rex")
    _ = send("ann", "dig e7")
    _ = send("bob", "dig f7")
    for news in [send("cy", "dig h8 h7"), receive("ann"), receive("bob")] {
      expect news.contains("* rex digs i7 (soil -1) and i6 (copper +8).\n")
    }
  })
}

test "a computer player in the first seat opens at once, and costs nobody time" with scenarios {
  with_server(() => {
    gather(["ann"])
    _ = send("ann", "hire rex rookie")
    gather(["bob"])
    _ = send("ann", "leave")
    opening = send("bob", "start")
    expect field(opening, "The order is ") == "rex (rookie), bob."
    expect field(opening, "* rex digs ") == "e7 (soil -1)."
    expect opening.count("Turn ") == 1 and field(opening, "Turn ") == "2 of 36, 120s left"
    expect opening.count("come back with: ") == 1
  })
}

test "a rookie beats a player who leaves every turn to the foreman" with scenarios {
  with_server(() => {
    begin(["ann"], rookie: "rex")
    for _ in 0..18 { wait(121s) }  // One long wait would move the clock in jumps.
    news = receive("ann")
    expect news.count("* The foreman takes ") == 18 and news.count("takes ann's turn") == 18
    expect news.contains("  rex ends with 98 ") and news.contains("  ann ends with -2 ")
    expect news.ends_with("\nrex wins.\n")
  })
}

// ## Leaving

test "computer players don't keep a site open before the start" with scenarios {
  hangs_up = each(false, true)
  with_server(() => {
    gather(["ann"])
    _ = send("ann", "hire rex rookie")
    if hangs_up { close("ann") } else { _ = send("ann", "leave") }
    expect field(send("bob", "join quarry bob"), "The crew is ") == "bob."
  })
}

test "computer players don't keep a game going once its last person leaves" with scenarios {
  with_server(() => {
    rejoin = begin_with_keys(["ann"], rookie: "rex")[0]
    expect send("ann", "leave") == "* ann leaves.\n"
    expect send("ann", rejoin) == "Goodbye: no game in progress has that site and key.\n"
    expect field(send("bob", "join quarry bob"), "The crew is ") == "bob."
  })
}

test "a lone person who is cut off is waited for, but only for a turn" with scenarios {
  with_server(() => {
    rejoin = begin_with_keys(["ann"], rookie: "rex")[0]
    close("ann")
    wait(100s)
    expect field(send("phone", rejoin), "Turn ").starts_with("1 of")
    close("phone")
    wait(100s)
    expect send("bob", "join quarry bob").ends_with("No: that game has already started.\n")
    wait(50s)
    expect field(send("bob", "join quarry bob"), "The crew is ") == "bob."
  })
}
