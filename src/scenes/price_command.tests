// Asks the whole server for prices.
import tasks
import server/scenarios { wait }
import ./helpers { begin, field, gather, receive, send, with_server }

// ann has drilled columns c, g and k, and bob a, d and m. There's silver at c5, d5 and m1.
fn with_game(scenario: fn()) {
  with_server(() => {
    begin(["ann", "bob"])
    scenario()
  })
}

const price_of_c5 = "Price: 7 blocks (1 unseen), net +8 or more: c7 d7 e7 b6 c6 d6 c5\n"

// ## The answer

test "only the asker hears a price, and can still dig or offer" with scenarios {
  (move, news) = each(("dig e7", "* ann digs e7 "), ("offer 4 h8", "* ann offers 4 "))
  with_game(() => {
    expect send("ann", "price c5") == price_of_c5
    expect receive("bob") == ""
    expect field(send("ann", "look"), "Turn ").starts_with("1 of")
    expect send("ann", move).starts_with(news)
  })
}

test "a price says how many blocks are unseen, and that its net is then the least" with scenarios {
  with_game(() => {
    expect send("ann", "price c5") == price_of_c5
    expect send("ann", "price m4") == "Price: 3 blocks (1 unseen), net -3 or more: l5 m5 m4\n"
    expect send("bob", "price h7") == "Price: 2 blocks (1 unseen), net -2 or more: h8 h7\n"
    _ = send("ann", "dig h8")
    _ = receive("bob")
    expect send("bob", "price h7") == "Price: 1 block, net -1: h7\n"
  })
}

test "a ledge needs only itself, and nothing lies beyond the hill's edge" with scenarios {
  with_game(() => {
    expect send("ann", "price h8") == "Price: 1 block, net -1: h8\n"
    expect send("bob", "price m4") == "Price: 3 blocks, net -3: l5 m5 m4\n"
  })
}

test "each block is listed once, from the top down and from left to right" with scenarios {
  with_game(() => {
    expect send("ann", "PRICE C5 c6 c5") == price_of_c5
    expect send("ann", "price g6 c5")
      == "Price: 12 blocks (2 unseen), net +3 or more: h8 c7 d7 e7 f7 g7 h7 b6 c6 d6 g6 c5\n"
  })
}

test "a price leaves out what's been dug, and can be asked on another's turn" with scenarios {
  with_game(() => {
    _ = send("ann", "dig e7")
    expect send("ann", "price c5")
      == "Price: 6 blocks (1 unseen), net +9 or more: c7 d7 b6 c6 d6 c5\n"
    expect send("ann", "price e7") == "No: there's no block there.\n"
  })
}

test "a bounty plays no part in a price, and stays open" with scenarios {
  with_game(() => {
    _ = send("ann", "offer 4 h8 h7")
    _ = receive("bob")
    expect send("bob", "price h7") == "Price: 2 blocks (1 unseen), net -2 or more: h8 h7\n"
    expect field(send("bob", "look"), "Open: ") == "ann's bounty of 4 on h8 h7"
  })
}

test "a price follows a computer player's move, and doesn't set off another" with scenarios {
  with_server(() => {
    begin(["ann"], rookie: "rex")
    expect field(send("ann", "dig e7"), "* rex digs ") == "c7 (soil -1)."
    expect send("ann", "price c5")
      == "Price: 5 blocks (1 unseen), net +10 or more: d7 b6 c6 d6 c5\n"
    expect field(send("ann", "look"), "Turn ").starts_with("3 of")
  })
}

test "the help shows how to ask a price" with scenarios {
  with_server(() => { expect send("ann", "help").contains("\n  price c5 g6  ") })
}

// ## Refusals

test "a price needs one block or more, and all of them standing" with scenarios {
  with_game(() => {
    expect send("ann", "price") == "No: name one block or more, as in: price c5.\n"
    expect send("ann", "price z9") == "No: a block is a column and a level, from a1 to m8.\n"
    expect send("ann", "price c5 a8") == "No: there's no block there.\n"
  })
}

test "there are no prices outside a game" with scenarios {
  with_server(() => {
    _ = receive("ann")
    expect send("ann", "price c5") == "No: join a site first.\n"
    gather(["ann"])
    expect send("ann", "price c5") == "No: the game hasn't started.\n"
  })
}

// ## What asking mustn't do

test "a price doesn't show ore that the asker hasn't drilled" with scenarios {
  with_game(() => {
    expect send("bob", "price c5")
      == "Price: 7 blocks (2 unseen), net -8 or more: c7 d7 e7 b6 c6 d6 c5\n"
    expect send("ann", "price d5")
      == "Price: 8 blocks (3 unseen), net -9 or more: c7 d7 e7 f7 c6 d6 e6 d5\n"
  })
}

test "asking changes nothing on anyone's board, and buys no time" with scenarios {
  with_game(() => {
    wait(110s)
    names = ["ann", "bob"]
    boards = names.map(name => send(name, "look"))
    for name in names { _ = send(name, "price c5\nprice a8\nprice a1 m1") }
    expect names.map(name => send(name, "look")) == boards
    wait(12s)
    expect receive("bob").starts_with("* The foreman takes ann's turn.\n")
  })
}

test "a price that's asked as another player digs is from before the dig or after" with scenarios {
  with_game(() => {
    lines = [("ann", "dig e7"), ("bob", "price d6")]
    replies = simulate(only: [], () => tasks.map(lines, ((name, line)) => send(name, line)))
    expect not (replies[0] + receive("ann")).contains("Price")
    heard = replies[1] + receive("bob")
    expect heard.count("Price") == 1
      and field(heard, "Price: ")
        == if heard.starts_with("Price") {
          "4 blocks, net -4: c7 d7 e7 d6"
        } else {
          "3 blocks, net -3: c7 d7 d6"
        }
  })
}
