// Joining a site, and starting its game.
import tasks
import server/scenarios { close }
import ./helpers { begin, gather, receive, send, with_server }

test "a crew hears who joins, and other sites don't" with scenarios {
  with_server(() => {
    expect receive("ann").starts_with("WHO DIGS THE DIRT")
    gather(["ann"])
    _ = send("bob", "join quarry bob\r")
    _ = send("cy", "join gulch cy")
    expect receive("ann") == "* bob joins quarry. The crew is ann, bob.\n"
    expect send("ann", "join gulch ann") == "No: you're already at a site.\n"
  })
}

test "a name is taken until its owner hangs up" with scenarios {
  with_server(() => {
    gather(["ann", "bob"])
    expect send("other", "join quarry BOB").ends_with("No: someone at that site has that name.\n")
    close("bob")
    expect receive("ann") == "* bob leaves.\n"
    expect send("other", "join quarry bob").contains("The crew is ann, bob.")
  })
}

test "of six who join at once, four get seats" with scenarios {
  with_server(() => {
    replies = simulate(only: [], () => tasks.map_index(6, i => send("p{i}", "join quarry p{i}")))
    expect replies.count(reply => reply.contains("joins quarry")) == 4
    expect replies.count(reply => reply.contains("already has four players")) == 2
  })
}

test "a game needs two players, and admits no more once it starts" with scenarios {
  with_server(() => {
    expect send("ann", "start").ends_with("No: join a site first.\n")
    gather(["ann"])
    expect send("ann", "start") == "No: a game needs at least two players.\n"
    expect send("ann", "dig a1") == "No: the game hasn't started.\n"
    expect send("ann", "look") == "No: the game hasn't started.\n"
    begin(["bob"])
    expect send("bob", "start") == "No: that game has already started.\n"
    expect send("cy", "join quarry cy").ends_with("No: that game has already started.\n")
    expect send("cy", "join gulch cy").contains("cy joins gulch")
  })
}
