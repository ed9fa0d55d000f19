// How a game ends, and the results that its players are shown.
import random { Rng }
import server/scenarios
import ../block { Block }
import ../max_flow { best_value_by_flow }
import ../sketch { at, sketch }
import ./helpers {
  begin, dig_left, dig_left_in_turn, field, gather, receive, send, with_server, with_settings,
}

test "a whole game ends with the best pit, and frees the site for another" with scenarios {
  with_server(() => {
    names = ["ann", "bob", "cy"]
    begin(names)
    for turn in 0..35 { expect not dig_left(names[turn % 3]).contains("[pit]") }
    results = dig_left("cy").cut_text("The shift is over.").1 else panic("no results")
    expect results.contains("The best [pit] you could have dug together")
    expect receive("ann").ends_with(results) and receive("bob").ends_with(results)
    expect send("bob", "join quarry bob").contains("The crew is bob.")
  })
}

test "the last turn returns each open bounty, even one that it offers" with scenarios {
  with_server(() => {
    begin(["ann", "bob"])
    dig_left_in_turn(["ann", "bob"], 34)
    _ = send("ann", "offer 5 m1")
    _ = receive("bob")
    for news in [send("bob", "offer 3 m1"), receive("ann")] {
      expect news.lines()[..3] == [
        "* bob offers 3 for clearing m1.",
        "* ann's bounty of 5 on m1 is returned.",
        "* bob's bounty of 3 on m1 is returned.",
      ]
      expect field(news, "ann ends with ") == "43 (digging +23, bounties 0)"
      expect field(news, "bob ends with ") == "7 (digging -13, bounties 0)"
    }
  })
}

test "the best pit may have more blocks than any crew could dig" with scenarios {
  with_settings(["--seed", "81618"], () => {
    begin(["ann", "bob"])
    dig_left_in_turn(["ann", "bob"], 35)
    results = dig_left("bob")
    expect field(results, "The [pit] you dug: ") == "36 blocks, net +16"
    expect field(results, "you could have dug together: ") == "74 blocks, net +52"
    expect results.contains("  bob ends with 41 ") and results.contains("  ann ends with 15 ")
    expect results.ends_with("\nbob wins.\n")
  })
}

// ## Random games

// These check the results as a player could: from the text alone, against the moves that were
// announced and a textbook solver.

// How a block is drawn when it's left and when it's taken, and its symbol in a sketch.
table Look | left: Str | taken: Str | symbol: Str | value: Int {
  soil     | "...."    | "[-1]"     | "."         | -1
  clay     | "::::"    | "[-2]"     | ":"         | -2
  rock     | "####"    | "[-3]"     | "#"         | -3
  copper   | " Cu "    | "[Cu]"     | "c"         | 8
  silver   | " Ag "    | "[Ag]"     | "s"         | 14
  gold     | " Au "    | "[Au]"     | "g"         | 24
}

// `rows` is a sketch of the whole hill, and `taken` has the value of each block in the pit.
data Picture { rows: List<Text> = [], taken: Map<Block, Int> = Map(), left: Set<Block> = Set() }

fn Picture.net(self) -> Int { @taken.values().sum() }

fn Picture.is_safe(self) -> Bool {
  not @taken.any((lower, _) => @left.any(upper => {
    upper.level == lower.level + 1 and (upper.column - lower.column).abs() <= 1
  }))
}

fn number_at(text: Str, index: Int) -> Int {
  text.words().get(index)?.trim_chars(ascii_set("(),.")).to_int() else panic("no number in {text}")
}

// Reads the picture under a heading, and checks the heading's figures against it.
fn read_pit(results: Str, heading: Str) -> Picture {
  lines = (results.cut_text(heading).1 else panic("no {heading}")).lines()
  var picture = Picture {}
  for line in lines[1..] {
    level = line[..1].to_int() else break
    cells = line[3..].pad_end(5 * 13)
    var row = ""
    for column in 0..13 {
      cell = cells[5 * column..5 * column + 4]
      if cell.is_blank() {
        row.add(" ")
        continue
      }

      look = Look.all.first_where(look => cell == look.left or cell == look.taken)
        else panic("{cell} isn't a block")
      row.add(look.symbol)
      block = Block { column, level }
      if cell == look.taken { picture.taken[block] = look.value } else { picture.left.add(block) }
    }

    picture.rows.push(row)
  }

  expect number_at(lines[0], 0) == picture.taken.size
  expect number_at(lines[0], 3) == picture.net()
  picture
}

// Returns all that the first player was sent.
fn play_at_random(edit rng: Rng, names: [Str]) -> Text {
  gather(names)
  var transcript = send(names[0], "start")
  for turn in 0..36 {
    seat = turn % names.size
    ledge = rng.sample(field(transcript, "[In reach]: ").cut('(').0.words().list(), 1)[0]
    beside = Block { ..at(ledge), column: max(at(ledge).column - 1, 0) }.name()

    // Whichever of these is accepted first ends the turn, so that the rest are refused.
    tries: List<Text> = ["offer 3 {ledge}", "dig {ledge} {beside}", "dig {ledge}"]
    reply = send(names[seat], tries[rng.below(2)..].join("\n"))
    transcript.add(if seat == 0 { reply } else { receive(names[0]) })
  }

  transcript
}

// The blocks that a player was announced to have dug, with their values.
fn dug_by(transcript: Str, name: Str) -> Map<Block, Int> {
  var dug = Map<Block, Int>()
  for line in transcript.lines() {
    bite = line.strip_prefix("* {name} digs ") else continue
    for haul in bite.split_text(" and ") { dug[at(haul[..2])] = number_at(haul, 2) }
  }

  dug
}

// Every bounty in these games is 3 coins.
fn bounty_gain(transcript: Str, name: Str) -> Int {
  3 * (transcript.count("* {name} collects ") - transcript.count(" collects {name}'s "))
}

test "the results show the pit that was dug, the best one, and who won" (seed: Int) with scenarios {
  with_settings(["--seed={seed}"], () => {
    var rng = random.new(seed)
    names = ["ann", "bob", "cy", "di"][..rng.between(2, 4)]
    transcript = play_at_random(edit rng, names)
    dug = read_pit(transcript, "The [pit] you dug: ")
    best = read_pit(transcript, "The best [pit] you could have dug together: ")

    expect best.rows == dug.rows
    expect best.is_safe() and dug.is_safe()
    expect best.net() == best_value_by_flow(sketch(best.rows.map(row => row[..])))
    missed = best.net() - dug.net()
    expect transcript.contains(
      if missed == 0 { "No crew could" } else { "missed out on {missed}." }
    )

    var announced = Map<Block, Int>(), cash = Map<Text, Int>()
    for name in names {
      own = dug_by(transcript, name)
      for block, value in own { announced[block] = value }
      cash[name] = 20 + own.values().sum() + bounty_gain(transcript, name)
      expect cash.get(name) == number_at(field(transcript, "  {name} ends with "), 0)
    }

    expect dug.taken == announced
    winners = names.filter(name => cash.get(name) == cash.values().max())
    verb = if winners.size == 1 { "wins" } else { "share the win" }
    expect transcript.ends_with("\n{winners.join(" and ")} {verb}.\n")
  })
}
