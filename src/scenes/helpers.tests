// The tests in this folder run the real main on a simulated network and clock, so a wait takes no
// time and a race can be repeated. These are the steps that they share.
import server/scenarios { write_bytes }
import ../main

// ## The server

pub fn with_settings(settings: List<Text>, scene: fn()) {
  scenarios.run(main.main, settings: settings + ["--listen", "127.0.0.1:8090"], scene)
}

// Every game is on README.md's hill, with the default clock.
pub fn with_server(scene: fn()) { with_settings(["--seed", "7"], scene) }

// ## Sending and reading

// Sends a line on the named connection, which stays open, and returns all that it hasn't yet read.
pub fn send(connection: Str, line: Str) -> Text {
  write_bytes(connection, "{line}\n", 1s).bytes().utf8_lossy()
}

pub fn receive(connection: Str) -> Text { write_bytes(connection, "", 1s).bytes().utf8_lossy() }

// What follows `label` on the last line that has it.
pub fn field(text: Str, label: Str) -> Text {
  line = text.lines().last_where(line => line.contains(label)) else panic("no {label} in {text}")
  line.cut_text(label).1 else panic("the line has the label")
}

// ## Starting a game

// Seats the people at "quarry", each on a connection of their own name, with nothing left to read.
pub fn gather(names: [Str]) {
  for name in names { _ = send(name, "join quarry {name}") }
  for name in names { _ = receive(name) }
}

// Starts a game for these people, followed by any rookie. Returns what each person was then sent.
pub fn begin_with_screens(names: [Str], rookie: Str? = none) -> List<Text> {
  gather(names)
  if rookie is some(hired) { _ = send(names[0], "hire {hired} rookie") }
  [send(names[0], "start")] + names[1..].map(name => receive(name))
}

// The same, but returns the `rejoin` line that each was given, which nobody else may have seen.
pub fn begin_with_keys(names: [Str], rookie: Str? = none) -> List<Text> {
  screens = begin_with_screens(names, rookie)
  lines = screens.map(screen => field(screen, "come back with: "))
  for line in lines { expect screens.count(screen => screen.contains(line)) == 1 }
  lines
}

pub fn begin(names: [Str], rookie: Str? = none) { _ = begin_with_screens(names, rookie) }

// ## Playing

pub fn first_in_reach(screen: Str) -> Text { field(screen, "[In reach]: ")[..2] }

// Digs the leftmost block in reach, and returns the answer.
pub fn dig_left(name: Str) -> Text { send(name, "dig {first_in_reach(send(name, "look"))}") }

// Has the people dig left in turn, and leaves them nothing to read.
pub fn dig_left_in_turn(names: [Str], turns: Int) {
  for turn in 0..turns { _ = dig_left(names[turn % names.size]) }
  for name in names { _ = receive(name) }
}
