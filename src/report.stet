// What the whole crew is told: each move as it's made, and the results at the end.
import ./bank { Bank, Seat, stake, sums_are_small }
import ./best_pit
import ./block { Block, Material }
import ./game { Game, Move }
import ./hill { Profile, Terrain, is_safe_pit, pit_value, stands }
import ./screen { describe, signed }

// Tells of a move and the bounties that it settled. `names` has the players' names, by seat.
pub fn of_move(before: Game, move: Move, after: Game, names: [Text]) -> Text {
  require names.size == before.holes.size, names.size == after.holes.size
  claim never panics

  mover = names[before.to_move()]
  var lines: List<Text> = ["* {mover} {deed(move, before.hill.terrain)}."]
  lines.append(settlements(before.bank, after.bank, names))
  lines.join("\n")
}

fn deed(move: Move, terrain: Terrain) -> Text {
  match move {
    :dig(bite) => {
      first = haul(bite.first, terrain.material(bite.first))
      second = bite.second else return "digs {first}"
      "digs {first} and {haul(second, terrain.material(second))}"
    }
    :offer(coins, blocks) => "offers {coins} for clearing {screen.block_names(blocks)}"
  }
}

fn haul(block: Block, material: Material) -> Text {
  "{block.name()} ({material.name} {signed(material.value)})"
}

fn settlements(before: Bank, after: Bank, names: [Text]) -> List<Text> {
  var lines = List<Text>()
  for number, bounty in after.bounties {
    if before.bounties.get(number) == bounty { continue }
    match bounty.status {
      :open => {}
      :paid(payee) => lines.push("* {names[payee]} collects {describe(bounty, names)}.")
      :returned => lines.push("* {describe(bounty, names)} is returned.")
    }
  }

  lines
}

// Lays the whole hill open, and sets the crew's pit beside the best one.
pub fn results(game: Game, names: [Text]) -> Text {
  proved require not game.has_turns_left()
  require names.size == game.holes.size
  claim never panics

  // It draws the crew's pit, and then a safe one that no safe pit beats.
  claim pit.calls.size == 2
  claim before pit(_, ground, floor) {
    ground == game.hill.terrain
      and if not pit called {
        floor == game.hill.floor
      } else {
        is_safe_pit(ground, floor) and every other: Profile {
          if is_safe_pit(ground, other) { pit_value(ground, other) <= pit_value(ground, floor) }
        }
      }
  }

  terrain = game.hill.terrain
  best = best_pit.find(terrain)
  missed = pit_value(terrain, best) - pit_value(terrain, game.hill.floor)
  [
    "",
    "The shift is over.",
    "",
    pit("The [pit] you dug", terrain, game.hill.floor),
    "",
    pit("The best [pit] you could have dug together", terrain, best),
    "",
    if missed == 0 {
      "No crew could do better."
    } else {
      "Between you, you missed out on {missed}."
    },
    standings(game, names),
  ].join("\n")
}

fn pit(title: Str, terrain: Terrain, floor: Profile) -> Text {
  size = (terrain.surface.sum() - floor.sum()).with_noun("block", "blocks")
  picture = screen.grid(block => {
    if not stands(terrain.surface, block) { return screen.blank_cell }
    material = terrain.material(block)
    if stands(floor, block) { "{screen.texture(material)} " } else { "[{screen.label(material)}] " }
  })

  "{title}: {size}, net {signed(pit_value(terrain, floor))}\n{picture}"
}

fn standings(game: Game, names: [Text]) -> Text {
  require names.size == game.holes.size
  claim never panics

  bank = game.bank
  proof sums_are_small(bank)
  seats = List.filled_by(names.size, seat => Seat(seat)).sorted_by(seat => -bank.cash[seat])
  prove every seat in seats { seat < names.size }
  var lines = seats.map(seat => {
    from_bounties = bank.cash[seat] - stake - bank.mined[seat]
    sources = "digging {signed(bank.mined[seat])}, bounties {signed(from_bounties)}"
    "  {names[seat]} ends with {bank.cash[seat]} ({sources})"
  })

  winners = seats.filter(seat => bank.cash[seat] == bank.cash[seats[0]]).map(seat => names[seat])
  lines.push("{winners.join(" and ")} {if winners.size == 1 { "wins" } else { "share the win" }}.")
  lines.join("\n")
}
