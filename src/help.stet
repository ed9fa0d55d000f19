// What the server says about itself.
import ./bank { stake }
import ./block { Material }
import ./game { shift_length }
import ./screen

pub const welcome = """
  WHO DIGS THE DIRT
  Agree on a site name with one to three friends, and each type: join SITE NAME
  Alone, or short of players? Join any site, and type: hire rex rookie
  Then one of you types: start
  For the rules, type: help
  """

pub fn rules() -> Text {
  """
    You share one wheel and one hill. Ore pays, and dirt costs money to haul away.
    Everyone starts with {stake} coins, and the richest after {shift_length} turns wins.

    A block holds up the one above it and the one on each side of that, and can't
    be dug until all three are gone. Then it's a ledge. The wheel reaches the ledge
    under it, and the nearest two on each side.

    On your turn, do one of these:
      dig f6           Take a ledge that's in reach.
      dig f6 g5        Take it and then a block that touches it, if that's now free.
      offer 4 f6 g6    Set aside 4 coins for whoever takes the last of those blocks.
                       They come back if that's you, or nobody. Next turn, you dig.

    At any time in a game, and without using your turn:
      price c5 g6      List those blocks and all that must go first, with their net.
                       Ground that you can't see counts as the dirt it looks like.

    A game needs two to four players. To get one, even on your own:
      join quarry ann  Take a seat at the site of that name.
      hire rex rookie  Give a seat to a computer player. A veteran is stronger.
      start            Begin, with whoever has a seat.

    Other commands: fire NAME, look, leave, rejoin SITE KEY, help, quit

    {legend()}
    """
}

pub fn legend() -> Text {
  """
    Dirt: {describe_materials(Material.all.filter(material => not material.is_ore()))}
    Ore:  {describe_materials(Material.all.filter(material => material.is_ore()))}
    Shaded ground may hide ore. Only you can see what's in (round brackets).
    <@@> is the wheel, which reaches what's in [square ones]. A * marks a bounty.
    """
}

// Such as "Cu copper +8   Ag silver +14".
fn describe_materials(materials: [Material]) -> Text {
  entries = materials.map(material => {
    "{screen.texture(material).trim()} {material.name} {screen.signed(material.value)}"
  })

  entries.join("   ")
}

expect rules().lines().all(line => line.size <= 80)
