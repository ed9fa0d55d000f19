// Where a block is, what it can be made of, and which blocks it holds up.

pub const width = 13
pub const max_height = 8

pub type Column = Int where 0 <= it < width
pub type Level = Int where 1 <= it <= max_height

// A place in the hill's cross-section. Levels count up from the bottom.
pub data Block { column: Column, level: Level }

// What its digger earns for a block. Worthless ground costs money to haul away.
pub table Material | value: Int {
  soil             | -1
  clay             | -2
  rock             | -3
  copper           | 8
  silver           | 14
  gold             | 24
}

pub fn Material.is_ore(self) -> Bool { @value > 0 }

// A block holds up the one above it, and the one on each side of that.
pub spec fn holds_up(lower: Block, upper: Block) -> Bool {
  upper.level == lower.level + 1 and -1 <= upper.column - lower.column <= 1
}

pub fn column_letter(column: Column) -> Char { Char(u8('a') + u8(column)) }

// Such as "f6".
pub fn Block.name(self) -> Text { "{column_letter(@column)}{@level}" }

pub fn Block.from_name(name: Str) -> Block? {
  [letter, digit] = name.bytes else return none
  Block { column: try Column.of(Int(letter) - 'a'), level: try Level.of(Int(digit) - '0') }
}

test "a block's name reads back" (block: Block) { expect Block.from_name(block.name()) == block }

test "names run from a1 to m8" {
  expect Block.from_name("a1") == Block { column: 0, level: 1 }
  expect Block.from_name("m8") == Block { column: 12, level: 8 }
  expect Block.from_name(each("", "a", "a0", "a9", "n1", "a11", "1a", "é")) is none
}
