// The lines that a player can type.
import ./bank { Coins, money_limit }
import ./block { Block }
import ./computer { Grade }
import ./game { Move }
import ./refusal { Refusal }
import ./wheel { Bite }

// Other players see a name, so it mustn't be able to pass for a message or steer a terminal.
pub type Name = Text
  where 1 <= it.size <= 16 and it.bytes.all(byte => byte is 'a'..='z' | '0'..='9')

pub type Command =
  | join(site: Name, name: Name)
  | rejoin(site: Name, key: Text)
  | hire(Name, Grade)
  | fire(name: Text)
  | start
  | play(Move)
  | price(List<Block>)
  | look
  | leave
  | help
  | quit

// Upper and lower case are the same everywhere, even in names.
pub fn parse(line: [u8]) -> Command {
  text = line.utf8_lossy().lower_ascii()
  words = text.words().list()
  match words {
    ["join", site, name] => :join(parse_name(site), parse_name(name))
    ["rejoin", site, key] => :rejoin(parse_name(site), key)
    ["hire", name, word] => {
      grade = Grade.from_name(word) else fail Refusal.hire_usage
      :hire(parse_name(name), grade)
    }
    ["fire", name] => :fire(name)
    ["start"] => :start
    ["dig", first] => :play(:dig(Bite { first: parse_block(first) }))
    ["dig", first, second] => {
      :play(:dig(Bite { first: parse_block(first), second: parse_block(second) }))
    }
    ["offer", coins, _, ..] => :play(:offer(parse_coins(coins), parse_blocks(words[2..])))
    ["price", _, ..] => :price(parse_blocks(words[1..]))
    ["look"] => :look
    ["leave"] => :leave
    ["help"] => :help
    ["quit"] => :quit
    ["join", ..] => fail Refusal.join_usage
    ["rejoin", ..] => fail Refusal.rejoin_usage
    ["hire", ..] => fail Refusal.hire_usage
    ["fire", ..] => fail Refusal.fire_usage
    ["dig", ..] => fail Refusal.dig_usage
    ["offer", ..] => fail Refusal.offer_usage
    ["price"] => fail Refusal.price_usage
    else => fail Refusal.unknown_command
  }
}

fn parse_name(word: Str) -> Name { Name.of(word) else fail Refusal.bad_name }

fn parse_coins(word: Str) -> Coins {
  claim succeeds == (parsed_int(word) is some(typed) and typed >= 1)

  // It's what was typed, unless both are more than anyone can have.
  claim if succeeds and parsed_int(word) is some(typed) {
    result == typed or min(result, typed) > money_limit
  }

  number = word.parse_int() catch error {
    if error is :malformed or word.starts_with("-") { fail Refusal.bad_coins }
    Int.max_value()  // Nobody has this much either, so the game refuses it in the same way.
  }

  Coins.of(number) else fail Refusal.bad_coins
}

fn parse_block(word: Str) -> Block { Block.from_name(word) else fail Refusal.bad_block }

// A block that's named twice counts once.
fn parse_blocks(words: [Str]) -> List<Block> { Set.of(words.map(parse_block)).keys() }
