// The lines that a player can type.
import ./refusal { Refusal }

// Other players see a name, so it mustn't be able to pass for a message or steer a terminal.
pub type Name = Text
  where 1 <= it.size <= 16 and it.bytes.all(byte => byte is 'a'..='z' | '0'..='9')

pub type Command = join(site: Name, name: Name)

// Upper and lower case are the same everywhere, even in names.
pub fn parse(line: [u8]) -> Command {
  text = line.utf8_lossy().lower_ascii()
  match text.words().list() {
    ["join", site, name] => :join(parse_name(site), parse_name(name))
    else => fail Refusal.unknown_command
  }
}

fn parse_name(word: Str) -> Name { Name.of(word) else fail Refusal.bad_name }
