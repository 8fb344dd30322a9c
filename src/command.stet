// Reads what a player typed.

const max_name_size = 12

// The name of a player or a party. Others read it, so it can't hold anything but a plain word.
pub type Name = Text where 1 <= it.size <= max_name_size and it.bytes.all(is_name_byte)

fn is_name_byte(byte: u8) -> Bool { byte is 'a'..='z' | '0'..='9' }

pub type Command = join(party: Name, player: Name) | quit

// The line's first word isn't a command.
pub data Unknown {}

// A command that can't be carried out, and what to tell the player. It changes nothing.
pub data Refused { reason: Text }

// Returns none for a blank line.
pub fn parse(line: [u8]) -> Command? fails Unknown | Refused {
  text = line.utf8_lossy().lower_ascii()
  words = text.words().list()
  verb = try words.first()
  rest = words[1..]
  match verb {
    "join" => {
      [party, player] = rest else fail usage("join PARTY NAME")
      :join(parse_name(party), parse_name(player))
    }
    "quit" => alone(verb, rest, :quit)
    else => fail Unknown {}
  }
}

fn usage(form: Str) -> Refused { Refused { reason: "Type it like this: {form}" } }

// Returns a command that has no arguments.
fn alone(verb: Str, rest: [Str], take command: Command) -> Command {
  if not rest.is_empty() { fail usage(verb) }
  command
}

fn parse_name(word: Str) -> Name {
  Name.of(word) else fail Refused { reason: "A name is 1 to {max_name_size} letters or digits." }
}
