// Reads what a player typed.
import ./computer { Kind }
import ./house { Cell, Hideout }
import ./socks { Color, Side, Wish }
import ./world { Action }

pub const max_command_size = 256  // The longest line that's obeyed, in bytes, less its ending.
const max_name_size = 12

// The name of a player or a party. Others read it, so it can't hold anything but a plain word.
pub type Name = Text where 1 <= it.size <= max_name_size and it.bytes.all(is_name_byte)

fn is_name_byte(byte: u8) -> Bool { byte is 'a'..='z' | '0'..='9' }

// What a player says. Others read it, so it can't hold anything that could end its line, or write
// over the speaker's name. The test of its characters implies that of its bytes, which proofs use.
pub type Remark = Text
  where not it.is_empty()
    and it == it.trim_chars(" ")
    and it.bytes.all(byte => byte >= ' ')
    and it.chars.all(c => not c.is_unsafe_to_print())

pub type Command =
  | join(party: Name, player: Name)
  | rejoin(party: Name, key: Text)
  | invite(Kind)
  | shoo(Name)
  | start
  | show(Report)
  | play(Move)
  | say(Remark)
  | help
  | quit

pub type Report = look | socks | stashes

// What a player does on their turn. Some moves take the party's names or the player's memory to
// turn into an Action.
pub type Move = act(Action) | go_to_sock(Wish) | raid(owner: Name, wish: Wish) | fetch(Wish) | wait

// The line's first word isn't a command.
pub data Unknown {}

// A command that can't be carried out, and what to tell the player. It changes nothing.
pub data Refused { reason: Text }

// Returns none for a blank line.
pub fn parse(line: [u8]) -> Command? fails Unknown | Refused {
  text = line.utf8_lossy().lower_ascii()
  words = text.words().list()
  verb = try words.first()
  rest = words[1..]
  match verb {
    "join" => {
      [party, player] = rest else fail usage("join PARTY NAME")
      :join(parse_name(party), parse_name(player))
    }
    "rejoin" => {
      [party, key] = rest else fail usage("rejoin PARTY KEY")
      :rejoin(parse_name(party), key)
    }
    "invite" => :invite(parse_kind(rest) else fail usage("invite, invite sly or invite gentle"))
    "shoo" => {
      [name] = rest else fail usage("shoo NAME")
      :shoo(parse_name(name))
    }
    "start" => alone(verb, rest, :start)
    "look" => alone(verb, rest, :show(:look))
    "socks" => alone(verb, rest, :show(:socks))
    "stashes" => alone(verb, rest, :show(:stashes))
    "go" => :play(parse_destination(rest) else fail usage("go d5, go sofa or go left red"))
    "take" => :play(:act(:pick_up(sock_argument(verb, rest))))
    "stash" => :play(:act(:stash(sock_argument(verb, rest))))
    "pretend" => :play(:act(:pretend(sock_argument(verb, rest))))
    "fetch" => :play(:fetch(sock_argument(verb, rest)))
    "raid" => {
      owner = rest.first() else fail usage("raid NAME, raid NAME red or raid NAME left red")
      :play(:raid(parse_name(owner), sock_argument("raid NAME", rest[1..])))
    }
    "sniff" => alone(verb, rest, :play(:act(:sniff)))
    "lurk" => alone(verb, rest, :play(:act(:lurk)))
    "wait" => alone(verb, rest, :play(:wait))
    "say" => :say(parse_remark(line.trim_start()[verb.size..]))
    "help" => alone(verb, rest, :help)
    "quit" => alone(verb, rest, :quit)
    else => fail Unknown {}
  }
}

fn usage(form: Str) -> Refused { Refused { reason: "Type it like this: {form}" } }

// Returns a command that has no arguments.
fn alone(verb: Str, rest: [Str], take command: Command) -> Command {
  if not rest.is_empty() { fail usage(verb) }
  command
}

fn parse_name(word: Str) -> Name {
  Name.of(word) else fail Refused { reason: "A name is 1 to {max_name_size} letters or digits." }
}

fn parse_remark(typed: [u8]) -> Remark {
  trimmed = typed.trim_chars(" ")
  if trimmed.is_empty() { fail usage("say hello") }
  if trimmed.utf8() is some(text) and Remark.of(text) is some(remark) { return remark }
  fail Refused { reason: "Say it in plain text." }
}

fn parse_kind(words: [Str]) -> Kind? {
  match words {
    [] => :sly
    [word] => Kind.from_name(word)
    else => none
  }
}

fn parse_destination(words: [Str]) -> Move? {
  if words is [word] {
    if Cell.from_name(word) is some(cell) { return :act(:run(cell)) }
    if Hideout.from_name(word) is some(hideout) { return :act(:run(hideout.cell())) }
  }

  if words.is_empty() { none } else { :go_to_sock(try parse_wish(words)) }
}

fn sock_argument(verb: Str, words: [Str]) -> Wish {
  parse_wish(words) else fail usage("{verb}, {verb} red or {verb} left red")
}

fn parse_wish(words: [Str]) -> Wish? {
  match words {
    [] => Wish {}
    [color] => Wish { color: try Color.from_name(color) }
    [side, color] => Wish { color: try Color.from_name(color), side: try Side.from_name(side) }
    else => none
  }
}
