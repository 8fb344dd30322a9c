// Puts an observation into words. This module never sees the world, so it can't give more away.
import ./house { Cell }
import ./senses { Observation, Search }
import ./socks { Place, Seat, Sock, Stash }
import ./world { Refusal }

// Speaks to one player, as "you". `names` has a name for each seat.
pub data Narrator { listener: Seat, names: List<Text> }

// Whether the news already uses this word where a player's name could stand.
pub fn is_reserved(name: Str) -> Bool { name == "you" or name == "nobody" }

pub fn Narrator.narrate(self, observation: Observation) -> Text {
  var sentences: List<Text> = [@deed_sentence(observation)]
  if observation.deed.stash_used() is not none {
    if not observation.watchers.is_empty() {
      sentences.push("You see {listed(observation.watchers.map(seat => @names[seat]))} watching.")
    } else if observation.actor == @listener {
      sentences.push("You see nobody watching.")
    }
  }

  if observation.search is some(search) { sentences.extend(@findings(search)) }
  sentences.join(" ")
}

fn Narrator.deed_sentence(self, observation: Observation) -> Text {
  actor = observation.actor
  match observation.deed {
    :ran(path) => @run_sentence(actor, path, observation.is_actor_in_view)
    :picked_up(sock) => "{@does(actor, "pick")} up the {sock_name(sock)} sock."
    :stashed(sock, stash) => {
      "{@does(actor, "tuck")} the {sock_name(sock)} sock {stash.hideout.phrase}."
    }
    :pretended(sock, stash) => {
      "{@does(actor, "pretend")} to tuck the {sock_name(sock)} sock {stash.hideout.phrase}."
    }
    :raided(stash, loot) => {
      haul = if loot is some(sock) { "the {sock_name(sock)} sock" } else { "nothing" }
      "{@does(actor, "pull")} {haul} out of {@stash_name(stash)}."
    }
    :sniffed(hideout) => "{@does(actor, "sniff")} around {hideout.phrase}."
    :lurked(cell) => "{@does(actor, "slink")} into the shadows at {cell.name()}."
  }
}

fn Narrator.run_sentence(self, actor: Seat, path: [Cell], is_in_view: Bool) -> Text {
  first = path[0].name()
  last = path[path.size - 1].name()
  runs = @does(actor, "scamper")
  match (path.size > 1, is_in_view) {
    (true, true) => "{runs} from {first} to {last}."
    (true, false) => "{runs} from {first} to {last}, and out of sight."
    (false, true) => "{runs} into view at {last}."
    (false, false) => "{runs} out of sight from {last}."
  }
}

fn Narrator.findings(self, search: Search) -> List<Text> {
  if search.found.is_empty() {
    return match search.area {
      :floor_seen_from(_) => []
      :hideout(_) => ["There are no socks here."]
      :stash(_) => ["It's empty."]
    }
  }

  match search.area {
    :floor_seen_from(_) => []  // The map shows these.
    :stash(_) => ["It still holds {sock_list(search.found.keys())}."]
    :hideout(_) => Set.of(search.found.values()).keys().map(place => {
      there = search.found.keys().filter(sock => search.found.get(sock) == place)
      "You find {sock_list(there)} {@place_phrase(place)}."
    })
  }
}

// Says who does something, as in "You sniff" or "Ann sniffs".
fn Narrator.does(self, actor: Seat, verb: Str) -> Text {
  if actor == @listener { "You {verb}" } else { "{@names[actor]} {verb}s" }
}

fn Narrator.possessive(self, owner: Seat) -> Text {
  if owner == @listener { "your" } else { "{@names[owner]}'s" }
}

pub fn Narrator.stash_name(self, stash: Stash) -> Text {
  "{@possessive(stash.owner)} stash {stash.hideout.phrase}"
}

pub fn Narrator.place_phrase(self, place: Place) -> Text {
  match place {
    :floor(cell) => "on the floor at {cell.name()}"
    :carried(seat) => "in {@possessive(seat)} mouth"
    :stashed(stash) => "in {@stash_name(stash)}"
  }
}

pub fn sock_name(sock: Sock) -> Text { "{sock.side.name} {sock.color.name}" }

pub fn sock_list(socks: [Sock]) -> Text {
  if socks.is_empty() { "nothing" } else { listed(socks.map(sock_name)) }
}

// Joins items as in "a, b and c".
pub fn listed(items: [Text]) -> Text {
  if items.size < 2 { return items.join("") }
  "{items[..items.size - 1].join(", ")} and {items[items.size - 1]}"
}

pub fn capitalized(text: Str) -> Text {
  claim if text.bytes.all(byte => byte >= ' ') { result.bytes.all(byte => byte >= ' ') }

  text[..1].upper_ascii() + text[1..]
}

pub table explain(refusal: Refusal) -> Str {
  :not_your_turn   => "It isn't your turn."
  :unknown_stash   => "You know of no such stash here. Watch it being used, or sniff it out."
  :no_way_there    => "That's furniture."
  :already_there   => "You're already there."
  :not_on_floor    => "There's no such sock at your feet."
  :not_carried     => "You have no such sock in your mouth."
  :mouth_full      => "Your mouth is full."
  :no_hideout      => "There's no hiding place here."
  :already_lurking => "You're already lurking. Type wait to stay put."
}
