// The reports that a player can ask for. Each is drawn from that player's View alone.
import ./game { View }
import ./house { Cell, Column, Hideout, Row }
import ./mind { Sighting }
import ./narration { Narrator, capitalized, listed, sock_list, sock_name }
import ./socks { Seat, Side, Sock }
import ./world

// Draws the house, with the hiding places listed beside it.
pub fn house_map(view: View) -> Text {
  letters = List.filled_by(house.width, x => "{house.column_name(Column(x))}")
  var lines: List<Text> = ["    {letters.join(" ")}  "]
  for y in 0..house.height {
    symbols = List.filled_by(house.width, x => symbol(view, Cell { x: Column(x), y: Row(y) }))
    lines.push("{y + 1} | {symbols.join(" ")} |")
  }

  for i, hideout in Hideout.all { lines[i].add("  {Char(hideout.mark)} {hideout.name}") }
  lines.push("@ you  1-5 ferret  * sock  # furniture  . in view")
  lines.join("\n")
}

fn symbol(view: View, cell: Cell) -> Text {
  if cell == view.ferret.at { return "@" }
  for (seat, ferret) in view.others_in_view {
    if ferret.at == cell { return "{seat + 1}" }
  }

  if cell.is_furniture() { return "#" }
  if cell.hideout() is some(hideout) { return "{Char(hideout.mark)}" }
  if not view.mind.socks_at(:floor(cell)).is_empty() { return "*" }
  if house.is_in_sight(view.ferret.at, cell) { "." } else { " " }
}

// Says where the ferret is, and what it can see from there.
pub fn surroundings(view: View, narrator: Narrator) -> Text {
  here = view.ferret.at
  stance = if view.ferret.is_lurking { "lurking at" } else { "at" }
  landmark = if here.hideout() is some(hideout) { " (the {hideout.name})" } else { "" }
  mouthful = sock_list(view.mind.socks_at(:carried(view.seat)))
  var lines: List<Text> = ["You're {stance} {here.name()}{landmark}, carrying {mouthful}."]

  ferrets = view.others_in_view.map(((seat, ferret)) => {
    lurking = if ferret.is_lurking { " lurking" } else { "" }
    "{narrator.names[seat]} ({seat + 1}){lurking} at {ferret.at.name()}"
  })

  lines.push(if ferrets.is_empty() { "You see nobody." } else { "You see {listed(ferrets)}." })

  socks = view.mind.sightings.filter_map((sock, sighting) => {
    :floor(cell) = sighting.place else return none
    if sighting.is_gone or not house.is_in_sight(here, cell) { return none }
    "{sock_name(sock)} at {cell.name()}"
  })

  if not socks.is_empty() { lines.push("Socks in view: {socks.join(", ")}.") }
  lines.join("\n")
}

// Lists the last sighting of every sock.
pub fn sock_report(view: View, narrator: Narrator) -> Text {
  var lines: List<Text> = ["Where you last saw each sock:"]
  for color in world.colors_in_play(narrator.names.size) {
    for side in Side.all {
      sock = Sock { color, side }
      memory = view.mind.sightings.get(sock).map(sighting => recall(sighting, narrator))
      lines.push("  {sock_name(sock).pad_end(13)} {memory else "never seen"}")
    }
  }

  lines.join("\n")
}

fn recall(sighting: Sighting, narrator: Narrator) -> Text {
  since = if sighting.is_gone { ", but not there when you looked" } else { "" }
  "{narrator.place_phrase(sighting.place)} in round {sighting.round}{since}"
}

// Lists the stashes that the ferret knows of, who else it knows to know, and who it saw sniffing.
pub fn stash_report(view: View, narrator: Narrator) -> Text {
  if view.mind.stashes.is_empty() { return "You know of no stashes." }
  var lines: List<Text> = ["The stashes that you know of, as you remember them:"]
  for stash, visitors in view.mind.stashes {
    contents = sock_list(view.mind.socks_at(:stashed(stash)))
    others = visitors.witnesses.keys().filter(seat => seat != view.seat and seat != stash.owner)
    known_to = naming("Known to", others, narrator)
    sniffed_by = naming("Sniffed by", visitors.sniffers.keys(), narrator)
    lines.push("  {capitalized(narrator.stash_name(stash))}: {contents}.{known_to}{sniffed_by}")
  }

  lines.join("\n")
}

// A sentence to add to a line, such as " Known to Bob and Cy.", or nothing if there's nobody to
// name.
fn naming(opening: Str, seats: [Seat], narrator: Narrator) -> Text {
  if seats.is_empty() {
    ""
  } else {
    " {opening} {listed(seats.map(seat => narrator.names[seat]))}."
  }
}
