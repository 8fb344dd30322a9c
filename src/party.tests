// The helpers that the tests of a party's parts share, and a referee for whole games.
import tasks
import ./helpers { ann, bob, cy, left, right, sofa_game }
import ./house
import ./socks { Color }
import ./world { World }

const cast: List<Text> = ["ann", "bob", "cy", "di", "ed"]

fn waiting_party(count: FerretCount) -> Party {
  var party = Party("den")
  for seat in 0..count { party.join(ClientId(seat), Name(cast[seat])) }
  _ = party.take_messages()
  party
}

// A short game. Ann is at the sofa with the red socks at her feet and beside her. Bob can
// see her, and Cy is behind the sofa. A player's client has the number of that player's seat.
pub fn sofa_party(last_round: Int = 2) -> Party {
  var party = waiting_party(3)
  party.begin(sofa_game([(right(:red), "c5")], last_round))
  _ = party.take_messages()
  party
}

pub fn game_of(party: Party) -> Game? { party.game }

// Returns all that each seat has been sent since the last call.
fn Party.heard(edit self) -> List<Text> {
  var texts: List<Text> = List.filled(max_ferrets, "")
  for message in @take_messages() { texts[Int(message.to)].add("{message.text}\n") }
  texts
}

// Plays the moves, which have semicolons between them.
fn Party.enter(edit self, seat: Seat, lines: Str) -> List<Text> {
  for line in lines.split(';') {
    some(:play(move)) = command.parse(line) else panic("not a move: {line}")
    @play(ClientId(seat), move)
  }

  @heard()
}

// Few hiding places are used, so that the ferrets keep running into each other's stashes.
fn random_move(edit rng: random.Rng) -> Text {
  match rng.below(14) {
    0..=2 => "go {["sofa", "dresser"][rng.below(2)]}"
    3 => "go {house.floor[rng.below(house.floor.size)].name()}"
    4 => "go {Color.all[rng.below(6)].name}"
    5 | 6 => "take"
    7 => "stash"
    8 => "pretend"
    9 => "fetch"
    10 | 11 => "raid {cast[rng.below(3)]}"
    12 => "sniff"
    else => "lurk"
  }
}

// Works out every line that each player should be sent, from that player's own observations and
// view, and from what the rules make public. It shares the game and the wording of those with the
// party, but not the choice of who is told what.
type Referee {
  game: Game,
  is_here: List<Bool>,
  news: List<Text>,
  turn_age: Duration = 0s,
  wait_ages: Map<Seat, Duration> = Map(),  // Each player who is being waited for.
  computers: Map<Seat, Computer> = Map(),
  marks: Map<Text, Text> = Map(),  // What follows a computer ferret's name in "Here now".
}

fn Referee.has_turns(self, seat: Seat) -> Bool {
  @is_here[seat] or @wait_ages.has(seat) or @computers.has(seat)
}

fn Referee.name(self, seat: Seat) -> Text { capitalized(cast[seat]) }

fn Referee.narrator(self, listener: Seat) -> Narrator {
  Narrator { listener, names: List.filled_by(@is_here.size, seat => @name(seat)) }
}

fn Referee.tell(edit self, seat: Seat, text: Str) {
  if @is_here[seat] { @news[seat].add("{text}\n") }
}

fn Referee.announce(edit self, text: Str) {
  for seat in 0..@is_here.size { @tell(seat, text) }
}

fn Referee.prompt(self, seat: Seat) -> Text {
  turn = @game.turn
  round = if turn.round < 10 { "{turn.round}" } else { "{turn.round} (a car is pulling up)" }
  if seat != turn.seat { return "Round {round}: {@name(turn.seat)}'s turn." }
  "Round {round}: your turn, with {["1 action", "2 actions", "3 actions"][turn.actions_left - 1]} left."
}

fn Referee.look(self, seat: Seat) -> Text {
  view = @game.view(seat)
  "{display.house_map(view)}\n{display.surroundings(view, @narrator(seat))}\n{@prompt(seat)}"
}

fn Referee.report(self, seat: Seat, report: Report) -> Text {
  match report {
    :look => @look(seat)
    :socks => display.sock_report(@game.view(seat), @narrator(seat))
    :stashes => display.stash_report(@game.view(seat), @narrator(seat))
  }
}

fn Referee.begin_turn(edit self) {
  while not @game.is_over() and not @has_turns(@game.turn.seat) { @game.pass(@game.turn.seat) }
  @turn_age = 0s
  if @game.final_world() is some(final) {
    names = @narrator(0).names
    here = names
      .filter(name => @is_here[names.find(name) else panic("it's one of them")] or @marks.has(name))
      .map(name => "{name}{@marks.get(name) else ""}")
    hint = if here.size >= 3 { " Type start to play." } else { "" }
    return @announce("\n{results.announce(final, names)}\nHere now: {here.join(", ")}.{hint}")
  }

  for seat in 0..@is_here.size {
    @tell(seat, if seat == @game.turn.seat { "\n{@look(seat)}" } else { @prompt(seat) })
  }
}

fn Referee.end_turn(edit self, seat: Seat) {
  @game.pass(seat)
  @begin_turn()
}

fn Referee.drop_out(edit self, seat: Seat) {
  @is_here[seat] = false
  _ = @wait_ages.swap_remove(seat)
  @announce("{@name(seat)} has dropped out, and that ferret dozes where it is.")
}

fn Referee.let_time_pass(edit self, time: Duration) {
  mover = @game.turn.seat
  @turn_age += time
  for _, edit age in @wait_ages { age += time }
  if @turn_age >= 2m and @turn_age > (@wait_ages.get(mover) else 0s) {
    @announce("{@name(mover)} ran out of time.")
  }

  for seat in 0..@is_here.size {
    if @wait_ages.get(seat) is some(age) and age >= 2m { @drop_out(seat) }
  }

  if @turn_age >= 2m or not @has_turns(mover) { @end_turn(mover) }
}

fn Referee.act(edit self, actor: Seat, action: Action) {
  for seat, observed in @game.act(actor, action) {
    if observed is some(observation) { @tell(seat, @narrator(seat).narrate(observation)) }
  }

  if action is :run(_) {
    @tell(actor, display.surroundings(@game.view(actor), @narrator(actor)))
  }

  if @game.turn.seat == actor { @tell(actor, @prompt(actor)) } else { @begin_turn() }
}

// A computer ferret moves as a person does, and it's an error if it's refused.
fn Referee.play_computer_turns(edit self) {
  while not @game.is_over() and @computers.has(@game.turn.seat) {
    seat = @game.turn.seat
    action = @computers[seat].choose(Outlook { view: @game.view(seat), turn: @game.turn })
    if action is some(chosen) { @act(seat, chosen) } else { @end_turn(seat) }
  }
}

// Has one random thing happen to both the party and its referee.
fn take_random_step(edit party: Party, edit referee: Referee, edit rng: random.Rng) {
  mover = referee.game.turn.seat
  seat = if rng.below(4) == 0 { rng.below(referee.is_here.size) } else { mover }
  if referee.computers.has(seat) { return }
  kind = rng.below(32)
  can_leave = referee.is_here[seat] and referee.is_here.count(is_here => is_here) > 1
  if kind == 0 or (not referee.is_here[seat] and kind >= 20) {
    _ = party.rejoin(ClientId(seat), seat)
    referee.is_here[seat] = true
    _ = referee.wait_ages.swap_remove(seat)
    referee.announce("{referee.name(seat)} is back.")
    referee.tell(seat, referee.look(seat))
  } else if kind == 1 and can_leave {
    party.leave(ClientId(seat))
    referee.drop_out(seat)
    if seat == mover { referee.end_turn(seat) }
  } else if kind <= 3 and can_leave {
    party.cut_off(ClientId(seat), Clock.monotonic())
    referee.is_here[seat] = false
    referee.wait_ages[seat] = 0s
    referee.announce("{referee.name(seat)} has been cut off, and has two minutes to come back.")
  } else if kind <= 7 or not referee.is_here[seat] {
    time = [30s, 1m, 90s][rng.below(3)]
    _ = tasks.sleep(time)
    party.enforce_time_limits(Clock.monotonic())
    referee.let_time_pass(time)
  } else {
    line = if kind == 8 { "wait" } else { random_move(edit rng) }
    some(:play(move)) = command.parse(line) else panic("not a move: {line}")
    action = party.action_for(referee.game.view(seat), move) catch _ { return }
    party.play(ClientId(seat), move) catch _ { return }
    if action is some(chosen) { referee.act(seat, chosen) } else { referee.end_turn(seat) }
  }
}

test "in a whole game, each player is sent just what they may know, and nothing more" {
  last_round = each(10..=13)
  count = each(FerretCount(3), 4, 5)
  var rng = random.new(10 * last_round + count), party = waiting_party(count)
  var marks = Map<Text, Text>()
  for seat in rng.sample(List.filled_by(count, seat => seat), each(0, 2, count - 1)) {
    kind = Kind.all[rng.below(2)]
    party.players[seat] = Player { name: Name(cast[seat]), presence: :computer(kind), key: none }
    marks[capitalized(cast[seat])] = " ({kind.name})"
  }

  party.wake_computers(edit rng)
  game = Game(World.scatter(count, edit rng), last_round)
  party.begin(game)
  var referee = Referee {
    game,
    is_here: party.players.map(player => not player.is_computer()),
    news: List.filled(max_ferrets, ""),
    computers: party.computers,
    marks,
  }

  referee.announce(
    "The front door shuts. The order of play is {referee.narrator(0).names.join(", ")}."
  )
  for seat, player in party.players {
    if player.is_computer() { continue }
    key = player.key else panic("a person has a key")
    referee.tell(seat, "If you're cut off, connect again and type: rejoin den {key}")
    if seat > 0 { referee.tell(seat, referee.look(seat).cut_last('\n').0) }
  }

  referee.begin_turn()
  loop {
    party.play_computer_turns()
    referee.play_computer_turns()
    expect party.heard() == replace(edit referee.news, List.filled(max_ferrets, ""))
    if referee.game.is_over() { break }
    (seat, report) = (rng.below(count), Report.all[rng.below(3)])
    if referee.is_here[seat] {
      expect party.report(ClientId(seat), report) == referee.report(seat, report)
    }

    take_random_step(edit party, edit referee, edit rng)
  }

  expect party.game is none
}
