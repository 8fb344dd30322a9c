import tasks
import ./helpers { ann, at, bob, cy, game_with, left, right, sofa_game, sofa_squares }
import ./house { Cell }
import ./socks { Color }
import ./world { Ferret, World }

// A short game. Ann is at the sofa with the red socks at her feet and beside her. Bob can
// see her, and Cy is behind the sofa. A player's client has the number of that player's seat.
pub fn sofa_party(last_round: Int = 2) -> Party {
  var party = waiting_party(3)
  party.begin(sofa_game([(right(:red), "c5")], last_round))
  _ = party.take_messages()
  party
}

pub fn game_of(party: Party) -> Game? { party.game }

// Returns all that each seat has been sent since the last call.
fn Party.heard(edit self) -> List<Text> {
  var texts: List<Text> = List.filled(max_ferrets, "")
  for message in @take_messages() { texts[Int(message.to)].add("{message.text}\n") }
  texts
}

// Plays the moves, which have semicolons between them.
fn Party.enter(edit self, seat: Seat, lines: Str) -> List<Text> {
  for line in lines.split(';') {
    some(:play(move)) = command.parse(line) else panic("not a move: {line}")
    @play(ClientId(seat), move)
  }

  @heard()
}

const cast: List<Text> = ["ann", "bob", "cy", "di", "ed"]

fn waiting_party(count: FerretCount) -> Party {
  var party = Party("den")
  for seat in 0..count { party.join(ClientId(seat), Name(cast[seat])) }
  _ = party.take_messages()
  party
}

// A long game, with the usual random deal.
fn random_party(count: FerretCount, edit rng: random.Rng) -> Party {
  var party = waiting_party(count)
  party.begin(Game(World.scatter(count, edit rng), last_round: 1000))
  _ = party.take_messages()
  party
}

// Few hiding places are used, so that the ferrets keep running into each other's stashes.
fn random_move(edit rng: random.Rng) -> Text {
  match rng.below(14) {
    0..=2 => "go {["sofa", "dresser"][rng.below(2)]}"
    3 => "go {house.floor[rng.below(house.floor.size)].name()}"
    4 => "go {Color.all[rng.below(6)].name}"
    5 | 6 => "take"
    7 => "stash"
    8 => "pretend"
    9 => "fetch"
    10 | 11 => "raid {cast[rng.below(3)]}"
    12 => "sniff"
    else => "lurk"
  }
}

// Plays a move for whoever's turn it is. Returns what each player is told, including a refusal and
// every report that they could then ask for.
fn Party.all_that_shows(edit self, line: Str) -> List<Text> {
  mover = @running_game().turn.seat
  var texts = @enter(mover, line) catch refused {
    List.filled_by(max_ferrets, seat => if seat == mover { "{refused}" } else { "" })
  }

  for seat in 0..@players.size {
    for report in Report.all { texts[seat].add(@report(ClientId(seat), report)) }
  }

  texts
}

// Plays on in two games that differ only in whether the current player's stash was real. The
// stasher doesn't touch a sock again, and nobody searches that hiding place.
fn expect_no_difference(party: Party, edit rng: random.Rng) {
  stasher = party.running_game().turn.seat
  spot = party.running_game().view(stasher).ferret.at
  var real = copy party, pretended = copy party
  var lines: (Text, Text) = ("stash", "pretend")
  for _ in 0..15 {
    shown = (real.all_that_shows(lines.0), pretended.all_that_shows(lines.1))
    expect List
      .filled_by(max_ferrets, seat => seat)
      .all(seat => seat == stasher or shown.0[seat] == shown.1[seat])

    mover = real.running_game().turn.seat
    line = random_move(edit rng)
    is_search = line == "sniff" or line.starts_with("raid")
    tells = if mover == stasher {
      not line.starts_with("go")
    } else {
      is_search and real.running_game().view(mover).ferret.at == spot
    }

    lines = if tells { ("wait", "wait") } else { (line, line) }
  }
}

test "nothing that the others can read tells a pretended stash from a real one" {
  var rng = random.new(each(0..3)), stash_count = 0
  var party = random_party(each(3, 5), edit rng)
  for _ in 0..1500 {
    line = random_move(edit rng)
    before = copy party
    _ = party.enter(party.running_game().turn.seat, line) catch _ { continue }
    if line == "stash" {
      stash_count += 1
      expect_no_difference(before, edit rng)
    }
  }

  expect stash_count >= 3
}

test "a sniff that finds a stash empty reads to an onlooker like one that finds it full" {
  var real = sofa_party(), pretended = sofa_party()
  _ = real.enter(ann, "take; stash; wait")
  _ = pretended.enter(ann, "take; pretend; wait")
  for line in ["wait", "go sofa", "sniff"] {
    expect real.all_that_shows(line)[bob] == pretended.all_that_shows(line)[bob]
  }

  expect pretended.report(ClientId(bob), :stashes).ends_with(": left red. Sniffed by Cy.")
}

// Works out every line that each player should be sent, from that player's own observations and
// view, and from what the rules make public. It shares the game and the wording of those with the
// party, but not the choice of who is told what.
type Referee {
  game: Game,
  is_here: List<Bool>,
  news: List<Text>,
  turn_age: Duration = 0s,
  wait_ages: Map<Seat, Duration> = Map(),  // Each player who is being waited for.
  computers: Map<Seat, Computer> = Map(),
  marks: Map<Text, Text> = Map(),  // What follows a computer ferret's name in "Here now".
}

fn Referee.has_turns(self, seat: Seat) -> Bool {
  @is_here[seat] or @wait_ages.has(seat) or @computers.has(seat)
}

fn Referee.name(self, seat: Seat) -> Text { capitalized(cast[seat]) }

fn Referee.narrator(self, listener: Seat) -> Narrator {
  Narrator { listener, names: List.filled_by(@is_here.size, seat => @name(seat)) }
}

fn Referee.tell(edit self, seat: Seat, text: Str) {
  if @is_here[seat] { @news[seat].add("{text}\n") }
}

fn Referee.announce(edit self, text: Str) {
  for seat in 0..@is_here.size { @tell(seat, text) }
}

fn Referee.prompt(self, seat: Seat) -> Text {
  turn = @game.turn
  round = if turn.round < 10 { "{turn.round}" } else { "{turn.round} (a car is pulling up)" }
  if seat != turn.seat { return "Round {round}: {@name(turn.seat)}'s turn." }
  "Round {round}: your turn, with {["1 action", "2 actions", "3 actions"][turn.actions_left - 1]} left."
}

fn Referee.look(self, seat: Seat) -> Text {
  view = @game.view(seat)
  "{display.house_map(view)}\n{display.surroundings(view, @narrator(seat))}\n{@prompt(seat)}"
}

fn Referee.report(self, seat: Seat, report: Report) -> Text {
  match report {
    :look => @look(seat)
    :socks => display.sock_report(@game.view(seat), @narrator(seat))
    :stashes => display.stash_report(@game.view(seat), @narrator(seat))
  }
}

fn Referee.begin_turn(edit self) {
  while not @game.is_over() and not @has_turns(@game.turn.seat) { @game.pass(@game.turn.seat) }
  @turn_age = 0s
  if @game.final_world() is some(final) {
    names = @narrator(0).names
    here = names
      .filter(name => @is_here[names.find(name) else panic("it's one of them")] or @marks.has(name))
      .map(name => "{name}{@marks.get(name) else ""}")
    hint = if here.size >= 3 { " Type start to play." } else { "" }
    return @announce("\n{results.announce(final, names)}\nHere now: {here.join(", ")}.{hint}")
  }

  for seat in 0..@is_here.size {
    @tell(seat, if seat == @game.turn.seat { "\n{@look(seat)}" } else { @prompt(seat) })
  }
}

fn Referee.end_turn(edit self, seat: Seat) {
  @game.pass(seat)
  @begin_turn()
}

fn Referee.drop_out(edit self, seat: Seat) {
  @is_here[seat] = false
  _ = @wait_ages.swap_remove(seat)
  @announce("{@name(seat)} has dropped out, and that ferret dozes where it is.")
}

fn Referee.let_time_pass(edit self, time: Duration) {
  mover = @game.turn.seat
  @turn_age += time
  for _, edit age in @wait_ages { age += time }
  if @turn_age >= 2m and @turn_age > (@wait_ages.get(mover) else 0s) {
    @announce("{@name(mover)} ran out of time.")
  }

  for seat in 0..@is_here.size {
    if @wait_ages.get(seat) is some(age) and age >= 2m { @drop_out(seat) }
  }

  if @turn_age >= 2m or not @has_turns(mover) { @end_turn(mover) }
}

fn Referee.act(edit self, actor: Seat, action: Action) {
  for seat, observed in @game.act(actor, action) {
    if observed is some(observation) { @tell(seat, @narrator(seat).narrate(observation)) }
  }

  if action is :run(_) {
    @tell(actor, display.surroundings(@game.view(actor), @narrator(actor)))
  }

  if @game.turn.seat == actor { @tell(actor, @prompt(actor)) } else { @begin_turn() }
}

// A computer ferret moves as a person does, and it's an error if it's refused.
fn Referee.play_computer_turns(edit self) {
  while not @game.is_over() and @computers.has(@game.turn.seat) {
    seat = @game.turn.seat
    action = @computers[seat].choose(Outlook { view: @game.view(seat), turn: @game.turn })
    if action is some(chosen) { @act(seat, chosen) } else { @end_turn(seat) }
  }
}

// Has one random thing happen to both the party and its referee.
fn take_random_step(edit party: Party, edit referee: Referee, edit rng: random.Rng) {
  mover = referee.game.turn.seat
  seat = if rng.below(4) == 0 { rng.below(referee.is_here.size) } else { mover }
  if referee.computers.has(seat) { return }
  kind = rng.below(32)
  can_leave = referee.is_here[seat] and referee.is_here.count(is_here => is_here) > 1
  if kind == 0 or (not referee.is_here[seat] and kind >= 20) {
    _ = party.rejoin(ClientId(seat), seat)
    referee.is_here[seat] = true
    _ = referee.wait_ages.swap_remove(seat)
    referee.announce("{referee.name(seat)} is back.")
    referee.tell(seat, referee.look(seat))
  } else if kind == 1 and can_leave {
    party.leave(ClientId(seat))
    referee.drop_out(seat)
    if seat == mover { referee.end_turn(seat) }
  } else if kind <= 3 and can_leave {
    party.cut_off(ClientId(seat), Clock.monotonic())
    referee.is_here[seat] = false
    referee.wait_ages[seat] = 0s
    referee.announce("{referee.name(seat)} has been cut off, and has two minutes to come back.")
  } else if kind <= 7 or not referee.is_here[seat] {
    time = [30s, 1m, 90s][rng.below(3)]
    _ = tasks.sleep(time)
    party.enforce_time_limits(Clock.monotonic())
    referee.let_time_pass(time)
  } else {
    line = if kind == 8 { "wait" } else { random_move(edit rng) }
    some(:play(move)) = command.parse(line) else panic("not a move: {line}")
    action = party.action_for(referee.game.view(seat), move) catch _ { return }
    party.play(ClientId(seat), move) catch _ { return }
    if action is some(chosen) { referee.act(seat, chosen) } else { referee.end_turn(seat) }
  }
}

test "in a whole game, each player is sent just what they may know, and nothing more" {
  last_round = each(10..=13)
  count = each(FerretCount(3), 4, 5)
  var rng = random.new(10 * last_round + count), party = waiting_party(count)
  var marks = Map<Text, Text>()
  for seat in rng.sample(List.filled_by(count, seat => seat), each(0, 2, count - 1)) {
    kind = Kind.all[rng.below(2)]
    party.players[seat] = Player { name: Name(cast[seat]), presence: :computer(kind), key: none }
    marks[capitalized(cast[seat])] = " ({kind.name})"
  }

  party.wake_computers(edit rng)
  game = Game(World.scatter(count, edit rng), last_round)
  party.begin(game)
  var referee = Referee {
    game,
    is_here: party.players.map(player => not player.is_computer()),
    news: List.filled(max_ferrets, ""),
    computers: party.computers,
    marks,
  }

  referee.announce(
    "The front door shuts. The order of play is {referee.narrator(0).names.join(", ")}."
  )
  for seat, player in party.players {
    if player.is_computer() { continue }
    key = player.key else panic("a person has a key")
    referee.tell(seat, "If you're cut off, connect again and type: rejoin den {key}")
    if seat > 0 { referee.tell(seat, referee.look(seat).cut_last('\n').0) }
  }

  referee.begin_turn()
  loop {
    party.play_computer_turns()
    referee.play_computer_turns()
    expect party.heard() == replace(edit referee.news, List.filled(max_ferrets, ""))
    if referee.game.is_over() { break }
    (seat, report) = (rng.below(count), Report.all[rng.below(3)])
    if referee.is_here[seat] {
      expect party.report(ClientId(seat), report) == referee.report(seat, report)
    }

    take_random_step(edit party, edit referee, edit rng)
  }

  expect party.game is none
}

test "nothing tells which round is the last, until the humans come home" {
  (earlier, later) = each((10, 11), (11, 12), (12, 13))
  var rng = random.new(earlier)
  var short = waiting_party(3)
  var long = copy short
  start = World.scatter(3, edit rng)
  short.begin(Game(start, earlier))
  long.begin(Game(start, later))
  while short.running_game().turn != Turn { round: earlier, seat: cy } {
    line = random_move(edit rng)
    expect short.all_that_shows(line) == long.all_that_shows(line)
  }

  expect short.enter(cy, "wait")[ann].contains("The humans are home!")
  expect not long.enter(cy, "wait")[ann].contains("The humans are home!")
}

test "a ferret behind the sofa can't tell how many actions another has taken" {
  var party = sofa_party()
  before = Report.all.map(report => party.report(ClientId(cy), report))
  for line in ["take", "stash"] {
    expect party.enter(ann, line)[cy] == ""
    expect Report.all.map(report => party.report(ClientId(cy), report)) == before
  }
}

// Ann goes first, and then a computer ferret of each of those kinds.
fn solo_party(kinds: [Kind], dealt: Game, luck: Int) -> Party {
  var party = Party("den"), rng = random.new(luck)
  party.join(ClientId(ann), "ann")
  for kind in kinds { party.invite(ClientId(ann), kind) }
  party.wake_computers(edit rng)
  party.begin(dealt)
  party
}

// A computer ferret's action, or none for a wait, and where it was taken.
data Step { seat: Seat, spot: Cell, action: Action? }

// Has Ann type these moves, which may be refused, and then wait. Returns what the others then do.
fn Party.play_round(edit self, lines: [Text]) -> List<Step> {
  for line in lines + ["wait"] {
    if @running_game().turn.seat == ann {
      _ = @enter(ann, line) catch _ { [] }
    }
  }

  var steps = List<Step>()
  while @is_computers_turn() {
    var twin = copy self
    view = @running_game().view(@running_game().turn.seat)
    steps.push(Step { seat: view.seat, spot: view.ferret.at, action: twin.ask_computer() })
    @play_computer_move()
  }

  steps
}

// What the computer ferrets do in a game in which Ann tucks a sock under the sofa, in Bandit's
// sight.
fn steps_after_tuck(verb: Str, luck: Int) -> List<Step> {
  var rng = random.new(luck)
  var places = copy World.scatter(3, edit rng).places
  places[left(:red)] = :floor(at("d5"))
  ferrets = sofa_squares.map(name => Ferret { at: at(name) })
  kinds = [Kind.sly, Kind.all[luck % 2]]
  var party = solo_party(kinds, Game(World(ferrets, places), last_round: 13), luck)
  var steps = party.play_round(["take left red", "{verb} left red"])
  while party.game is not none { steps.append(party.play_round([])) }
  steps
}

test "computer ferrets can't tell a pretended stash from a real one until they search it" {
  var fooled_count = 0
  for luck in 0..40 {
    (real, pretended) = (steps_after_tuck("stash", luck), steps_after_tuck("pretend", luck))
    search = real.find_where(
      step => step.spot == at("d5") and step.action is some(:sniff | :raid(helpers.ann, _))
    )
    expect if search is some(last) {
      real[..=last] == pretended[..=last]
    } else {
      real == pretended
    }

    raid_count =
      pretended.count(step => step.seat == 1 and step.action is some(:raid(helpers.ann, _)))
    expect raid_count <= 1
    fooled_count += raid_count
  }

  expect fooled_count >= 10
}

test "computer ferrets play the same through round 10, whenever the humans are due" {
  luck = each(0..10)
  var rng = random.new(luck)
  kinds = List.filled_by(2 + luck % 3, _ => Kind.all[rng.below(2)])
  start = World.scatter(kinds.size + 1, edit rng)
  var short = solo_party(kinds, Game(start, 10), luck)
  var long = solo_party(kinds, Game(start, 13), luck)
  for _ in 0..10 {
    lines = List.filled_by(6, _ => random_move(edit rng))
    expect short.play_round(lines) == long.play_round(lines)
  }

  expect short.game is none and long.game is not none
}

// Plays a game in which Ann only waits, and returns all that she's told.
fn Party.play_idly(edit self, seed: Int) -> Text {
  var rng = random.new(seed)
  _ = @take_messages()
  @start(edit rng)
  loop {
    @play_computer_turns()
    if @game is none { return @heard()[ann] }
    @play(ClientId(ann), :wait)
  }
}

test "computer ferrets remember nothing of the last game, and have a random place in the order" {
  var fresh = waiting_party(3), places = Set<Seat>()
  for seat in [cy, bob] { fresh.leave(ClientId(seat)) }
  for kind in Kind.all { fresh.invite(ClientId(ann), kind) }
  var veterans = copy fresh
  for seed in 0..10 {
    var novices = Party { ..fresh, players: veterans.players }
    expect veterans.play_idly(seed) == novices.play_idly(seed)
    places.add(
      veterans.players.find_where(player => player.name == "bandit") else panic("he stays")
    )
  }

  expect places.size == 3
}

test "a party's computer ferrets have new luck in each game" {
  dealt = game_with(["h5", "d5", "m9"], [(left(:red), "d5"), (right(:red), "d5")], last_round: 1)
  var party = solo_party([:sly, :gentle], dealt, luck: 0), rng = random.new(1), pretense_count = 0
  for _ in 0..100 {
    actions = party.play_round([]).filter(step => step.seat == 1).map(step => step.action)
    expect actions is [some(:pick_up(_)), some(:pick_up(_)), some(:pretend(_) | :stash(_))]
    if actions[2] is some(:pretend(_)) { pretense_count += 1 }
    party.wake_computers(edit rng)
    party.begin(dealt)
  }

  expect 0 < pretense_count < 100
}
