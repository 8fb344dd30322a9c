import ./command
import ./helpers { ann, bob, cy, ending_in, key_in }
import ./narration { capitalized }
import ./outbox { max_news_size, max_queued_remarks }
import ./wrapping { slow_pieces }

// --- Helpers that several subjects share ---

pub fn empty_lobby() -> Lobby { Lobby {} }

// Has three people join a party, and returns their connections.
fn Lobby.gather(edit self, edit tx: Tx, name: Name) -> List<ClientId> {
  ids = List.filled_by(3, _ => @connect())
  for i, id in ids { @run(edit tx, id, :join(name, Name("ferret{i}"))) }
  ids
}

// Starts a game, and returns each player's connection and key, in the order of play. Their outboxes
// are left empty.
fn Lobby.start_game(edit self, edit tx: Tx, name: Name = "den") -> List<(ClientId, Text)> {
  ids = @gather(edit tx, name)
  @run(edit tx, ids[0], :start)
  seats = ids.map(id => (id, key_in(@take_outbox(id).news, name)))
  seats.sorted_by(((_, key)) => @parties.at(name).seat_for_key(key) else panic("a key fits"))
}

// Starts a game of one person and two computer ferrets.
fn Lobby.start_alone(edit self, edit tx: Tx, name: Name) -> ClientId {
  id = @connect()
  for typed in [Command.join(name, "ann"), :invite(:sly), :invite(:gentle), :start] {
    @run(edit tx, id, typed)
  }

  id
}

// Starts a game whose players are all cut off, and returns the first one's key.
fn Lobby.abandon_game(edit self, edit tx: Tx, name: Name) -> Text {
  seats = @start_game(edit tx, name)
  for (id, _) in seats { @disconnect(edit tx, id) }
  seats[0].1
}

fn Lobby.check_clocks(edit self, edit tx: Tx, name: Name, now: MonotonicTime) {
  @change_party(edit tx, name, party => party.enforce_time_limits(now))
}

// Has a random one of the `crowd` send a line, or hang up and connect again.
fn stir(edit crowd: List<ClientId>, lines: [Text], edit rng: random.Rng) {
  index = rng.below(crowd.size)
  id = crowd[index]
  is_dismissed = shared_state.change(Shared, (state, _) => state.take_outbox(id).is_last)
  if is_dismissed or rng.below(3) == 0 {
    shared_state.change(Shared, (state, tx) => state.disconnect(edit tx, id))
    crowd[index] = shared_state.change(Shared, (state, _) => state.connect())
  } else {
    typed = command.parse(lines[rng.below(lines.size)]) else panic("no line is blank")
    shared_state.change(Shared, (state, tx) => state.run(edit tx, id, typed)) catch _ {}
  }
}

// --- Outboxes and floods ---

test "a client that doesn't read is cut off, and its outbox stops growing" {
  var lobby = Lobby {}, tx = Tx.for_test()
  id = lobby.connect()
  for _ in 0..2000 { lobby.tell(edit tx, id, "x".repeat(99)) }
  outbox = lobby.take_outbox(id)
  expect outbox.is_last
  expect outbox.news.ends_with("x\nYou fell too far behind.\n")
  expect outbox.news.size < max_news_size + 100
}

test "a player who keeps rejoining can't get the others disconnected" {
  var lobby = Lobby {}, tx = Tx.for_test()
  seats = lobby.start_game(edit tx)
  for _ in 0..1000 {
    id = lobby.connect()
    lobby.run(edit tx, id, :rejoin("den", seats[2].1))
    lobby.disconnect(edit tx, id)
  }

  expect not lobby.take_outbox(seats[0].0).is_last
}

test "whatever the others do for a minute, it fills little of a player's outbox"
    with Shared = new() {
  var rng = random.new(each(0..3)), lines: List<Text> = ["quit", "wait", "lurk", "look", "go sofa"]
  var crowd = List.filled_by(3, _ => shared_state.change(Shared, (state, _) => state.connect()))
  var victim = shared_state.change(Shared, (state, _) => state.connect())
  if each(false, true) {
    seats = shared_state.change(Shared, (state, tx) => state.start_game(edit tx))
    victim = seats[2].0
    lines.extend(seats[..2].map(((_, key)) => "rejoin den {key}"))
    lines.push("start")
  } else {
    shared_state.change(Shared, (state, tx) => state.run(edit tx, victim, :join("den", "ann")))
  }

  lines.extend(["bob", "cy", "di"].map(name => "join den {name}"))
  if each(false, true) { lines.extend(["invite", "shoo bandit", "start"]) }
  for _ in 0..60 {
    for _ in 0..200 { stir(edit crowd, lines, edit rng) }
    _ = tasks.sleep(1s)
  }

  news = shared_state.change(Shared, (state, _) => state.take_outbox(victim).news)
  expect news.size < max_news_size / 8
}

test "a connection that has been sent its last line can do nothing more" {
  var lobby = Lobby {}, tx = Tx.for_test()
  seats = lobby.start_game(edit tx)
  key = seats[0].1
  cause = each("taken over", "quit", "wrong key", "too far behind")
  id = if cause == "wrong key" { lobby.connect() } else { seats[0].0 }
  match cause {
    "taken over" => lobby.run(edit tx, lobby.connect(), :rejoin("den", key))
    "quit" => lobby.run(edit tx, id, :quit)
    "wrong key" => lobby.run(edit tx, id, :rejoin("den", "0"))
    else => lobby.tell(edit tx, id, "x".repeat(max_news_size))
  }

  before = copy lobby
  line =
    each("rejoin den {key}", "join attic zed", "start", "look", "go sofa", "wait", "quit", "say hi")
  lobby.run(edit tx, id, command.parse(line) else panic("it isn't blank")) catch _ {}
  expect lobby.parties.keys() == ["den"]
  expect lobby.clients.keys().all(client => lobby.clients.at(client) == before.clients.at(client))
}

// --- Which parties are kept ---

test "nothing is left once everyone has gone and any wait is over, even if a cleanup runs twice" {
  var lobby = Lobby {}, tx = Tx.for_test()
  ids = lobby.gather(edit tx, "den")
  has_started = each(false, true)
  if has_started { lobby.run(edit tx, ids[0], :start) }
  for id in ids + ids { lobby.disconnect(edit tx, id) }
  if has_started { lobby.check_clocks(edit tx, "den", Clock.monotonic() + 2m) }
  expect lobby.clients.is_empty() and lobby.parties.is_empty() and lobby.unattended_count == 0
}

test "a turn that was found overdue is let be if its party has since left" with Shared = new() {
  enforce_on_party("den", Clock.monotonic())
  expect shared_state.read(Shared, state => state.parties.is_empty())
}

test "one game too many with nobody connected is dropped, until another makes room" {
  var lobby = Lobby {}, tx = Tx.for_test()
  began = Clock.monotonic()
  _ = lobby.start_game(edit tx, "attended")
  lobby.unattended_count = 997  // test/unattended.stet makes all 1,000.
  _ = lobby.abandon_game(edit tx, "a")
  key = lobby.abandon_game(edit tx, "b")
  seats = lobby.start_game(edit tx, "c")
  _ = tasks.sleep(10s)
  lobby.disconnect(edit tx, seats[0].0)
  for (id, _) in seats[1..] { lobby.run(edit tx, id, :quit) }
  _ = lobby.abandon_game(edit tx, "extra")
  lobby.check_clocks(edit tx, "c", began + 2m)  // A game that's kept stays as its turn moves on.
  expect lobby.parties.keys().sorted() == ["a", "attended", "b", "c"]

  if each(false, true) {
    lobby.run(edit tx, lobby.connect(), :rejoin("b", key))
  } else {
    lobby.check_clocks(edit tx, "a", began + 2m)
  }

  expect lobby.run(edit tx, lobby.connect(), :join("c", "di")) fails Refused { .. }
  for name in ["kept", "dropped"] { _ = lobby.abandon_game(edit tx, Name(name)) }
  expect lobby.parties.has("kept") and not lobby.parties.has("dropped")
}

test "the games with nobody connected are counted right, whatever happens" with Shared = new() {
  var rng = random.new(each(0..3)), counts_seen = Set<Int>()
  var crowd = List.filled_by(3, _ => shared_state.change(Shared, (state, _) => state.connect()))
  for round in 0..20 {
    name = Name("den{round}")
    key = shared_state.change(Shared, (state, tx) => state.abandon_game(edit tx, name))
    for _ in 0..30 {
      stir(edit crowd, ["quit", "wait", "rejoin {name} {key}", "join {name} di"], edit rng)
      _ = tasks.sleep(3s)
      for each_name in shared_state.read(Shared, state => state.parties.keys()) {
        enforce_on_party(each_name, Clock.monotonic())
      }

      lobby = shared_state.read(Shared, state => copy state)
      expect lobby.unattended_count == lobby.parties.count((_, party) => party.is_unattended())
      expect not lobby.parties.any((_, party) => party.is_deserted())
      counts_seen.add(lobby.unattended_count)
    }
  }

  expect counts_seen.size >= 3
}

test "a game with only computer ferrets present is among the 1,000 that are kept" {
  var lobby = Lobby {}, tx = Tx.for_test()
  lobby.unattended_count = 999
  for name in ["kept", "dropped"] {
    lobby.disconnect(edit tx, lobby.start_alone(edit tx, Name(name)))
  }

  expect lobby.parties.keys() == ["kept"] and lobby.unattended_count == 1000
}

test "a party is dropped if its game ends while its only person is being waited for" {
  var lobby = Lobby {}, tx = Tx.for_test()
  var id = lobby.start_alone(edit tx, "den")
  key = key_in(lobby.take_outbox(id).news)
  var turn_count = 0
  while lobby.parties.has("den") {
    id = lobby.connect()
    lobby.run(edit tx, id, :rejoin("den", key))
    _ = tasks.sleep(1m)
    lobby.disconnect(edit tx, id)
    _ = tasks.sleep(1m)
    lobby.check_clocks(edit tx, "den", Clock.monotonic())
    turn_count += 1
  }

  expect 10 <= turn_count <= 13 and lobby.unattended_count == 0
  expect lobby.endings.latest_recap("den", key, Clock.monotonic() + 2m - 1ms)?.player == "ann"
  expect lobby.endings.latest_recap("den", key, Clock.monotonic() + 2m) is none
}

// --- Keys and endings ---

test "a connection that lost its seat can't move that ferret, or make it drop out" {
  var lobby = Lobby {}, tx = Tx.for_test()
  (first, key) = lobby.start_game(edit tx)[0]
  newcomer = lobby.connect()
  lobby.run(edit tx, newcomer, :rejoin("den", key))
  expect lobby.run(edit tx, first, each(Command.play(:wait), :show(:look))) fails Refused { .. }

  lobby.disconnect(edit tx, first)
  expect lobby.take_outbox(newcomer).news.ends_with("your turn, with 3 actions left.\n")
  expect lobby.run(edit tx, newcomer, :play(:wait)) succeeds
}

test "no key fits a computer ferret's seat" {
  var lobby = Lobby {}, tx = Tx.for_test()
  _ = lobby.start_alone(edit tx, "den")
  expect lobby.parties.at("den").seat_for_key(each("", "none", "bandit", "0".repeat(32))) is none
}

test "a game that everyone has left has no ending, with or without computer ferrets" {
  var lobby = Lobby {}, tx = Tx.for_test()
  ids = if each(false, true) {
    [lobby.start_alone(edit tx, "den")]
  } else {
    lobby.start_game(edit tx).map(((id, _)) => id)
  }

  for id in ids { lobby.run(edit tx, id, :quit) }
  expect lobby.parties.is_empty() and lobby.endings.kept.is_empty()
}

// Whose key it is, and the last ending of a game of theirs, as the host of their party heard it.
data Holder { party: Name, name: Name, is_playing: Bool, ending: (Text, MonotonicTime)? = none }

// Parties whose hosts stay throughout, while the guests come and go.
type Evening {
  lobby: Lobby = Lobby {},
  hosts: Map<Name, ClientId> = Map(),
  guests: Map<ClientId, (Name, Name)> = Map(),
  holders: Map<Text, Holder> = Map(),
}

// Returns whether the command was carried out.
fn Evening.attempt(edit self, id: ClientId, typed: Command) -> Bool {
  var tx = Tx.for_test()
  @lobby.run(edit tx, id, typed) catch _ { return false }
  true
}

fn Evening.read_news(edit self) {
  for id, (party, name) in @guests {
    news = @lobby.take_outbox(id).news
    if news.contains("rejoin {party} ") {
      key = key_in(news, party)
      @holders.get_or_insert(key, Holder { party, name, is_playing: true }).is_playing = true
    }
  }

  for party, host in @hosts {
    news = @lobby.take_outbox(host).news
    if not news.contains("The humans are home!") { continue }
    for _, edit holder in @holders {
      if holder.party != party or not holder.is_playing { continue }
      holder.is_playing = false
      holder.ending = (ending_in(news), Clock.monotonic())
    }
  }
}

// Checks what a new connection gets for a key, and returns which kind of answer that was.
fn Evening.try_key(edit self, name: Name, key: Text) -> Text {
  holder = copy @holders[key]
  has_seat = @lobby.parties.at(name).seat_for_key(key) is not none
  var due = ""
  if holder.party == name and holder.ending is some((text, at)) and Clock.monotonic() - at < 2m {
    due = text
  }

  id = @lobby.connect()
  expect @attempt(id, :rejoin(name, key))
  reply = @lobby.take_outbox(id)
  expect reply.is_last == (not has_seat and due.is_empty())
  expect @lobby.is_in_party(id) == has_seat
  if has_seat {
    @guests[id] = (name, holder.name)
    opening = if holder.is_playing { "" } else { due }
    expect reply.news.starts_with("{opening}{capitalized(holder.name)} is back.\n")
  } else if due.is_empty() {
    expect reply.news == "That key doesn't fit any seat.\n"
  } else {
    expect reply.news == "{due}That game is over. To play again, type: join {name} {holder.name}\n"
  }

  "{has_seat} {holder.is_playing} {due.is_empty()}"
}

test "however players come and go, a key gets the last ending of its own games, and no other" {
  var evening = Evening {}, tx = Tx.for_test(), rng = random.new(each(0..3)), kinds = Set<Text>()
  parties: List<Name> = ["den", "attic"]
  for name in parties {
    evening.hosts[name] = evening.lobby.connect()
    for typed in [Command.join(name, "host"), :invite(:gentle)] {
      expect evening.attempt(evening.hosts[name], typed)
    }
  }

  for _ in 0..3000 {
    name = parties[rng.below(2)]
    guests = evening.guests.keys()
    match rng.below(12) {
      0 => {
        (id, player) = (evening.lobby.connect(), Name(["bob", "cy"][rng.below(2)]))
        if evening.attempt(id, :join(name, player)) { evening.guests[id] = (name, player) }
      }
      1 => _ = evening.attempt(evening.hosts[name], :start)
      2 => if rng.choice(guests) is some(id) {
        if rng.below(2) == 0 { _ = evening.attempt(id, :quit) }
        evening.lobby.disconnect(edit tx, id)
        _ = evening.guests.swap_remove(id)
      }
      3 => {
        _ = tasks.sleep([1s, 10s, 1m, 2m][rng.below(4)])
        evening.lobby.check_clocks(edit tx, name, Clock.monotonic())
      }
      4..=8 => if rng.choice(evening.holders.keys().last_items(6)) is some(key) {
        kinds.add(evening.try_key(name, key))
      }
      else => for _ in 0..rng.below(16) {
        for id in guests + evening.hosts.values() { _ = evening.attempt(id, :play(:wait)) }
      }
    }

    evening.guests.retain((id, _) => evening.lobby.is_in_party(id))
    evening.read_news()
  }

  expect kinds.size == 7  // Every mix, but that a player in a game has no seat and yet an ending.
}

// --- Talk ---

// Has a client send a line, and returns what the first three clients are then sent.
fn Lobby.type_line(edit self, client: Int, line: Str) -> List<Text> {
  var tx = Tx.for_test()
  @run(edit tx, ClientId(client), command.parse(line) else panic("it isn't blank"))
  List.filled_by(3, each_client => @take_outbox(ClientId(each_client)).into_text())
}

fn Lobby.reports(edit self) -> List<Text> {
  [ann, bob, cy].map(
    client => ["look", "socks", "stashes"].map(line => @type_line(client, line)[client]).join("")
  )
}

test "a lurker behind furniture is heard, and talking changes nobody's reports" {
  var lobby = Lobby {}
  lobby.parties.put("den", party.sofa_party())
  for client in [ann, bob, cy] { lobby.clients.put(ClientId(client), Client { party: "den" }) }
  for (client, line) in [(ann, "wait"), (bob, "go i7"), (bob, "lurk"), (cy, "wait")] {
    _ = lobby.type_line(client, line)
  }

  before = lobby.reports()
  expect before[bob].contains("You're lurking at i7, carrying nothing.\nYou see nobody.\n")
  expect before[ann].contains("your turn, with 3 actions left.\n")
  expect lobby.type_line(bob, "say I saw that")
    == ["Bob says: I saw that\n", "You say: I saw that\n", "Bob says: I saw that\n"]
  expect lobby.type_line(ann, "say wait")
    == ["You say: wait\n", "Ann says: wait\n", "Ann says: wait\n"]
  expect lobby.reports() == before
}

test "computer ferrets don't talk, and take no notice of what's said" {
  var quiet = Lobby {}, tx = Tx.for_test(), rng = random.new(each(0..10))
  id = quiet.connect()
  for typed in [Command.join("den", "ann"), :invite(:sly), :invite(each(:sly, :gentle))] {
    quiet.run(edit tx, id, typed)
  }

  quiet.change_party(edit tx, "den", den => den.start(edit rng))
  _ = quiet.take_outbox(id)
  var chatty = copy quiet, news = "", turn_count = 0
  while not news.contains("The humans are home!") {
    if turn_count < 3 {
      chatty.run(edit tx, id, :say("the red pair is in the piano"))
      expect chatty.take_outbox(id).news == "You say: the red pair is in the piano\n"
    }

    quiet.run(edit tx, id, :play(:wait))
    chatty.run(edit tx, id, :play(:wait))
    news = quiet.take_outbox(id).news
    expect chatty.take_outbox(id).news == news
    expect party.game_of(chatty.parties.at("den")) == party.game_of(quiet.parties.at("den"))
    turn_count += 1
  }
}

test "talk keeps its place among the news, and uses up none of the room for it" {
  var lobby = Lobby {}, tx = Tx.for_test()
  seats = lobby.start_game(edit tx)
  (speaker, listener) = (seats[0].0, seats[1].0)
  news = "x".repeat(max_news_size / 2 - 2)
  var talk = List<Text>()
  for round in 0..2 {
    for i in 0..if round == 0 { 1 } else { 1000 } {
      _ = tasks.sleep(4s)
      lobby.run(edit tx, speaker, :say(Remark(i.zero_pad(250))))
      expect lobby.take_outbox(speaker).news == "You say: {i.zero_pad(250)}\n"
      talk.push(i.zero_pad(250))
    }

    lobby.tell(edit tx, listener, news)
  }

  outbox = lobby.take_outbox(listener)
  expect not outbox.is_last
  name = outbox.into_text().cut(' ').0
  heard = talk[..max_queued_remarks].map(
    remark => slow_pieces(remark).map(piece => "{name} says: {piece}\n").join("")
  )
  expect outbox.into_text() == "{heard[0]}{news}\n{heard[1..].join("")}{news}\n"
}

test "no talk follows a connection's last line" {
  var lobby = Lobby {}, tx = Tx.for_test()
  seats = lobby.start_game(edit tx)
  lobby.tell(edit tx, seats[1].0, "x".repeat(max_news_size))
  lobby.run(edit tx, seats[0].0, :say("hello"))
  expect lobby.take_outbox(seats[1].0).into_text() == "You fell too far behind.\n"
}

type Burst = Int where 1 <= it <= 25
type Seconds = Int where 0 <= it <= 61

// Each of these but a pause is done by one player, and may be done to get more remarks.
type TalkStep = say(Burst) | pause(Seconds) | reconnect | quit_and_rejoin | take_over | play_again

test "whatever they do, the others hear just 20 of a player's remarks in any minute" (
  steps: List<(Bool, TalkStep)>,
) {
  var lobby = Lobby {}, tx = Tx.for_test()
  var seats = lobby.start_game(edit tx), heard = List<(Int, MonotonicTime)>()
  listener = seats[2].0
  for (is_first, step) in steps {
    speaker = if is_first { 0 } else { 1 }
    id = seats[speaker].0
    match step {
      :say(count) => for _ in 0..count {
        now = Clock.monotonic()
        is_due = heard.count(((who, at)) => who == speaker and now - at < 1m) < 20
        refusal: Text? = {
          lobby.run(edit tx, id, :say("hi"))
          none
        } catch refused {
          refused.reason
        }

        expect refusal
          == if is_due { none } else { some("You're talking too fast. Wait a moment.") }
        expect lobby.take_outbox(listener).talk.size == if is_due { 1 } else { 0 }
        if is_due { heard.push((speaker, now)) }
      }
      :pause(seconds) => _ = tasks.sleep(1s * seconds)
      :reconnect | :quit_and_rejoin | :take_over => {
        if step is :quit_and_rejoin { lobby.run(edit tx, id, :quit) }
        if step is not :take_over { lobby.disconnect(edit tx, id) }
        seats[speaker].0 = lobby.connect()
        lobby.run(edit tx, seats[speaker].0, :rejoin("den", seats[speaker].1))
      }
      :play_again => {
        while lobby.parties.at("den").is_playing() {
          for (each_id, _) in seats {
            lobby.run(edit tx, each_id, :play(:wait)) catch _ {}
          }
        }

        lobby.run(edit tx, id, :start)
        for (each_id, _) in seats { _ = lobby.take_outbox(each_id) }
      }
    }
  }
}
