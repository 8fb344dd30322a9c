// The state that all connections share: the parties, and each client's outbox. A change runs on a
// draft, so if it fails or panics, the state stays as it was and the other connections carry on.
//
// The listener's limit on connections bounds all this, apart from the games with nobody connected
// and the endings.
import random
import shared_state { SharedState, Table, Tx, Visitor }
import tasks
import ./command { Command, Name, Refused, Remark }
import ./endings { Endings }
import ./help
import ./outbox { Outbox }
import ./party { ClientId, Party }
import ./socks { Seat }

const max_unattended = 1000  // How many games are kept with nobody connected.

const output_added = tasks.Notify.new()

pub shared port Shared = SharedState<Lobby>

data Client { outbox: Outbox = Outbox {}, party: Name? = none }

pub type Lobby {
  clients: Table<ClientId, Client> = Table(),
  parties: Table<Name, Party> = Table(),
  endings: Endings = Endings(),
  connection_count: Int = 0,
  unattended_count: Int = 0,  // Only keep_or_drop keeps this in step with `parties`.
}

fn Lobby.visit_tables(edit self, edit visitor: Visitor) {
  @clients.visit(edit visitor)
  @parties.visit(edit visitor)
  @endings.visit(edit visitor)
}

pub fn new() -> SharedState<Lobby> { shared_state.new(Lobby {}, Lobby.visit_tables) }

// Is woken when the client's outbox has something new.
pub fn output_signal(id: ClientId) -> tasks.Notify { output_added.derive(Int(id)) }

pub fn Lobby.connect(edit self) -> ClientId {
  @connection_count += 1
  id = ClientId(@connection_count)
  @clients.put(id, Client {})
  id
}

// This is safe to repeat, as a cleanup has to be.
pub fn Lobby.disconnect(edit self, edit tx: Tx, id: ClientId) {
  client = @clients.get(id) else return
  if client.party is some(name) {
    @change_party(edit tx, name, party => party.cut_off(id, Clock.monotonic()))
  }

  @clients.remove(id)
}

pub fn Lobby.is_in_party(self, id: ClientId) -> Bool { @clients.at(id).party is not none }

pub fn Lobby.has_output(self, id: ClientId) -> Bool { not @clients.at(id).outbox.is_empty() }

pub fn Lobby.take_outbox(edit self, id: ClientId) -> Outbox {
  replace(edit @clients.at_to_edit(id).outbox, Outbox {})
}

// Queues one or more lines for a client.
pub fn Lobby.tell(edit self, edit tx: Tx, id: ClientId, text: Str) {
  if @clients.at_to_edit(id).outbox.add_news(text) { tx.wake_all(output_signal(id)) }
}

// Queues the lines of a remark, which the client may miss.
fn Lobby.offer_remark(edit self, edit tx: Tx, id: ClientId, text: Str) {
  if @clients.at_to_edit(id).outbox.offer_remark(text) { tx.wake_all(output_signal(id)) }
}

// Queues a last line for a client, whose connection then ends.
pub fn Lobby.dismiss(edit self, edit tx: Tx, id: ClientId, text: Str) {
  @tell(edit tx, id, text)
  @clients.at_to_edit(id).outbox.is_last = true
}

pub fn Lobby.run(edit self, edit tx: Tx, id: ClientId, command: Command) fails Refused {
  // Talking changes nothing in any party or its game, but the count of the speaker's remarks.
  claim if command is :say(_) { has_only_counted_remark(old self, self, id) }

  // A connection may have read a line before it finds out that it has been dismissed.
  if @clients.at(id).outbox.is_last { fail Refused { reason: "This connection is closing." } }

  match command {
    :join(name, player) => {
      @enter(id, name)
      if not @parties.has(name) { @parties.put(name, Party(name)) }
      @change_party(edit tx, name, party => party.join(id, player))
    }
    :rejoin(name, key) => @rejoin(edit tx, id, name, key)
    :invite(kind) => @change_party(edit tx, @party_name(id), party => party.invite(id, kind))
    :shoo(name) => @change_party(edit tx, @party_name(id), party => party.shoo(id, name))
    :start => {
      var rng = random.new(Random.below(Int.max_value()))
      @change_party(edit tx, @party_name(id), party => party.start(edit rng))
    }
    :show(report) => @tell(edit tx, id, @parties.at(@party_name(id)).report(id, report))
    :play(move) => @change_party(edit tx, @party_name(id), party => party.play(id, move))
    :say(remark) => @say(edit tx, id, remark)
    :help => @tell(edit tx, id, help.text())
    :quit => @quit(edit tx, id)
  }
}

fn Lobby.say(edit self, edit tx: Tx, id: ClientId, remark: Remark) {
  claim has_only_counted_remark(old self, self, id)

  // Nobody outside the speaker's party is sent anything. Nobody else's news is touched, or is any
  // nearer to the limit that ends a connection.
  claim every other: ClientId {
    if other != id and (old @clients).get(other) is some(was) {
      @clients.get(other) is some(now)
        and now == Client { ..was, outbox: Outbox { ..was.outbox, talk: now.outbox.talk } }
        and (now == was or (old self).is_in_party_of(other, id))
    }
  }

  edit party = @parties.at_to_edit(@party_name(id))
  party.count_remark(id)
  lines = party.quote(id, remark).join("\n")
  listeners = party.listeners_of(id)
  @tell(edit tx, id, "You say: {remark}")
  for listener in listeners { @offer_remark(edit tx, listener, lines) }
}

spec fn has_only_counted_remark(before: Lobby, after: Lobby, speaker: ClientId) -> Bool {
  every name: Name {
    if before.parties.get(name) is some(was) {
      after.parties.get(name) is some(now) and party.differ_only_in_allowance(was, now, speaker)
    } else {
      not after.parties.has(name)
    }
  }
}

spec fn Lobby.is_in_party_of(self, id: ClientId, speaker: ClientId) -> Bool {
  @clients.get(speaker)?.party is some(name)
    and @parties.get(name) is some(party)
    and party.has_client(id)
}

// The player leaves at once, so that the end of the connection isn't taken for being cut off.
fn Lobby.quit(edit self, edit tx: Tx, id: ClientId) {
  @dismiss(edit tx, id, "Goodbye.")
  name = @clients.at_to_edit(id).party.take() else return
  @change_party(edit tx, name, party => party.leave(id))
}

// What a key gets depends on whether it fits a seat, and on whether it has an ending to hear:
//
//              an ending                              no ending
//   a seat     the ending, and then the seat          the seat
//   no seat    the ending, and how to join again      a closed connection
fn Lobby.rejoin(edit self, edit tx: Tx, id: ClientId, name: Name, key: Str) {
  @check_not_in_party(id)  // This comes first, so that a wrong key can't cost a player their seat.
  seat = @parties.get(name)?.seat_for_key(key)

  // A player who has a seat in a new game isn't told of the last one.
  is_playing = seat is not none and @parties.at(name).is_playing()
  recap = if is_playing { none } else { @endings.latest_recap(name, key, Clock.monotonic()) }
  if recap is some(last) { @tell(edit tx, id, last.announcement) }

  match (seat, recap) {
    (some(own), _) => @take_seat(edit tx, id, name, own)
    (none, some(last)) =>
      @tell(edit tx, id, "That game is over. To play again, type: join {name} {last.player}")
    (none, none) => @dismiss(edit tx, id, "That key doesn't fit any seat.")
  }
}

// Gives a client a seat in a party, and dismisses any connection that had it.
fn Lobby.take_seat(edit self, edit tx: Tx, id: ClientId, name: Name, seat: Seat) {
  @enter(id, name)
  previous = @change_party(edit tx, name, party => party.rejoin(id, seat)) else return
  @clients.at_to_edit(previous).party = none
  @dismiss(edit tx, previous, "Your ferret has been taken over by a new connection.")
}

fn Lobby.enter(edit self, id: ClientId, name: Name) {
  @check_not_in_party(id)
  @clients.at_to_edit(id).party = name
}

fn Lobby.check_not_in_party(self, id: ClientId) {
  if @is_in_party(id) { fail Refused { reason: "You're already in a party." } }
}

fn Lobby.party_name(self, id: ClientId) -> Name {
  @clients.at(id).party else fail Refused { reason: "First type: join PARTY NAME" }
}

// Every change to a party's seats or its game goes through here, so that none is left unsettled.
fn Lobby.change_party<R: Owned, E>(
  edit self,
  edit tx: Tx,
  name: Name,
  change: fn(edit Party) -> R fails E,
) -> R {
  // No computer ferret holds up a game, or keeps a party alive.
  claim if succeeds and @parties.get(name) is some(kept) { kept.waits_for_person() }

  edit party = @parties.at_to_edit(name)
  was_unattended = party.is_unattended()
  outcome = change(edit party)
  party.play_computer_turns()
  @collect_news(edit tx, name)
  @keep_or_drop(name, was_unattended)
  outcome
}

// Delivers what a party has to say, and keeps the ending of a game that has just ended.
fn Lobby.collect_news(edit self, edit tx: Tx, name: Name) {
  edit party = @parties.at_to_edit(name)
  messages = party.take_messages()
  if party.take_ending() is some(ending) { @endings.keep(ending) }
  for message in messages { @tell(edit tx, message.to, message.text) }
}

// Drops a party that's deserted, or that has nobody connected and would be one too many.
fn Lobby.keep_or_drop(edit self, name: Name, was_unattended: Bool) {
  party = @parties.at(name)
  if was_unattended { @unattended_count -= 1 }
  if party.is_unattended() and @unattended_count < max_unattended {
    @unattended_count += 1
  } else if party.is_unattended() or party.is_deserted() {
    @parties.remove(name)
  }
}

// Keeps every game moving, until it's canceled.
pub fn enforce_time_limits() {
  while tasks.sleep(1s) is :woke {
    now = Clock.monotonic()
    overdue = shared_state.read(
      Shared,
      state => state.parties.keys_where((_, party) => party.is_overdue(now)),
    )
    for name in overdue {
      tasks.isolated(() => enforce_on_party(name, now)) catch why {
        Log.line("couldn't end an overdue turn or wait: {why}")
      }
    }
  }
}

// A player may have moved or rejoined, or the party may have left, since it was found to be
// overdue.
fn enforce_on_party(name: Name, now: MonotonicTime) {
  shared_state.change(Shared, (state, tx) => {
    if not state.parties.has(name) { return }
    state.change_party(edit tx, name, party => party.enforce_time_limits(now))
  })
}
