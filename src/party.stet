// The players who share a house, and what each of them is told. This file has a party's state and
// the rules that all of its methods keep. Each subject has a part of its own.
part party_seating, party_turns, party_clocks, party_computers
part party_reports, party_notices, party_talk, party_secrecy

import codec
import random
import rate_limit
import sha256
import ./command { Move, Name, Refused, Report, Remark }
import ./computer { Computer, Kind }
import ./display
import ./endings { Ending, Keyholder }
import ./errand { Outlook }
import ./game { Game, Turn, View, min_rounds }
import ./narration { Narrator, capitalized }
import ./results
import ./socks { Seat, Wish }
import ./world { Action, FerretCount, max_ferrets, min_ferrets }
import ./wrapping

// Identifies a connection, and is never used again.
pub type ClientId = distinct Int

// A player who is cut off is being waited for. Only one who has dropped out has turns skipped.
type Presence = connected(ClientId) | cut_off(since: MonotonicTime) | dropped_out | computer(Kind)

// An absent player keeps the seat until the game ends. Whoever has the key can take it back. A
// computer ferret has no key.
data Player {
  name: Name,
  presence: Presence,
  key: Text?,
  talk_allowance: rate_limit.Window = rate_limit.Window.new(),
}

fn Player.is_computer(self) -> Bool { @presence is :computer(_) }

fn Player.client(self) -> ClientId? {
  if @presence is :connected(client) { client } else { none }
}

pub type Party {
  name: Name,
  players: List<Player> = [],
  game: Game? = none,
  computers: Map<Seat, Computer> = Map(),  // These last for just one game.
  turn_began: MonotonicTime? = none,
  outgoing: List<Message> = [],
  ending: Ending? = none,
  notice_allowance: rate_limit.Window = rate_limit.Window.new(),
}
  // Nobody can buy time. The clock runs throughout a game, and only a later turn restarts it.
  // A private helper that's excepted is still covered through its callers.
  claim every method except [begin, begin_turn, running_game] { buys_no_time(old self, self) }
  // Only a player's move does anything to a ferret or a sock, or to where one is remembered.
  claim every method except [
    play,
    play_computer_turns,
    play_computer_move,
    act,
    begin,
    running_game,
  ] {
    if old @game is some(was) and @game is some(now) { game.differ_only_in_turn(was, now) }
  }
  // No person joins without everyone being told.
  claim every method except [running_game] { announces_newcomers(old self, self) }
  // An ending is only made once the game is over, and for nobody but its players.
  claim every method except [running_game] { makes_no_false_ending(old self, self) }

pub fn Party.new(name: Name) -> Party { Party { name } }

// Whether no person is connected or being waited for.
pub fn Party.is_deserted(self) -> Bool {
  claim result == not @players.any(player => player.presence is :connected(_) | :cut_off(_))

  @players.all(player => player.presence is :dropped_out | :computer(_))
}

// Whether nobody is connected, but somebody is being waited for.
pub fn Party.is_unattended(self) -> Bool {
  @players.all(player => player.client() is none) and not @is_deserted()
}

pub fn Party.is_playing(self) -> Bool { @game is not none }

// Returns what the players have to be sent, in order.
pub fn Party.take_messages(edit self) -> List<Message> { replace(edit @outgoing, []) }

// Returns the ending of a game that has ended since the last call.
pub fn Party.take_ending(edit self) -> Ending? { @ending.take() }

fn Party.check_started(self) {
  if @game is none {
    fail Refused { reason: "No game has started. {@roll_call()}" }
  }
}

fn Party.running_game(self) -> edit Game { @game else panic("a game is running") }

fn Party.seat_of(self, client: ClientId) -> Seat {
  @players.find_where(player => player.client() == client) else panic("the client is in this party")
}

fn Party.names(self) -> List<Text> { @players.map(player => capitalized(player.name)) }

spec fn buys_no_time(before: Party, after: Party) -> Bool {
  now = after.game else return true
  was = before.game else return after.turn_began is not none
  if now.turn.is_after(was.turn) {
    return before.turn_began is none or after.turn_began is not none
  }

  after.turn_began == before.turn_began
    and now.turn == Turn { ..was.turn, actions_left: now.turn.actions_left }
    and now.turn.actions_left <= was.turn.actions_left
}

// Whether each person is one who was there before, or else the whole party has new word of them.
spec fn announces_newcomers(before: Party, after: Party) -> Bool {
  every person in after.players {
    person.presence is :computer(_)
      or before.players.any(was => was.name == person.name and was.key == person.key)
      or every listener in after.players {
        if listener.presence is :connected(client) {
          any index in before.outgoing.size..after.outgoing.size {
            after.outgoing[index].to == client
              and after.outgoing[index].text == after.join_notice(person.name)
          }
        }
      }
  }
}

spec fn makes_no_false_ending(before: Party, after: Party) -> Bool {
  ending = after.ending else return true
  identical(after.ending, before.ending)
    or (after.game is none and ending.party == before.name and every person in ending.keyholders {
      before.players.any(was => was.name == person.name and was.key == person.key)
    })
}
