// How games ended, for the players who weren't there to hear it. An ending can outlast its party.
import sha256
import shared_state { Queue, Visitor }
import ./command { Name }

pub const ending_limit = 2m  // How long a key gets its game's ending.
const max_endings = 1000

// A person who played in a game.
pub data Keyholder { name: Name, key: Text }

pub data Ending { party: Name, keyholders: List<Keyholder>, announcement: Text, at: MonotonicTime }

// An ending, and the name under which its reader played.
pub data Recap { announcement: Text, player: Name }

pub fn Ending.recap_for(self, party: Name, key: Str, now: MonotonicTime) -> Recap? {
  // It's given for two minutes, for just the keys of those who played.
  claim (result is not none)
    == (@party == party and now - @at < 2m and @keyholders.any(each => each.key == key))
  claim if result is some(recap) {
    recap.announcement == @announcement
      and @keyholders.any(each => each.name == recap.player and each.key == key)
  }

  if @party != party or now - @at >= ending_limit { return none }
  holder = try @keyholders.first_where(each => sha256.constant_time_eq(each.key, key))
  Recap { announcement: @announcement, player: holder.name }
}

// The oldest is first. Some may be too old to give out.
pub type Endings { pub readonly kept: Queue<Ending> = Queue() }

pub fn Endings.new() -> Endings { Endings {} }

pub fn Endings.visit(edit self, edit visitor: Visitor) { @kept.visit(edit visitor) }

pub fn Endings.keep(edit self, take ending: Ending) {
  if @kept.size() >= max_endings { @kept.pop_front() }
  @kept.push_back(ending)
}

pub fn Endings.latest_recap(self, name: Name, key: Str, now: MonotonicTime) -> Recap? {
  // It comes from the latest ending that the key fits, and is none only if it fits none.
  claim every index in 0..@kept.size() {
    if @kept.get(index)?.recap_for(name, key, now) is not none {
      any later in index..@kept.size() {
        result is not none and result == @kept.get(later)?.recap_for(name, key, now)
      }
    }
  }

  claim result is none
    or any index in 0..@kept.size() { result == @kept.get(index)?.recap_for(name, key, now) }

  for index in reverse 0..@kept.size() {
    if @kept.get(index)?.recap_for(name, key, now) is some(recap) { return recap }
  }

  none
}
