// How games ended, for the players who weren't there to hear it. An ending can outlast its party.
import sha256
import ./command { Name }

pub const ending_limit = 2m  // How long a key gets its game's ending.

// A person who played in a game.
pub data Keyholder { name: Name, key: Text }

pub data Ending { party: Name, keyholders: List<Keyholder>, announcement: Text, at: MonotonicTime }

// An ending, and the name under which its reader played.
pub data Recap { announcement: Text, player: Name }

pub fn Ending.recap_for(self, party: Name, key: Str, now: MonotonicTime) -> Recap? {
  // It's given for two minutes, for just the keys of those who played.
  claim (result is not none)
    == (@party == party and now - @at < 2m and @keyholders.any(each => each.key == key))
  claim if result is some(recap) {
    recap.announcement == @announcement
      and @keyholders.any(each => each.name == recap.player and each.key == key)
  }

  if @party != party or now - @at >= ending_limit { return none }
  holder = try @keyholders.first_where(each => sha256.constant_time_eq(each.key, key))
  Recap { announcement: @announcement, player: holder.name }
}
