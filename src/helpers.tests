// Short ways for a test to set up a position, and to pick things out of the news.
import ./game { Game }
import ./house { Cell }
import ./socks { Color, Place, Sock, Stash, Wish }
import ./world { Ferret, World }

pub const ann = 0
pub const bob = 1
pub const cy = 2

pub const any_sock = Wish {}
pub const anns_sofa = Stash { owner: ann, hideout: :sofa }
pub const in_anns_sofa = Place.stashed(anns_sofa)

pub fn at(name: Str) -> Cell { Cell.from_name(name) else panic("no cell {name}") }

pub fn left(color: Color) -> Sock { Sock { color, side: :left } }

pub fn right(color: Color) -> Sock { Sock { color, side: :right } }

// A game that begins with a ferret on each of `squares`, and each sock on the floor at its square.
pub fn game_with(squares: [Str], socks: [(Sock, Str)], last_round: Int) -> Game {
  ferrets = squares.map(name => Ferret { at: at(name) })
  places = Map.of(socks, ((sock, name)) => (sock, Place.floor(at(name))))
  Game(World(ferrets, places), last_round)
}

// Ann is at the sofa. Bob can see her, and Cy is behind the sofa.
pub const sofa_squares = ["d5", "h5", "c3"]

// The ferrets are on `sofa_squares`, and the left red sock is at Ann's feet.
pub fn sofa_game(other_socks: [(Sock, Str)] = [], last_round: Int = 3) -> Game {
  game_with(sofa_squares, [(left(:red), "d5")] + other_socks, last_round)
}

// Returns the text from just after the first `start`, up to the next `end`.
pub fn between(text: Str, start: Str, end: Str) -> Text {
  rest = text.cut_text(start).1 else panic("no \"{start}\" in: {text}")
  rest.cut_text(end).0
}

// Returns the key that a player was given as a game of that party began.
pub fn key_in(news: Str, party: Str = "den") -> Text { between(news, "rejoin {party} ", "\n") }

// Returns the lines from "The humans are home!" to the one on who won.
pub fn ending_in(news: Str) -> Text {
  "The humans are home!{between(news, "The humans are home!", "Here now: ")}"
}
