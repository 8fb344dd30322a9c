// Socks, and the places where one can be.
import ./house { Cell, Hideout }

// A ferret's position in the order of play.
pub type Seat = Int

pub type Color = red | blue | green | yellow | pink | purple | orange | gray | black | white
pub type Side = left | right

// There's one of each. The two of a color are a matching pair.
pub data Sock { color: Color, side: Side }

// One ferret's corner of a hiding place. It has no state of its own, so there's nothing to tell a
// pretended stash from a real one, apart from the socks in it.
pub data Stash { owner: Seat, hideout: Hideout }

pub type Place = floor(Cell) | carried(Seat) | stashed(Stash)

// The sock that a player asked for. Whatever is left out matches anything.
pub data Wish { color: Color? = none, side: Side? = none }

pub fn Wish.matches(self, sock: Sock) -> Bool {
  (@color is none or @color == sock.color) and (@side is none or @side == sock.side)
}
