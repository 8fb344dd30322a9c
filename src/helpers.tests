// Short ways to set up a position in a test.
import ./house { Cell }
import ./socks { Color, Sock }

pub const ann = 0
pub const bob = 1
pub const cy = 2

pub fn at(name: Str) -> Cell { Cell.from_name(name) else panic("no cell {name}") }

pub fn left(color: Color) -> Sock { Sock { color, side: :left } }

pub fn right(color: Color) -> Sock { Sock { color, side: :right } }
