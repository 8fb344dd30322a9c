// The floor plan: where a ferret can walk, what it can see, and where socks can be hidden.

pub const width = 13
pub const height = 9

// Furniture is #. A letter is a hiding place, which is floor that a ferret can stand on.
const plan: List<Text> = [
  "F#...#P#..W##",
  ".#...#.#.....",
  ".........##..",
  "..###....##B.",
  "...S.........",
  ".#...###...##",
  ".#D#..T#.....",
  "...#.....##A.",
  "...#L..#.C...",
]

pub type Column = Int where 0 <= it < width
pub type Row = Int where 0 <= it < height

pub data Cell { x: Column, y: Row }

pub table Hideout | mark: u8 | phrase: Str {
  fridge          | 'F'      | "behind the fridge"
  wardrobe        | 'W'      | "in the wardrobe"
  piano           | 'P'      | "inside the piano"
  bed             | 'B'      | "under the bed"
  sofa            | 'S'      | "under the sofa"
  dresser         | 'D'      | "behind the dresser"
  television      | 'T'      | "behind the television"
  armchair        | 'A'      | "down the armchair"
  laundry         | 'L'      | "in the laundry"
  curtain         | 'C'      | "behind the curtain"
}

const cells: List<Cell> = List.filled_by(width * height, i => Cell { x: i % width, y: i / width })
const furniture: List<Cell> = cells.filter(cell => cell.is_furniture())

// Every cell that a ferret can stand on.
pub const floor: List<Cell> = cells.filter(cell => not cell.is_furniture())

fn cell_at(x: Int, y: Int) -> Cell? { Cell { x: try Column.of(x), y: try Row.of(y) } }

// Reads a name such as "d5".
pub fn Cell.from_name(name: Str) -> Cell? {
  [letter, digit] = name.bytes else return none
  cell_at(Int(letter) - Int('a'), Int(digit) - Int('1'))
}

pub fn column_name(x: Column) -> Char { Char(u8(Int('a') + x)) }

pub fn Cell.name(self) -> Text { "{column_name(@x)}{@y + 1}" }

fn Cell.mark(self) -> u8 { plan[@y][@x] }

pub fn Cell.is_furniture(self) -> Bool { @mark() == '#' }

pub fn Cell.hideout(self) -> Hideout? { Hideout.all.first_where(each => each.mark == @mark()) }

pub fn Hideout.cell(self) -> Cell {
  floor.first_where(cell => cell.mark() == @mark) else panic("every hiding place is on the plan")
}

// Counts a diagonal as one square, and ignores furniture.
pub fn squares_between(a: Cell, b: Cell) -> Int { max((a.x - b.x).abs(), (a.y - b.y).abs()) }

pub fn is_in_sight(a: Cell, b: Cell) -> Bool {
  claim if a == b { result }

  not furniture.any(piece => blocks(piece, a, b))
}

// Whether the line between the centers of `a` and `b` passes through `piece`. Grazing a corner
// doesn't count.
fn blocks(piece: Cell, a: Cell, b: Cell) -> Bool {
  dx = b.x - a.x
  dy = b.y - a.y
  cross_product = dx * (piece.y - a.y) - dy * (piece.x - a.x)
  min(a.x, b.x) <= piece.x <= max(a.x, b.x)
    and min(a.y, b.y) <= piece.y <= max(a.y, b.y)
    and 2 * cross_product.abs() < dx.abs() + dy.abs()
}

fn Cell.neighbors(self) -> List<Cell> {
  [(1, 0), (-1, 0), (0, 1), (0, -1)]
    .filter_map(((dx, dy)) => cell_at(@x + dx, @y + dy))
    .filter(cell => not cell.is_furniture())
}

// Returns each step of a shortest walk, which doesn't include `start`, or none if there's no way.
pub fn route(start: Cell, goal: Cell) -> List<Cell>? {
  claim (result is some(steps) and steps.is_empty()) == (start == goal)

  // This searches outward from the goal, so that each cell learns its next step toward it.
  var next_step = Map<Cell, Cell>(), frontier = Deque<Cell>()
  if not goal.is_furniture() { frontier.push_back(goal) }
  while frontier.pop_front() is some(cell) {
    for neighbor in cell.neighbors() {
      if neighbor == goal or next_step.has(neighbor) { continue }
      next_step[neighbor] = cell
      frontier.push_back(neighbor)
    }
  }

  var steps = List<Cell>(), at = start
  while at != goal {
    at = try next_step.get(at)
    steps.push(at)
  }

  steps
}

// A computer ferret weighs hundreds of walks for each action, so their lengths are worked out once.
const walk_lengths: Map<Cell, Map<Cell, Int>> = Map.of(floor, start => (start, walks_from(start)))

fn walks_from(start: Cell) -> Map<Cell, Int> {
  var lengths = Map.of_pairs([(start, 0)]), frontier = Deque<Cell>()
  frontier.push_back(start)
  while frontier.pop_front() is some(cell) {
    for neighbor in cell.neighbors() {
      if lengths.has(neighbor) { continue }
      lengths[neighbor] = lengths[cell] + 1
      frontier.push_back(neighbor)
    }
  }

  lengths
}

// The length of the route between two squares of the floor.
pub fn steps_between(start: Cell, goal: Cell) -> Int { walk_lengths[start][goal] }

// The floor that can be seen from each square of it.
pub const floor_in_sight: Map<Cell, List<Cell>> =
  Map.of(floor, spot => (spot, floor.filter(cell => is_in_sight(spot, cell))))
