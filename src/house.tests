import ./helpers { at }

expect plan.size == height and plan.all(row => row.size == width)
expect cells.all(cell => Cell.from_name(cell.name()) == cell)
expect ["", "a", "a0", "n1", "a10", "1a", "é"].all(name => Cell.from_name(name) is none)
expect Hideout.all.all(hideout => floor.count(cell => cell.hideout() == hideout) == 1)
expect Hideout.sofa.cell() == at("d5")

test "the sofa hides what's behind it, but not what's along it" {
  expect not is_in_sight(at("d5"), at("d3"))
  expect is_in_sight(at("d5"), at("m5"))
  expect is_in_sight(at("b4"), at("c5"))  // This line only grazes the sofa's corner.
}

// Walks along the line in small steps, and looks for a point that's strictly inside furniture.
fn is_clear_by_sampling(a: Cell, b: Cell) -> Bool {
  scale = 400
  for step in 0..=scale {
    x = a.x * scale + (b.x - a.x) * step + scale / 2
    y = a.y * scale + (b.y - a.y) * step + scale / 2
    if x % scale != 0 and y % scale != 0 and plan[y / scale][x / scale] == '#' { return false }
  }

  true
}

test "sight is a straight line, and is the same both ways" {
  for a in floor {
    for b in floor {
      expect is_in_sight(a, b) == is_clear_by_sampling(a, b)
      expect is_in_sight(a, b) == is_in_sight(b, a)
    }
  }
}

test "every hiding place can be watched from afar, and no spot overlooks them all" {
  for hideout in Hideout.all {
    spot = hideout.cell()
    expect floor.any(cell => squares_between(cell, spot) > 3 and is_in_sight(cell, spot))
  }

  for cell in floor {
    expect Hideout.all.any(hideout => not is_in_sight(cell, hideout.cell()))
  }
}

test "a route goes around furniture" {
  expect route(at("d5"), at("d3"))?.size == 6
  expect route(at("d5"), at("d5"))?.size == 0
  expect route(at("d5"), at("d4")) is none
}

test "each hiding place can be reached from all of the floor, a square at a time" {
  for start in floor {
    for hideout in Hideout.all {
      var here = start
      for step in route(start, hideout.cell()) else panic("no route") {
        expect (step.x - here.x).abs() + (step.y - here.y).abs() == 1
        expect not step.is_furniture()
        here = step
      }

      expect here == hideout.cell()
    }
  }
}

// A walk is a shortest one if it always sets out toward the neighbor with the least way to go.
test "between any two squares, the route is a shortest walk" {
  for goal in floor {
    routes = Map.of(floor, start => (start, route(start, goal) else panic("no route")))
    expect routes[goal].is_empty()
    for start, steps in routes {
      expect steps_between(start, goal) == steps.size
      if start == goal { continue }
      beside = floor.filter(cell => (cell.x - start.x).abs() + (cell.y - start.y).abs() == 1)
      expect beside.has(steps[0]) and steps[1..] == routes[steps[0]]
      expect beside.all(cell => routes[cell].size >= steps.size - 1)
    }
  }
}

expect furniture.all(piece => route(at("d5"), piece) is none)
