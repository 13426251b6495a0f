// A clash is where two slanted obstacles make an X between their characters. It's refused, unless
// one is a tunnel and the other a ramp.
import ./geometry { Cell }
import ./obstacles { Kind, Obstacle }
import ./problems { Problem }

// The obstacle slants from one character to the next through the middle of four, of which `first`
// is the top left. A tunnel does so on its way under a ramp too.
spec fn slants_through(obstacle: Obstacle, first: Cell) -> Bool {
  line = if obstacle.kind is :tunnel { obstacle.track } else { obstacle.cells }
  any at in 1..line.size {
    (a, b) = (line[at - 1], line[at])
    a.row != b.row
      and a.column != b.column
      and first.row == min(a.row, b.row)
      and first.column == min(a.column, b.column)
  }
}

// The two make no X, unless one is a tunnel and the other a ramp.
spec fn are_apart(a: Obstacle, b: Obstacle) -> Bool {
  a.kind is :tunnel and b.kind is :ramp
    or a.kind is :ramp and b.kind is :tunnel
    or every first: Cell { not (slants_through(a, first) and slants_through(b, first)) }
}

pub spec fn are_all_apart(obstacles: [Obstacle]) -> Bool {
  every later in 0..obstacles.size {
    every earlier in 0..later { are_apart(obstacles[earlier], obstacles[later]) }
  }
}

// Reports each clash, at the first of the four characters round it.
pub fn among(obstacles: [Obstacle]) -> List<Problem> {
  claim if result.is_empty() { are_all_apart(obstacles) }

  var slants = Slants { kinds: Map() }, problems = List<Problem>()
  for done, obstacle in obstacles {
    invariant if problems.is_empty() { are_all_apart(obstacles[..done]) }
    invariant every at in 0..done {
      every cell: Cell {
        if slants_through(obstacles[at], cell) { slants.has(cell, obstacles[at].kind) }
      }
    }

    cells = slants_of(obstacle)
    problems.extend(cells.filter_map(cell => slants.clash(cell, obstacle.kind)))
    slants.add(cells, obstacle.kind)
  }

  problems
}

// Returns, for each slanted step along the obstacle, the first of the four characters round it.
fn slants_of(obstacle: Obstacle) -> List<Cell> {
  claim every first: Cell { result.has(first) == slants_through(obstacle, first) }

  line = if obstacle.kind is :tunnel { obstacle.track } else { obstacle.cells }
  var found = List<Cell>()
  for at in 1..line.size {
    (a, b) = (line[at - 1], line[at])
    if a.row != b.row and a.column != b.column {
      found.push(Cell { row: min(a.row, b.row), column: min(a.column, b.column) })
    }
  }

  found
}

// The kinds of obstacle that slant through the middle of four characters, by the first of those.
type Slants { kinds: Map<Cell, List<Kind>> }

spec fn Slants.has(self, cell: Cell, kind: Kind) -> Bool {
  @kinds.get(cell) is some(kinds) and kinds.has(kind)
}

fn Slants.add(edit self, cells: [Cell], kind: Kind) {
  claim every cell: Cell, other: Kind {
    if (old self).has(cell, other) or cells.has(cell) and other == kind { @has(cell, other) }
  }

  for done, cell in cells {
    invariant every known: Cell, other: Kind {
      if (old self).has(known, other) or cells[..done].has(known) and other == kind {
        @has(known, other)
      }
    }

    @kinds.get_or_insert(cell, []).push(kind)
  }
}

fn Slants.clash(self, cell: Cell, kind: Kind) -> Problem? {
  claim (result is none) == every other: Kind {
    not @has(cell, other) or (other, kind) is (:tunnel, :ramp) | (:ramp, :tunnel)
  }

  kinds = try @kinds.get(cell)
  other = try kinds.first_where(other => (other, kind) is not (:tunnel, :ramp) | (:ramp, :tunnel))
  Problem { cell, mistake: :clash(other, kind) }
}
