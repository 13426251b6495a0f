// The kinds of obstacle, and where each one lies and is entered.
import ./geometry { Cell, Point }

// A bar is taken from side to side. Anything else is a chain, which is run from end to end. A
// one-way chain is entered only at its letter.
pub table Kind | title: Str  | is_bar: Bool | is_one_way: Bool {
  jump         | "jump"      | true         | false
  tyre         | "tyre"      | true         | false
  wall         | "wall"      | true         | false
  tunnel       | "tunnel"    | false        | false
  ramp         | "ramp"      | false        | false
  weave        | "weave"     | false        | false
  seesaw       | "seesaw"    | false        | true
  long_jump    | "long jump" | false        | true
}

// One of the two ways in or out: a face of a bar, or an end of a chain.
// `point` is where the obstacle begins. `gate` is just outside it, where the dog lines up.
pub data Entrance { point: Point, gate: Point }

pub type Side = front | back

// `cells` run from one end of the shape to the other. Which side is the front means nothing, except
// that a chain's is at its first cell, and that's where a one-way obstacle has its letter.
//
// `track` is the cells that the dog runs along, which include those of any ramp that a tunnel
// passes under. A bar has none.
pub data Obstacle {
  kind: Kind,
  cells: List<Cell>,
  track: List<Cell>,
  front: Entrance,
  back: Entrance,
}

// The way that a dog faces as it leaves by this entrance.
pub fn Entrance.outward(self) -> Point { @gate.minus(@point) }

// Returns an entrance that faces the same way, in the middle of this cell.
pub fn Entrance.moved_to(self, cell: Cell) -> Entrance {
  Entrance { point: cell.center(), gate: cell.center().plus(@outward()) }
}

pub fn Side.opposite(self) -> Side {
  if self is :front { :back } else { :front }
}

pub fn Obstacle.entrance(self, side: Side) -> Entrance {
  if side is :front { @front } else { @back }
}

// Returns the dog's line through the obstacle, when it enters from this side.
pub fn Obstacle.line_from(self, side: Side) -> List<Point> {
  if @kind.is_bar { return [@front.point] }
  line = [@front.point] + @track.map(cell => cell.center()) + [@back.point]
  if side is :front { line } else { line.reversed() }
}

// The cell that comes first in reading order, by which messages name the obstacle.
pub fn Obstacle.top_left(self) -> Cell { @cells.min() else panic("an obstacle has a cell") }

// The cell that a reader should look at to find this side's entrance.
pub fn Obstacle.cell_at(self, side: Side) -> Cell {
  if @kind.is_bar {
    @top_left()
  } else if side is :front {
    @cells[0]
  } else {
    @cells[@cells.size - 1]
  }
}

pub fn Obstacle.description(self) -> Text { "the {@kind.title} at {@top_left().place()}" }
