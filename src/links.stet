// Which of a character's neighbors belong to the same shape. `strokes` are a sheet's symbols, with
// each letter replaced by the symbol that it stands in for.
import ./geometry { Cell }
import ./sheet { Symbol }

// Returns the neighbors that carry on the shape at `cell`.
pub fn of(strokes: Map<Cell, Symbol>, cell: Cell) -> List<Cell> {
  symbol = strokes[cell]
  neighbors: List<Cell> = match symbol {
    :ground | :tyre | :wall => []
    :level_bar => [cell.shifted(0, -1), cell.shifted(0, 1)]
    :upright_bar => [cell.shifted(-1, 0), cell.shifted(1, 0)]
    :rising_bar => [cell.shifted(-1, 1), cell.shifted(1, -1)]
    :falling_bar => [cell.shifted(-1, -1), cell.shifted(1, 1)]
    :tunnel | :ramp | :weave | :plank | :seesaw | :long_jump => chain_neighbors(strokes, cell)
  }

  neighbors.filter(neighbor => strokes.get(neighbor) == symbol)
}

// A chain can go on in any direction. But where it turns a square corner, the diagonal across that
// corner isn't a second way through.
fn chain_neighbors(strokes: Map<Cell, Symbol>, cell: Cell) -> List<Cell> {
  var neighbors =
    [(-1, 0), (1, 0), (0, -1), (0, 1)].map(((rows, columns)) => cell.shifted(rows, columns))
  for (rows, columns) in [(-1, -1), (-1, 1), (1, -1), (1, 1)] {
    corners = [cell.shifted(rows, 0), cell.shifted(0, columns)]
    if corners.all(corner => strokes.get(corner) != strokes[cell]) {
      neighbors.push(cell.shifted(rows, columns))
    }
  }

  neighbors
}
