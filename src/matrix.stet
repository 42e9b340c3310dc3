// A small square matrix, factored so that it can solve equations from either side.
//
// `cells` holds the LU factors a row at a time, and row i of them came from row `sources[i]`.
pub type Matrix { order: Int, cells: List<F64>, sources: List<Int> }

// A pivot this small is taken to be rounding error.
const smallest_pivot = 1e-13

// Returns none if the matrix is singular.
pub inline fn Matrix.factored(order: Int, cell: fn(Int, Int) -> F64) -> Matrix? {
  var cells = List.filled(order * order, 0.0)
  for row in 0..order {
    for column in 0..order { cells[row * order + column] = cell(row, column) }
  }

  factor(order, cells)
}

// Gaussian elimination with partial pivoting.
fn factor(order: Int, take cells: List<F64>) -> Matrix? {
  var sources = List.filled_by(order, row => row)
  for step in 0..order {
    var best = step
    for row in step + 1..order {
      if cells[row * order + step].abs() > cells[best * order + step].abs() { best = row }
    }

    pivot = cells[best * order + step]
    if not pivot.abs() > smallest_pivot { return none }
    sources.swap(step, best)
    for column in 0..order { cells.swap(step * order + column, best * order + column) }

    for row in step + 1..order {
      if cells[row * order + step] == 0.0 { continue }
      ratio = cells[row * order + step] / pivot
      cells[row * order + step] = ratio
      for column in step + 1..order {
        cells[row * order + column] -= ratio * cells[step * order + column]
      }
    }
  }

  Matrix { order, cells, sources }
}

inline fn Matrix.at(self, row: Int, column: Int) -> F64 { @cells[row * @order + column] }

// Returns the column x for which the matrix times x is `totals`.
pub fn Matrix.solve_column(self, totals: [F64]) -> List<F64> {
  var x = @sources.map(source => totals[source])
  for row in 0..@order {
    for column in 0..row { x[row] -= @at(row, column) * x[column] }
  }

  for row in reverse 0..@order {
    for column in row + 1..@order { x[row] -= @at(row, column) * x[column] }
    x[row] /= @at(row, row)
  }

  x
}

// Returns the row y for which y times the matrix is `totals`.
pub fn Matrix.solve_row(self, take totals: List<F64>) -> List<F64> {
  for row in 0..@order {
    totals[row] /= @at(row, row)
    for column in row + 1..@order { totals[column] -= totals[row] * @at(row, column) }
  }

  var y = List.filled(@order, 0.0)
  for row in reverse 0..@order {
    y[@sources[row]] = totals[row]
    for column in 0..row { totals[column] -= totals[row] * @at(row, column) }
  }

  y
}

test "equations are solved from either side" {
  cells = [[0.0, 2.0, 1.0], [4.0, 1.0, 0.0], [2.0, 4.5, 4.0]]
  matrix = Matrix.factored(3, (row, column) => cells[row][column]) else panic("it isn't singular")
  expect matrix.solve_column([8.0, 7.0, 23.5]) == [1.0, 3.0, 2.0]
  expect matrix.solve_row([16.0, 14.0, 9.0]) == [1.0, 3.0, 2.0]
  expect Matrix.factored(2, (_, _) => 1.0) is none
}
