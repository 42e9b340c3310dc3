// A small square matrix, stored a row at a time.
pub type Matrix { order: Int, cells: List<F64> }

// A pivot this small is taken to be rounding error.
const smallest_pivot = 1e-13

pub inline fn Matrix.filled_by(order: Int, cell: fn(Int, Int) -> F64) -> Matrix {
  var cells = List.filled(order * order, 0.0)
  for row in 0..order {
    for column in 0..order { cells[row * order + column] = cell(row, column) }
  }

  Matrix { order, cells }
}

// Gauss-Jordan elimination with partial pivoting. Returns none if the matrix is singular.
pub fn Matrix.inverse(take self) -> Matrix? {
  order = @order
  var left = take @cells
  var right = Matrix.filled_by(order, (row, column) => if row == column { 1.0 } else { 0.0 }).cells
  for step in 0..order {
    var best = step
    for row in step + 1..order {
      if left[row * order + step].abs() > left[best * order + step].abs() { best = row }
    }

    pivot = left[best * order + step]
    if not pivot.abs() > smallest_pivot { return none }
    for column in 0..order {
      left.swap(step * order + column, best * order + column)
      right.swap(step * order + column, best * order + column)
      left[step * order + column] /= pivot
      right[step * order + column] /= pivot
    }

    for row in 0..order {
      factor = left[row * order + step]
      if row == step or factor == 0.0 { continue }
      for column in 0..order {
        left[row * order + column] -= factor * left[step * order + column]
        right[row * order + column] -= factor * right[step * order + column]
      }
    }
  }

  Matrix { order, cells: right }
}

pub fn Matrix.times_column(self, vector: [F64]) -> List<F64> {
  var product = List.filled(@order, 0.0)
  for row in 0..@order {
    for column in 0..@order {
      product[row] += @cells[row * @order + column] * vector[column]
    }
  }

  product
}

pub fn Matrix.row_times(self, vector: [F64]) -> List<F64> {
  var product = List.filled(@order, 0.0)
  for row in 0..@order {
    for column in 0..@order {
      product[column] += vector[row] * @cells[row * @order + column]
    }
  }

  product
}

test "an inverse solves equations from either side" {
  cells = [[0.0, 2.0], [4.0, 1.0]]
  inverse = Matrix.filled_by(2, (row, column) => cells[row][column]).inverse() else panic("regular")
  expect inverse.times_column([6.0, 7.0]) == [1.0, 3.0]
  expect inverse.row_times([12.0, 5.0]) == [1.0, 3.0]
  expect Matrix.filled_by(2, (_, _) => 1.0).inverse() is none
}
