// The few operations on dense matrices that a square-root smoother needs.

// The cells are stored a column at a time, since most of the work is rotating pairs of columns.
pub type Matrix { pub readonly height: Size, pub readonly width: Size, cells: List<F64> }

pub fn Matrix.zero(height: Size, width: Size) -> Matrix {
  Matrix { height, width, cells: List.filled(height * width, 0.0) }
}

// Makes a matrix from a function of the row and the column.
pub fn Matrix.filled_by(height: Size, width: Size, cell: fn(Int, Int) -> F64) -> Matrix {
  var matrix = Matrix.zero(height, width)
  for column in 0..width {
    for row in 0..height { matrix.cells[column * height + row] = cell(row, column) }
  }

  matrix
}

pub fn Matrix.identity(size: Size) -> Matrix {
  Matrix.filled_by(size, size, (row, column) => if row == column { 1.0 } else { 0.0 })
}

// The width is given since there may be no row to take it from.
pub fn Matrix.of_rows(rows: [List<F64>], width: Size) -> Matrix {
  require rows.all(row => row.size == width)

  Matrix.filled_by(rows.size, width, (row, column) => rows[row][column])
}

pub fn Matrix.at(self, row: Int, column: Int) -> F64 { @cells.chunk(column, @height)[row] }

pub fn Matrix.all(self, holds: fn(F64) -> Bool) -> Bool { @cells.all(holds) }

pub fn Matrix.is_finite(self) -> Bool { @all(cell => cell.is_finite()) }

// Copies out the part whose first cell is at (top, left).
pub fn Matrix.block(self, top: Size, left: Size, height: Size, width: Size) -> Matrix {
  Matrix.filled_by(height, width, (row, column) => @at(top + row, left + column))
}

pub fn Matrix.rows_where(self, is_kept: [Bool]) -> Matrix {
  require is_kept.size == @height

  var cells = List<F64>()
  for column in 0..@width {
    for row, cell in @cells.chunk(column, @height) {
      if is_kept[row] { cells.push(cell) }
    }
  }

  Matrix { height: is_kept.count(kept => kept), width: @width, cells }
}

// Overwrites the part whose first cell is at (top, left).
pub fn Matrix.place(edit self, top: Size, left: Size, block: Matrix) {
  for column in 0..block.width {
    edit target = @cells.chunk(left + column, @height)
    for row, cell in block.cells.chunk(column, block.height) { target[top + row] = cell }
  }
}

pub fn Matrix.times(self, other: Matrix) -> Matrix {
  require @width == other.height

  var product = Matrix.zero(@height, other.width)
  for column in 0..other.width {
    @add_product(other.cells.chunk(column, other.height), edit product.cells.chunk(column, @height))
  }

  product
}

// Adds this matrix times a vector to the total.
pub fn Matrix.add_product(self, vector: [F64], edit total: [F64]) {
  require vector.size == @width, total.size == @height

  for column, factor in vector {
    for row, cell in @cells.chunk(column, @height) { total[row] += cell * factor }
  }
}

// Returns the x for which this matrix times x is the target. It reads only the lower triangle.
pub fn Matrix.solve_lower(self, target: [F64]) -> List<F64> {
  require @height == target.size, @width >= target.size

  var solution = copy target
  for row in 0..solution.size {
    for column in 0..row { solution[row] -= @at(row, column) * solution[column] }
    solution[row] /= @at(row, row)
  }

  solution
}

// Rotates pairs of columns until the first few rows are zero to the right of the diagonal. The rows
// below are carried along, so the dot product of any two rows stays as it was.
pub fn Matrix.triangularize(edit self, row_count: Size) {
  require row_count <= @height

  for row in 0..row_count {
    for column in reverse row + 1..@width {
      if @at(row, column) == 0.0 { continue }
      diagonal = row * @height + row
      other = column * @height + row
      length = @height - row
      (before, after) = (diagonal + length, other + length)
      rotate(edit @cells[..other][diagonal..before], edit @cells[other..after])
    }
  }
}

// Applies the Givens rotation that makes cleared[0] zero.
fn rotate(edit kept: [F64], edit cleared: [F64]) {
  require kept.size == cleared.size, kept.size > 0

  // Scaling first keeps the squares in range. It also keeps this a true rotation when both numbers
  // are subnormal, which `hypot` wouldn't, since its result would have too few digits.
  scale = max(kept[0].abs(), cleared[0].abs())
  (x, y) = (kept[0] / scale, cleared[0] / scale)
  length = (x * x + y * y).sqrt()
  (cosine, sine) = (x / length, y / length)
  for i in 0..kept.size {
    (kept[i], cleared[i]) =
      (cosine * kept[i] + sine * cleared[i], cosine * cleared[i] - sine * kept[i])
  }

  cleared[0] = 0.0
}

pub fn Matrix.dot_rows(self, first: Int, second: Int) -> F64 {
  var total = 0.0
  for column in 0..@width { total += @at(first, column) * @at(second, column) }
  total
}

// Returns the square, lower triangular matrix whose rows have the same dot products as this one's.
pub fn Matrix.lower_root(take self) -> Matrix {
  @triangularize(@height)
  @cells.truncate(@height * @height)
  @cells.grow_to(@height * @height, 0.0)
  @width = @height
  self
}
