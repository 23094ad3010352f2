// The few operations on dense matrices that a square-root smoother needs.
import ./real { Real }

// The cells are stored a column at a time, since most of the work is rotating pairs of columns.
pub type Matrix<T: Real> { pub readonly height: Size, pub readonly width: Size, cells: List<T> }
  where cells.size == height * width

pub fn Matrix.zero(height: Int, width: Int) -> Matrix<T> {
  require height >= 0, width >= 0
  claim result.height == height and result.width == width

  count = height.checked_mul(width) else out_of_memory()
  if max(height, width) > Size.largest() { out_of_memory() }

  // For a few cells, this is quicker than `List.filled`.
  Matrix { height, width, cells: List.filled_by(count, _ => T.of(0.0)) }
}

// Makes a matrix from a function of the row and the column.
pub inline fn Matrix.filled_by(height: Int, width: Int, cell: fn(Int, Int) -> T) -> Matrix<T> {
  require height >= 0, width >= 0
  claim result.height == height and result.width == width

  var matrix = Matrix<T>.zero(height, width)
  for column in 0..width {
    for row in 0..height { matrix.set(row, column, cell(row, column)) }
  }

  matrix
}

pub fn Matrix.identity(size: Size) -> Matrix<T> {
  claim result.height == size and result.width == size

  Matrix.filled_by(size, size, (row, column) => T.of(if row == column { 1.0 } else { 0.0 }))
}

// The width is given since there may be no row to take it from.
pub fn Matrix.of_rows(rows: [List<F64>], width: Size) -> Matrix<T> {
  require rows.all(row => row.size == width)
  claim result.height == rows.size and result.width == width

  Matrix.filled_by(rows.size, width, (row, column) => T.of(rows[row][column]))
}

pub fn Matrix.at(self, row: Int, column: Int) -> T {
  require 0 <= row < @height, 0 <= column < @width

  @cells[column * @height + row]
}

pub fn Matrix.set(edit self, row: Int, column: Int, take cell: T) {
  require 0 <= row < @height, 0 <= column < @width

  @cells[column * @height + row] = cell
}

pub fn Matrix.column(self, column: Int) -> [T] {
  require 0 <= column < @width
  claim result.size == @height

  @cells.chunk(column, @height)
}

pub fn Matrix.all(self, holds: fn(F64) -> Bool) -> Bool { @cells.all(cell => holds(cell.float())) }

pub fn Matrix.is_finite(self) -> Bool { @all(cell => cell.is_finite()) }

// Copies out the part whose first cell is at (top, left).
pub fn Matrix.block(self, top: Size, left: Size, height: Size, width: Size) -> Matrix<T> {
  require top + height <= @height, left + width <= @width
  claim result.height == height and result.width == width

  Matrix.filled_by(height, width, (row, column) => @at(top + row, left + column))
}

pub fn Matrix.rows_where(self, is_kept: [Bool]) -> Matrix<T> {
  require is_kept.size == @height
  claim result.height == is_kept.count(kept => kept) and result.width == @width

  var part = Matrix<T>.zero(is_kept.count(kept => kept), @width), next = 0
  for row in 0..@height {
    // So there's always a row left in `part` for one that's kept.
    invariant next == is_kept[..row].count(kept => kept)

    if not is_kept[row] { continue }
    for column in 0..@width { part.set(next, column, @at(row, column)) }
    next += 1
  }

  part
}

// Overwrites the part whose first cell is at (top, left).
pub fn Matrix.place(edit self, top: Size, left: Size, block: Matrix<T>) {
  require top + block.height <= @height, left + block.width <= @width

  for column in 0..block.width {
    for row in 0..block.height { @set(top + row, left + column, block.at(row, column)) }
  }
}

// The same, with the block's rows as columns.
pub fn Matrix.place_transposed(edit self, top: Size, left: Size, block: Matrix<T>) {
  require top + block.width <= @height, left + block.height <= @width

  for column in 0..block.width {
    for row in 0..block.height { @set(top + column, left + row, block.at(row, column)) }
  }
}

pub fn Matrix.times(self, other: Matrix<T>) -> Matrix<T> {
  require @width == other.height
  claim result.height == @height and result.width == other.width

  var product = Matrix<T>.zero(@height, other.width)
  for column in 0..other.width {
    @add_product(other.cells.chunk(column, other.height), edit product.cells.chunk(column, @height))
  }

  product
}

// Adds this matrix times a vector to the total.
pub fn Matrix.add_product(self, vector: [T], edit total: [T]) {
  require vector.size == @width, total.size == @height

  for column, factor in vector {
    for row, cell in @cells.chunk(column, @height) {
      total[row] = total[row].plus(cell.times(factor))
    }
  }
}

// Returns each value less its row of this matrix times the vector.
pub fn Matrix.residuals(self, vector: [T], values: [T]) -> List<T> {
  require vector.size == @width, values.size == @height
  claim result.size == @height

  var residuals = List.filled_by(@height, _ => T.of(0.0))
  @add_product(vector, edit residuals)
  for row, value in values { residuals[row] = value.minus(residuals[row]) }
  residuals
}

// Returns the x for which the square at this matrix's top left, times x, is the target. It reads
// only the lower triangle.
pub fn Matrix.solve_lower(self, take target: List<T>) -> List<T> {
  require @height >= target.size, @width >= target.size
  claim result.size == old target.size

  @solve_in_place(edit target)
  target
}

// The same for each column of a matrix.
pub fn Matrix.solve_each(self, take targets: Matrix<T>) -> Matrix<T> {
  require @height >= targets.height, @width >= targets.height
  claim result.height == old targets.height and result.width == old targets.width

  for column in 0..targets.width {
    @solve_in_place(edit targets.cells.chunk(column, targets.height))
  }

  targets
}

fn Matrix.solve_in_place(self, edit target: [T]) {
  require @height >= target.size, @width >= target.size

  for row in 0..target.size {
    for column in 0..row {
      target[row] = target[row].minus(@at(row, column).times(target[column]))
    }

    target[row] = target[row].over(@at(row, row))
  }
}

// Rotates pairs of columns until the first few rows are zero to the right of the diagonal. The rows
// below are carried along, so the dot product of any two rows stays as it was.
pub fn Matrix.triangularize(edit self, row_count: Size) {
  require row_count <= @height

  for row in 0..row_count {
    for column in reverse row + 1..@width {
      if @at(row, column).float() == 0.0 { continue }
      diagonal = row * @height + row
      other = column * @height + row
      length = @height - row
      (before, after) = (diagonal + length, other + length)
      rotate(edit @cells[..other][diagonal..before], edit @cells[other..after])
    }
  }
}

// Applies the Givens rotation that makes cleared[0] zero.
fn rotate<T: Real>(edit kept: [T], edit cleared: [T]) {
  require kept.size == cleared.size, kept.size > 0

  // Scaling first keeps the squares in range. It also keeps this a true rotation when both numbers
  // are subnormal, which `hypot` wouldn't, since its result would have too few digits.
  scale = T.of(max(kept[0].float().abs(), cleared[0].float().abs()))
  (x, y) = (kept[0].over(scale), cleared[0].over(scale))
  length = x.times(x).plus(y.times(y)).square_root()
  (cosine, sine) = (x.over(length), y.over(length))
  for i in 0..kept.size {
    (kept[i], cleared[i]) = (
      cosine.times(kept[i]).plus(sine.times(cleared[i])),
      cosine.times(cleared[i]).minus(sine.times(kept[i])),
    )
  }

  cleared[0] = T.of(0.0)
}

// This is for reporting variances, so an F64's digits are enough.
pub fn Matrix.dot_rows(self, first: Int, second: Int) -> F64 {
  require 0 <= first < @height, 0 <= second < @height
  claim if first == second { not (result < 0.0) }

  var total = 0.0
  for column in 0..@width {
    total += @at(first, column).float() * @at(second, column).float()
  }

  total
}

// In a root, this is a component's deviation, which can fit in an F64 where its square doesn't.
pub fn Matrix.row_length(self, row: Int) -> F64 {
  require 0 <= row < @height

  square = @dot_rows(row, row)
  if square.is_finite() and square >= F64.smallest_normal() { return square.sqrt() }
  var length = 0.0
  for column in 0..@width {
    cell = @at(row, column).float()
    if cell != 0.0 { length = length.hypot(cell) }
  }

  length
}

// Returns the square, lower triangular matrix whose rows have the same dot products as this one's.
pub fn Matrix.lower_root(take self) -> Matrix<T> {
  claim result.height == old @height and result.width == old @height

  @triangularize(@height)
  count = @height.checked_mul(@height) else out_of_memory()
  var cells = take @cells
  cells.truncate(count)
  cells.grow_to(count, T.of(0.0))
  Matrix { height: @height, width: @height, cells }
}
