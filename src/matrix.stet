// Solves the small symmetric systems that Newton's method leads to.

pub const size = 3

pub type Vector = [F64; size]
pub type Matrix = [Vector; size]

// A pivot that has shrunk below this share of its diagonal entry is mostly rounding error.
const min_pivot_share = 1e-12

// Solves `matrix * x = right` for a symmetric matrix. Returns none unless the matrix is clearly
// positive definite, which is when all the pivots of Gaussian elimination are positive.
pub fn solve(matrix: Matrix, right: Vector) -> Vector? {
  var rows = matrix, x = right
  for pivot in 0..size {
    if not (rows[pivot][pivot] > min_pivot_share * matrix[pivot][pivot].abs()) { return none }
    for row in pivot + 1..size {
      share = rows[row][pivot] / rows[pivot][pivot]
      for column in pivot..size { rows[row][column] -= share * rows[pivot][column] }
      x[row] -= share * x[pivot]
    }
  }

  for row in reverse 0..size {
    for column in row + 1..size { x[row] -= rows[row][column] * x[column] }
    x[row] /= rows[row][row]
  }

  x
}

pub fn add(a: Vector, b: Vector) -> Vector { [a[0] + b[0], a[1] + b[1], a[2] + b[2]] }
pub fn scale(a: Vector, factor: F64) -> Vector { [a[0] * factor, a[1] * factor, a[2] * factor] }
pub fn dot(a: Vector, b: Vector) -> F64 { a[0] * b[0] + a[1] * b[1] + a[2] * b[2] }
