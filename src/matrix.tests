import arrays

test "a solution satisfies its equations" (seed: [[i8; 3]; 3], wanted: [i8; 3]) {
  // A matrix times its transpose, plus the identity, is positive definite.
  rows = arrays.map(seed, row => arrays.map(row, n => F64(n)))
  system = add_to_diagonal(arrays.map(rows, a => arrays.map(rows, b => dot(a, b))), 1.0)
  right = arrays.map(wanted, n => F64(n))
  x = solve(system, right) else panic("the matrix is positive definite")
  for i in 0..size { expect (dot(system[i], x) - right[i]).abs() < 1e-7 }
}

test "a matrix that's singular, indefinite or not a number has no solution" {
  corner = each(1.0, 1.0 + 1e-14, 0.5, -1.0, F64.nan())
  expect solve([[1.0, 0.0, 1.0], [0.0, 1.0, 0.0], [1.0, 0.0, corner]], [1.0, 1.0, 1.0]) is none
}
