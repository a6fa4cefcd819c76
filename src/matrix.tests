fn to_vector(numbers: [i8; 3]) -> Vector { [F64(numbers[0]), F64(numbers[1]), F64(numbers[2])] }

test "a solution satisfies its equations" (seed: [[i8; 3]; 3], wanted: [i8; 3]) {
  // A matrix times its transpose, plus the identity, is positive definite.
  rows = seed.map(row => to_vector(row))
  products = rows.map(row => [dot(row, rows[0]), dot(row, rows[1]), dot(row, rows[2])])
  var system: Matrix = [products[0], products[1], products[2]]
  for i in 0..size { system[i][i] += 1.0 }
  right = to_vector(wanted)
  x = solve(system, right) else panic("the matrix is positive definite")
  for i in 0..size { expect (dot(system[i], x) - right[i]).abs() < 1e-7 }
}

test "a matrix that's singular, indefinite or not a number has no solution" {
  corner = each(1.0, 1.0 + 1e-14, 0.5, -1.0, F64.nan())
  expect solve([[1.0, 0.0, 1.0], [0.0, 1.0, 0.0], [1.0, 0.0, corner]], [1.0, 1.0, 1.0]) is none
}

// By Sylvester's test, a matrix is positive definite just when its leading determinants are all
// positive. These are worked out in whole numbers.
test "every small symmetric matrix is solved just when it's positive definite" {
  for code in 0..7.pow(6) {
    [a, b, c, d, e, f] =
      List.filled_by(6, place => code / 7.pow(place) % 7 - 2) else panic("there are six digits")
    determinant = a * (d * f - e * e) - b * (b * f - e * c) + c * (b * e - d * c)
    is_definite = a > 0 and a * d > b * b and determinant > 0
    system = [[F64(a), F64(b), F64(c)], [F64(b), F64(d), F64(e)], [F64(c), F64(e), F64(f)]]
    expect (solve(system, [1.0, 1.0, 1.0]) is not none) == is_definite
  }
}
