import extra/dual { Elementary }

fn is_at(peak: Point?, expected: Vector) -> Bool {
  peak is some(point) and every i in 0..3 { (point.at[i] - expected[i]).abs() < 1e-8 }
}

test "a quadratic's peak and curvature are found" {
  peak = find_peak([9.0, -9.0, 0.0], ([x, y, z]) => {
    -(x - 1.0).powi(2) - (x - y).powi(2) - 3.0 * (z + 2.0).powi(2)
  })

  expect is_at(peak, [1.0, 1.0, -2.0])
  expect peak?.curvature == [[4.0, -2.0, 0.0], [-2.0, 2.0, 0.0], [0.0, 0.0, 6.0]]
}

test "a step that would overshoot, or leave the domain, is shortened" {
  peak = find_peak([50.0, 8.0, -30.0], ([x, y, z]) => x.ln() - x - y.cosh().ln() + z - z.exp())
  expect is_at(peak, [1.0, 0.0, 0.0])
}

test "a function with no single peak doesn't settle" {
  start = [1.0, 1.0, 1.0]
  expect find_peak(start, ([x, y, z]) => x.ln() - y * y - z * z) is none
  expect find_peak(start, ([x, y, z]) => -x.exp() - y * y - z * z) is none
  expect find_peak(start, ([x, y, z]) => -(x - y).powi(2) - z * z) is none
  expect find_peak([0.0, 0.0, 0.0], ([x, y, z]) => x * x - y * y - z * z) is none
  expect find_peak(start, ([x, _, _]) => x * F64.nan()) is none
}

test "a function that keeps rising along any one axis doesn't settle" {
  axis = each(0..3)
  expect find_peak([1.0, 1.0, 1.0], at => {
    -at[axis].exp() - at[(axis + 1) % 3].powi(2) - at[(axis + 2) % 3].powi(2)
  }) is none
}

// Each step on -x⁴ takes a third off x, and the search has settled once x is under 3e-9.
fn search_that_needs(steps: Int) -> Point? {
  start = 3e-9 * 1.5.pow(F64(steps) - 0.5)
  find_peak([start, 0.0, 0.0], ([x, y, z]) => -x.powi(4) - y * y - z * z)
}

expect is_at(search_that_needs(each(0, 1, 99, 100)), [0.0, 0.0, 0.0])
expect search_that_needs(101) is none

// Each term is a straight slope on one side of its peak and a cliff on the other, as a failure's
// is. Some 750 down the slope, its curvature is too small for a float.
test "a peak is found from any distance down a straight slope" (depths: [u16; 3]) {
  [a, b, c] = depths
  start = [-F64(a), F64(a) - F64(b), F64(b) + F64(c) - 2.0 * F64(a)]
  peak = find_peak(start, ([x, y, z]) => {
    var total = x * 0.0
    for term in [x, x + y, x - y - z] { total += term - term.exp() }
    total
  })

  expect is_at(peak, [0.0, 0.0, 0.0])
}
