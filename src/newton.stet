// Finds the peak of a concave function of three numbers by Newton's method.
import extra/dual { Dual }
import ./matrix { Matrix, Vector }

// A number that carries its exact first and second derivatives.
pub type Curved = Dual<Dual<F64, 3>, 3>

// A function's value, slopes and curvature at one position. The curvature is minus the matrix of
// second derivatives, so it's positive definite at a peak.
pub data Point { at: Vector, value: F64, slopes: Vector, curvature: Matrix }

const max_steps = 100
const step_tolerance = 1e-9

// Close to the peak, a step gains less than the rounding error of a long sum.
const value_tolerance = 1e-9

// What share of itself to add to the curvature's diagonal, in turn, until a step doesn't go
// downhill. The first is Newton's own step, and the later ones are ever shorter and closer to the
// steepest way up. A fixed amount would all but stop the search along an axis that curves gently.
const dampings = [0.0, 1e-4, 1e-2, 1.0, 1e1, 1e2, 1e3, 1e4, 1e5, 1e6, 1e7, 1e8, 1e10, 1e12]

// How much of each step to try before damping it more. Damping also turns the step, and on a long,
// narrow ridge that slows the search to a crawl.
const step_shares = [1.0, 0.1, 0.01]

// Returns none if the search doesn't settle. The tolerances suit inputs that are scaled to about 1.
pub fn find_peak(start: Vector, f: fn([Curved; 3]) -> Curved) -> Point? {
  claim if result is some(peak) { is_settled(peak) }

  // The slopes and curvature that passed that test are the function's own, at the point given.
  claim if result is some(peak) { identical(peak, evaluate(peak.at, f)) }

  var point = evaluate(start, f)
  for _ in 0..max_steps {
    if is_settled(point) { return point }
    point = try climb(point, f)
  }

  if is_settled(point) { point } else { none }
}

// This looks at the undamped step and not at the slopes or the gain, since those also fade away on
// a function that keeps rising toward a limit.
pub fn is_settled(point: Point) -> Bool {
  // Other claims rely on this function, so its meaning is stated apart from the code's tolerance.
  claim result
    == (matrix.solve(point.curvature, point.slopes) is some(next)
      and is_negligible(next[0], point.at[0])
      and is_negligible(next[1], point.at[1])
      and is_negligible(next[2], point.at[2]))

  step = matrix.solve(point.curvature, point.slopes) else return false
  every i in 0..matrix.size { step[i].abs() <= step_tolerance * (1.0 + point.at[i].abs()) }
}

spec fn is_negligible(step: F64, at: F64) -> Bool { step.abs() <= 1e-9 * (1.0 + at.abs()) }

fn climb(from: Point, f: fn([Curved; 3]) -> Curved) -> Point? {
  lowest_allowed = from.value - value_tolerance * (1.0 + from.value.abs())
  for damping in dampings {
    curvature = matrix.scale_diagonal(from.curvature, 1.0 + damping)
    step = matrix.solve(curvature, from.slopes) else continue
    for share in step_shares {
      next = evaluate(matrix.add(from.at, matrix.scale(step, share)), f)

      // A step out of the function's domain gives NaN, which fails this test too.
      if next.value >= lowest_allowed { return next }
    }
  }

  none
}

fn evaluate(at: Vector, f: fn([Curved; 3]) -> Curved) -> Point {
  y = f(Dual.variables(Dual.variables(at)))
  var curvature: Matrix = [[0.0; 3]; 3]
  for row in 0..matrix.size {
    for column in 0..matrix.size { curvature[row][column] = -y.d[row].d[column] }
  }

  Point { at, value: y.real(), slopes: y.v.d, curvature }
}
