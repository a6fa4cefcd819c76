// Finds the peak of a concave function of three numbers by Newton's method.
import extra/dual { Dual }
import ./matrix { Matrix, Vector }

// A number that carries its exact first and second derivatives.
pub type Curved = Dual<Dual<F64, 3>, 3>

// A function's value, slopes and curvature at one position. The curvature is minus the matrix of
// second derivatives, so it's positive definite at a peak.
pub data Point { at: Vector, value: F64, slopes: Vector, curvature: Matrix }

const max_steps = 100
const step_tolerance = 1e-9

// Close to the peak, a step gains less than the rounding error of a long sum.
const value_tolerance = 1e-9

// Where the function is straight in some direction, Newton's step doesn't exist. Then these shares
// of itself are added to the curvature's diagonal, in turn, until it does. A fixed amount would all
// but stop the search along an axis that curves gently, so that's only for one that doesn't curve
// at all.
const dampings = [1e-11, 1e-5, 1.0]
const least_curvature = 1e-100

// A step is the right length once the slope along it, up or down, is within this share of what it
// was at the start.
const level_share = 0.6

// This is enough to find any power of two for a step's length, and then its digits.
const max_lengths = 60

// Returns none if the search doesn't settle. The tolerances suit inputs that are scaled to about 1.
//
// It also gives up once the first number is above `first_limit`. That's only there for a fitted
// Weibull shape, which the first number stands for. If the lives have no scatter, the shape grows
// without end, and far enough out rounding error would pass for a peak.
pub fn find_peak(
  start: Vector,
  f: fn([Curved; 3]) -> Curved,
  first_limit: F64 = F64.infinity(),
) -> Point? {
  claim if result is some(peak) { is_settled(peak) }

  // The slopes and curvature that passed that test are the function's own, at the point given.
  claim if result is some(peak) { identical(peak, evaluate(peak.at, f)) }

  var point = evaluate(start, f)
  for _ in 0..max_steps {
    if is_settled(point) { return polish(point, f) }
    point = try climb(point, f)
    if point.at[0] > first_limit { return none }
  }

  if is_settled(point) { point } else { none }
}

// This looks at the undamped step and not at the slopes or the gain, since those also fade away on
// a function that keeps rising toward a limit.
pub fn is_settled(point: Point) -> Bool {
  // Other claims rely on this function, so its meaning is stated apart from the code's tolerance.
  claim result
    == (matrix.solve(point.curvature, point.slopes) is some(next)
      and is_negligible(next[0], point.at[0])
      and is_negligible(next[1], point.at[1])
      and is_negligible(next[2], point.at[2]))

  step = matrix.solve(point.curvature, point.slopes) else return false
  every i in 0..matrix.size { step[i].abs() <= step_tolerance * (1.0 + point.at[i].abs()) }
}

spec fn is_negligible(step: F64, at: F64) -> Bool { step.abs() <= 1e-9 * (1.0 + at.abs()) }

// Takes the last, negligible step, so that the digits don't depend on the way that the search came.
fn polish(peak: Point, f: fn([Curved; 3]) -> Curved) -> Point {
  step = matrix.solve(peak.curvature, peak.slopes) else panic("a settled point has a step")
  next = evaluate(matrix.add(peak.at, step), f)
  if is_settled(next) { next } else { peak }
}

// Goes along Newton's step until the function levels off. Where it's nearly straight, the step can
// be too long or too short by any factor, so this brackets the power of two to scale it by.
// Stopping where the slope changes puts the next step on the bend, whose curvature then guides it.
fn climb(from: Point, f: fn([Curved; 3]) -> Curved) -> Point? {
  step = try uphill_step(from)
  level = level_share * matrix.dot(from.slopes, step)
  lowest_allowed = from.value - value_tolerance * (1.0 + from.value.abs())
  var power = 0.0, too_short: F64? = none, too_long: F64? = none
  for _ in 0..max_lengths {
    next = evaluate(matrix.add(from.at, matrix.scale(step, power.exp2())), f)
    slope = matrix.dot(next.slopes, step)

    // A step out of the function's domain gives NaN, which fails this test too.
    if next.value >= lowest_allowed and slope >= -level {
      if slope <= level { return next }
      too_short = power
    } else {
      too_long = power
    }

    power = match (too_short, too_long) {
      (some(low), some(high)) => (low + high) / 2.0
      (some(_), none) => power + stride(power)
      (none, _) => power - stride(power)
    }
  }

  // The function never levels off, or its slopes are only rounding error.
  none
}

// Returns how far to move the power while every length so far has erred the same way. The strides
// double, so the powers go 0, 1, 3, 7, 15 or 0, -1, -3, -7, -15, and span a float's whole range in
// about ten tries.
fn stride(power: F64) -> F64 { power.abs() + 1.0 }

fn uphill_step(from: Point) -> Vector? {
  if finite_step(from.curvature, from.slopes) is some(step) { return step }
  for damping in dampings {
    var curvature = from.curvature
    for i in 0..matrix.size {
      curvature[i][i] = curvature[i][i].abs() * (1.0 + damping) + least_curvature
    }

    if finite_step(curvature, from.slopes) is some(step) { return step }
  }

  none
}

fn finite_step(curvature: Matrix, slopes: Vector) -> Vector? {
  step = try matrix.solve(curvature, slopes)
  if matrix.dot(slopes, step).is_finite() { step } else { none }
}

fn evaluate(at: Vector, f: fn([Curved; 3]) -> Curved) -> Point {
  y = f(Dual.variables(Dual.variables(at)))
  var curvature: Matrix = [[0.0; 3]; 3]
  for row in 0..matrix.size {
    for column in 0..matrix.size { curvature[row][column] = -y.d[row].d[column] }
  }

  Point { at, value: y.real(), slopes: y.v.d, curvature }
}
