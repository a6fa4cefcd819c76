// An exponential function that's proved never to fall as its argument rises. `F64.exp` is a little
// more accurate, but doesn't promise that, and the order of the oven times depends on it.
//
// It works like compound interest: e^x is (1 + x / 2^64) squared 64 times. That takes only sums
// and products of numbers that aren't negative, whose rounding keeps them in order.

const squarings = 64

pub fn exp(x: F64) -> F64 {
  if x >= 0.0 { 1.0 + gain(x, squarings) } else { 1.0 / (1.0 + gain(-x, squarings)) }
}

// Returns about e^x - 1. The 1 is left off, since a tiny gain would be lost beside it.
fn gain(x: F64, halvings: Size) -> F64 {
  claim if x >= 0.0 { result >= 0.0 }

  if halvings == 0 { x } else { compound(gain(x / 2.0, halvings - 1)) }
}

// Returns (1 + rate)² - 1.
fn compound(rate: F64) -> F64 { rate * (rate + 2.0) }

pub proof fn exp_never_falls(a: F64, b: F64) {
  require a <= b

  claim 0.0 <= exp(a) <= exp(b)

  if a >= 0.0 { gain_never_falls(a, b, squarings) }
  if b < 0.0 { gain_never_falls(-b, -a, squarings) }
}

proof fn gain_never_falls(a: F64, b: F64, halvings: Size) {
  require 0.0 <= a <= b

  claim gain(a, halvings) <= gain(b, halvings)

  if halvings > 0 {
    gain_never_falls(a / 2.0, b / 2.0, halvings - 1)
    compound_never_falls(gain(a / 2.0, halvings - 1), gain(b / 2.0, halvings - 1))
  }
}

proof fn compound_never_falls(a: F64, b: F64) {
  require 0.0 <= a <= b

  claim compound(a) <= compound(b)

  prove a * (a + 2.0) <= b * (a + 2.0)
  prove b * (a + 2.0) <= b * (b + 2.0)
}

pub proof fn exp_of_zero(x: F64) {
  require x == 0.0

  claim exp(x) == 1.0

  gain_of_zero(x, squarings)
}

proof fn gain_of_zero(x: F64, halvings: Size) {
  require x == 0.0

  claim gain(x, halvings) == 0.0

  if halvings > 0 { gain_of_zero(x / 2.0, halvings - 1) }
}

expect exp(0.0) == 1.0
expect exp(each(710.0, F64.infinity())) == F64.infinity()
expect exp(each(-750.0, -F64.infinity())) == 0.0

test "it agrees with the standard exponential" {
  for step in -70_000..=70_000 {
    x = F64(step) / 100.0
    expect (exp(x) / x.exp() - 1.0).abs() <= 1e-14 * max(1.0, x.abs())
  }
}
