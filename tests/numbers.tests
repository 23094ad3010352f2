// Each type of number is as accurate as it says, by the reference's arithmetic.
import random { Rng }
import ../core/long { Long }
import ../core/pair { Pair }
import ../core/real { Real }
import ./exact { Exact }

test "each operation is right to its type's epsilon" (seed: u32) {
  check_accuracy<F64>(seed)
  check_accuracy<Pair>(seed)
  check_accuracy<Long>(seed)
}

fn check_accuracy<T: Real>(seed: u32) {
  var rng = random.new(seed)
  (x, y) = (drawn<T>(edit rng), drawn<T>(edit rng))
  (left, right) = (exact(x), exact(y))
  (left_size, right_size) = (x.float().abs(), y.float().abs())
  expect is_accurate(x.plus(y), left.plus(right), left_size + right_size)
  expect is_accurate(x.minus(y), left.minus(right), left_size + right_size)
  expect is_accurate(x.times(y), left.times(right), left_size * right_size)
  expect is_accurate(x.over(y), left.over(right), left_size / right_size)

  // Squaring a root doubles its error, and adds one of its own.
  positive = if x.float() < 0.0 { T.of(0.0).minus(x) } else { x }
  root = positive.square_root()
  expect is_accurate(root.times(root), exact(positive), 3.0 * left_size)
}

// A quotient uses all the digits that its type has.
fn drawn<T: Real>(edit rng: Rng) -> T {
  T.of(rng.normal() * F64(10).powi(rng.between(-20, 20))).over(T.of(rng.normal()))
}

// Takes the number apart, an F64 at a time. It's scaled up so that its last digits don't underflow.
fn exact<T: Real>(number: T) -> Exact {
  scale = F64(2).powi(500)
  var rest = number.times(T.of(scale)), total = Exact.of(0.0)
  while rest.float() != 0.0 {
    total = total.plus(Exact.of(rest.float()))
    rest = rest.minus(T.of(rest.float()))
  }

  total.over(Exact.of(scale))
}

fn is_accurate<T: Real>(found: T, wanted: Exact, size: F64) -> Bool {
  exact(found).minus(wanted).over(Exact.of(size)).float().abs() <= 1.001 * T.epsilon
}

test "each type keeps any F64, and has no finite answer where an F64 has none" {
  check_edges<F64>()
  check_edges<Pair>()
  check_edges<Long>()
}

fn check_edges<T: Real>() {
  (zero, one) = (T.of(0.0), T.of(1.0))
  for number in [0.0, 5e-324, -0.1, F64.max_value()] {
    expect T.of(number).plus(zero).times(one).float() == number
  }

  expect zero.square_root().float() == 0.0 and zero.over(one).float() == 0.0
  huge = T.of(1e300)
  for wild in [one.over(zero), T.of(-1.0).square_root(), T.of(F64.nan()), huge.times(huge)] {
    expect not wild.plus(one).times(huge).float().is_finite()
  }
}

// Each square doubles the exponent, which no Int could hold for long.
test "a Long overflows and underflows, and doesn't panic" {
  var huge = Long.of(1e300), tiny = Long.of(1e-300)
  for _ in 0..100 { (huge, tiny) = (huge.times(huge), tiny.times(tiny)) }
  expect not huge.float().is_finite() and tiny.plus(Long.of(1.0)).float() == 1.0
}
