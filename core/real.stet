// The arithmetic that the passes need, so that they can run with more digits than an F64 has.

pub trait Real: Copy + Owned {
  // An operation's error is at most this share of its result, or of a sum's terms.
  const epsilon: F64

  of(number: F64) -> Self uses nothing

  // Returns the nearest F64.
  float(self) -> F64 uses nothing
  plus(self, other: Self) -> Self uses nothing
  minus(self, other: Self) -> Self uses nothing
  times(self, other: Self) -> Self uses nothing
  over(self, other: Self) -> Self uses nothing
  square_root(self) -> Self uses nothing
}

pub F64 is Real {
  epsilon = F64.epsilon() / 2.0

  fn of(number: F64) -> F64 { number }
  fn float(self) -> F64 { self }
  fn plus(self, other: F64) -> F64 { self + other }
  fn minus(self, other: F64) -> F64 { self - other }
  fn times(self, other: F64) -> F64 { self * other }
  fn over(self, other: F64) -> F64 { self / other }
  fn square_root(self) -> F64 { @sqrt() }
}

pub fn widened<T: Real>(numbers: [F64]) -> List<T> {
  claim result.size == numbers.size

  numbers.map(number => T.of(number))
}

pub fn floats<T: Real>(numbers: [T]) -> List<F64> { numbers.map(number => number.float()) }

// Returns the sum of the numbers without their signs.
pub fn magnitude<T: Real>(numbers: [T]) -> F64 { numbers.sum(number => number.float().abs()) }

// Returns the square root of the sum of their squares. A NaN counts as infinitely large.
pub fn length<T: Real>(numbers: [T]) -> F64 {
  var total = 0.0
  for number in numbers { total = total.hypot(number.float()) }
  if total.is_nan() { F64.infinity() } else { total }
}
