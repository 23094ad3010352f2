// A number that is the sum of two F64s, which is known as a double-double. It has twice an F64's
// digits and the same range. The order of each sum here matters, since it recovers what another
// one rounded off.
import ./real { Real }

// `high` is the nearest F64, and `low` is the rest.
pub type Pair { high: F64, low: F64 }

pub Pair is Real {
  epsilon = 1e-31

  fn of(number: F64) -> Pair { Pair { high: number, low: 0.0 } }

  fn float(self) -> F64 { @high }

  fn plus(self, other: Pair) -> Pair {
    sum = @high + other.high
    added = sum - @high
    lost = (@high - (sum - added)) + (other.high - added)
    corrected(sum, lost + (@low + other.low))
  }

  fn minus(self, other: Pair) -> Pair { @plus(Pair { high: -other.high, low: -other.low }) }

  fn times(self, other: Pair) -> Pair {
    product = @high * other.high
    lost = @high.mul_add(other.high, -product)
    corrected(product, lost + (@high * other.low + @low * other.high))
  }

  fn over(self, other: Pair) -> Pair {
    quotient = @high / other.high
    remainder = quotient.mul_add(-other.high, @high) + (@low - quotient * other.low)
    corrected(quotient, remainder / other.high)
  }

  fn square_root(self) -> Pair {
    if @high == 0.0 { return self }
    root = @high.sqrt()
    corrected(root, (root.mul_add(-root, @high) + @low) / (2.0 * root))
  }
}

fn corrected(guess: F64, correction: F64) -> Pair {
  high = guess + correction
  Pair { high, low: correction - (high - guess) }
}
