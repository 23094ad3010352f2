// A floating-point number with about 300 decimal digits. It's slow, and only extreme models need
// it.
import big { Integer }
import ./real { Real }

const bits = 1024

// Past this, a number overflows or becomes zero, as an F64 does past 1024.
const exponent_limit = 1 << 40

type Exponent = Int where -exponent_limit <= it <= exponent_limit

// The number is digits * 2^exponent. A NaN or an infinity has no digits.
pub type Long { digits: Integer?, exponent: Exponent }

// Any sum of a few exponents and lengths in bits.
type Shift = Int where -(1 << 56) <= it <= 1 << 56

const zero = Long { digits: Integer.from_int(0), exponent: 0 }
const not_finite = Long { digits: none, exponent: 0 }

pub Long is Real {
  epsilon = 1e-307

  fn of(number: F64) -> Long {
    (fraction, exponent) = number.frexp()
    Long { digits: Integer.from_float(fraction.ldexp(53)), exponent: exponent - 53 }
  }

  fn float(self) -> F64 {
    digits = @digits else return F64.nan()
    dropped = max(digits.magnitude.bit_length() - 128, 0)
    leading = digits.shr(dropped).to_float() else panic("128 bits fit in an F64")
    leading.ldexp(@exponent + dropped)
  }

  fn plus(self, other: Long) -> Long {
    (some(left), some(right)) = (@digits, other.digits) else return not_finite
    if left.is_zero() { return other }
    if right.is_zero() { return self }

    // Digits that are far below the larger number's last one are dropped before they're added.
    top = max(
      @exponent + left.magnitude.bit_length(),
      other.exponent + right.magnitude.bit_length(),
    )
    exponent = max(min(@exponent, other.exponent), top - bits)
    trimmed(
      shifted(left, @exponent - exponent).add(shifted(right, other.exponent - exponent)),
      exponent,
    )
  }

  fn minus(self, other: Long) -> Long {
    @plus(Long { digits: other.digits?.neg(), exponent: other.exponent })
  }

  fn times(self, other: Long) -> Long {
    (some(left), some(right)) = (@digits, other.digits) else return not_finite
    trimmed(left.mul(right), @exponent + other.exponent)
  }

  fn over(self, other: Long) -> Long {
    (some(left), some(right)) = (@digits, other.digits) else return not_finite
    shift = bits + right.magnitude.bit_length() - left.magnitude.bit_length()
    division = shifted(left, shift).div_rem_truncated(right) else return not_finite
    trimmed(division.quotient, @exponent - shift - other.exponent)
  }

  fn square_root(self) -> Long {
    digits = @digits else return not_finite
    if digits.negative { return not_finite }
    exponent = (@exponent + digits.magnitude.bit_length()).floor_div(2) - bits
    trimmed(shifted(digits, @exponent - 2 * exponent).magnitude.sqrt().to_integer(), exponent)
  }
}

fn trimmed(digits: Integer, exponent: Shift) -> Long {
  dropped = max(digits.magnitude.bit_length() - bits, 0)
  if digits.is_zero() or exponent + dropped < -exponent_limit { return zero }
  if exponent + dropped > exponent_limit { return not_finite }
  Long { digits: digits.shr(dropped), exponent: exponent + dropped }
}

// Multiplies by a power of 2, rounding down.
fn shifted(digits: Integer, power: Shift) -> Integer {
  if power >= 0 { digits.shl(power) } else { digits.shr(-power) }
}
