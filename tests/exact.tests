// Numbers with 1,500 binary places, for the reference. Inverting a variance of 1e100 and
// multiplying back still leaves 250 decimal places right.
import big { Integer }

const places = 1500

pub type Exact { units: Integer }

pub fn Exact.of(number: F64) -> Exact {
  (fraction, exponent) = number.frexp()
  digits = Integer.from_float(fraction.ldexp(53)) else panic("not finite")
  Exact { units: digits.shl(places + exponent - 53) }
}

pub fn Exact.float(self) -> F64 {
  @units.divide_to_float(Exact.of(1.0).units) else panic("too large")
}

pub fn Exact.plus(self, other: Exact) -> Exact { Exact { units: @units.add(other.units) } }

pub fn Exact.minus(self, other: Exact) -> Exact { Exact { units: @units.sub(other.units) } }

pub fn Exact.times(self, other: Exact) -> Exact {
  Exact { units: @units.mul(other.units).shr(places) }
}

pub fn Exact.over(self, other: Exact) -> Exact {
  division = @units.shl(places).div_rem_floor(other.units) else panic("division by zero")
  Exact { units: division.quotient }
}

test "a small number survives beside a huge one" {
  (huge, small) = (Exact.of(1e100), Exact.of(-0.3))
  expect huge.plus(small).minus(huge).float() == -0.3
  expect small.over(huge).times(huge).float() == -0.3
}
