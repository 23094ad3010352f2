// Returns the chance that a vector of this many standard normal variables is at least this long,
// which is the upper tail of the chi-square distribution at the length's square.
pub fn chance_beyond(length: F64, dimensions: Size) -> F64 {
  half_square = length * length / 2.0
  if half_square == 0.0 { return 1.0 }
  if half_square == F64.infinity() { return 0.0 }

  // Two more dimensions add one term to the tail. A term is worked out by its logarithm, since its
  // factors overflow and underflow long before it does.
  var chance = if dimensions % 2 == 1 { half_square.sqrt().erfc() } else { 0.0 }
  for below in dimensions % 2..dimensions by 2 {
    power = F64(below) / 2.0
    chance += (power * half_square.ln() - half_square - (power + 1.0).ln_gamma()).exp()
  }

  min(chance, 1.0)  // Rounding can take the sum just past 1.
}

// Returns the greatest length that has at least this chance. For a chance of 0, that's infinite.
pub fn length_with(chance: F64, dimensions: Size) -> F64 {
  if chance == 0.0 { return F64.infinity() }

  // The chance of a length that's 40 past the usual one is too small for an F64.
  var low = 0.0, high = F64(dimensions).sqrt() + 40.0
  for _ in 0..64 {
    middle = (low + high) / 2.0
    if chance_beyond(middle, dimensions) >= chance { low = middle } else { high = middle }
  }

  low
}
