// Searches the edges of 16 and of 31 digits, for signals that are sharper than their components.
import ../tests/helpers/edge_search { Twist, search }

fn main() {
  for twist in Twist.all {
    search(:f64, :pair, twist, List.filled_by(150, i => i), 500, :signals)
    search(:pair, :long, twist, List.filled_by(10, i => i), 100, :signals)
  }

  // A longer search found these. Each is wrong if a signal's check leaves out the wild readings.
  search(:f64, :pair, :glitched, [25_989], 20, :signals)
  search(:pair, :long, :glitched, [5588], 20, :signals)

  // And each of these is if a large mean excuses the rounding in a deviation.
  search(:pair, :long, :lone_reading, [4322], 30, :signals)
  search(:pair, :long, :silenced, [4256], 60, :signals)
}
