// Searches the edges of 16 and of 31 digits, for signals that are sharper than their components.
import ../tests/helpers/edge_search { all_sources, search }

fn main() {
  for source in all_sources() {
    search(:f64, :pair, source, List.filled_by(150, i => i), 500, :signals)
    search(:pair, :long, source, List.filled_by(10, i => i), 100, :signals)
  }

  // A longer search found these. Each is wrong if a signal's check leaves out the wild readings.
  search(:f64, :pair, :voyage(:glitched), [25_989], 20, :signals)
  search(:pair, :long, :voyage(:glitched), [5588], 20, :signals)

  // And each of these is if a large mean excuses the rounding in a deviation.
  search(:pair, :long, :voyage(:lone_reading), [4322], 30, :signals)
  search(:pair, :long, :voyage(:silenced), [4256], 60, :signals)
}
