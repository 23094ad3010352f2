// Searches the edge of 16 digits in records that are mostly silent, or that have glitches.
import ../tests/helpers/edge_search { search }

fn main() {
  search(:f64, :pair, :voyage(:silenced), List.filled_by(300, i => i), 3000)
  search(:f64, :pair, :voyage(:glitched), List.filled_by(2000, i => i), 100)
}
