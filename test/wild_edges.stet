// Searches for the wildest readings that 16 and 31 digits are trusted with.
import ../tests/helpers/edge_search { Subject, search }

fn main() {
  for subject in Subject.all {
    search(:f64, :pair, :ordeal, List.filled_by(6000, i => i), 40, subject)
    search(:pair, :long, :ordeal, List.filled_by(400, i => i), 40, subject)
  }
}
