// Searches the edges of 16 and of 31 digits, in calls that judge by the whole record.
import ../tests/helpers/edge_search { all_sources, search }

fn main() {
  for source in all_sources() {
    search(:f64, :pair, source, List.filled_by(60, i => i), 2000, :whole_record)
    search(:pair, :long, source, List.filled_by(8, i => i), 200, :whole_record)
  }
}
