// Searches the edges of 16 and of 31 digits, in calls that judge by the whole record.
import ../tests/helpers/edge_search { Twist, search }

fn main() {
  for twist in Twist.all {
    search(:f64, :pair, twist, List.filled_by(60, i => i), 2000, :whole_record)
    search(:pair, :long, twist, List.filled_by(8, i => i), 200, :whole_record)
  }
}
